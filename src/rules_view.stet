// The dialog in which the settings are changed, and the one that asks before holidays are removed.
import extra/term_ui as ui
import extra/tui { Event }
import ./app { App }
import ./question
import ./rules { Rules }
import ./rules_form { Editor, Field, Form }
import ./styles

// This many fit on a screen of 24 rows. A longer list scrolls.
const max_holiday_rows = 8

const instructions = [
  "Holidays are written as 2027-12-25, with commas between.",
  "They hold for every week. The other settings are this week's.",
  "Rates are percentages of the wage, such as 150. Ordinary time is 100.",
]

pub fn dialog(edit state: App) {
  ui.dialog(
    "settings",
    "Settings",
    width: :fixed(76),
    () => ui.column(gap: 1, padding: (1, 0), () => {
      if state.dialog is some(:settings) { replace_on_arrival(edit state.rules_editor) }
      is_submitted = fields(edit state.rules_editor.form)
      typed = state.rules_editor.form.rules(state.rules) catch invalid {
        ui.text("{invalid.field.title}: {invalid.advice()}", style: styles.problem)
        if is_submitted {
          ui.focus(invalid.field.name)
          state.rules_editor.edited_field = invalid.field
        }

        return keys(edit state)
      }

      ui.column(() => for line in instructions { ui.text(line, style: styles.muted) })
      if is_submitted { state.submit_settings(typed) }
      keys(edit state)
    }),
  )
}

// Empties a setting just before its input gets the first typing, so that it's replaced as a cell
// is.
fn replace_on_arrival(edit editor: Editor) {
  ui.intercept_keys(event => {
    field = Field.all.first_where(found => ui.has_focus(found.name)) else return false
    if editor.edited_field == field { return false }
    if is_typing(event) and field != :holidays { editor.form.text(field) = "" }
    editor.edited_field = if is_typing(event) or is_editing(event) { field } else { none }
    false
  })
}

fn is_typing(event: Event) -> Bool {
  event is :key(:char(_), :plain) or (event is :paste(text) and not text.is_blank())
}

// An input takes readline's keys too.
fn is_editing(event: Event) -> Bool {
  match event {
    :key(:backspace | :delete | :left | :right | :home | :end, _) => true
    :key(:char('a' | 'b' | 'e' | 'f' | 'h' | 'k' | 'u' | 'w' | 'y' | '_'), :ctrl) => true
    :key(:char('b' | 'd' | 'f'), :alt) => true
    else => false
  }
}

// Returns whether Enter was pressed in one of them.
fn fields(edit form: Form) -> Bool {
  var is_submitted = false
  ui.column(
    () => for field in Field.all {
      ui.row(() => {
        ui.label(field.title, style: styles.heading, width: :fixed(18))
        rows = if field is :holidays { max_holiday_rows } else { 1 }
        if ui.text_input(field.name, edit form.text(field), placeholder: "none", max_rows: rows) {
          is_submitted = true
        }
      })
    }
  )

  is_submitted
}

fn keys(edit state: App) {
  if ui.is_pressed(:escape) { state.dialog = none }
  ui.label("tab next field  enter apply  esc cancel", style: styles.muted)
}

// The settings stay open beneath the question, so that she returns to them as she left them.
pub fn removal_dialog(edit state: App, typed: Rules) {
  claim before App.confirm_removal(_) { last question.ask returned some(:yes) }

  dialog(edit state)
  removed = state.holidays_removed_by(typed)
  ui.dialog("removal", "Holidays", width: :fixed(80), height: :fill, () => {
    ui.column(gap: 1, padding: (1, 0), () => {
      count = removed.size.with_noun("holiday", "holidays")
      ui.text("Remove {count}? This changes every week.", style: styles.problem)
      ui.scroll("dates", () => ui.text(removed.map(date => "{date}").join(", ")))
      match question.ask("remove") {
        some(:yes) => state.confirm_removal()
        some(:no) => state.dialog = :settings
        none => {}
      }
    })
  })
}
