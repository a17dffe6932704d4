// The dialog in which the settings are changed.
import extra/term_ui as ui
import ./app { App }
import ./rules_form { Field }
import ./styles

// This many fit on a screen of 24 rows. A longer list scrolls.
const max_holiday_rows = 8

pub fn dialog(edit state: App) {
  ui.dialog(
    "settings",
    "Settings",
    width: :fixed(76),
    () => ui.column(gap: 1, padding: (1, 0), () => {
      var is_submitted = false
      for field in Field.all {
        ui.row(() => {
          ui.label(field.title, style: styles.heading, width: :fixed(18))
          rows = if field is :holidays { max_holiday_rows } else { 1 }
          if ui.text_input(
            field.name,
            edit state.form.text(field),
            placeholder: "none",
            max_rows: rows,
          ) {
            is_submitted = true
          }
        })
      }

      typed = state.form.rules(state.rules) catch invalid {
        ui.text("{invalid.field.title}: {invalid.advice()}", style: styles.problem)
        if is_submitted { ui.focus(invalid.field.name) }
        return keys(edit state)
      }

      ui.text("Holidays are written as 2027-12-25, with commas between.", style: styles.muted)
      ui.text("They hold for every week. The other settings are this week's.", style: styles.muted)
      if is_submitted {
        state.set_rules(typed)
        state.dialog = none
      }

      keys(edit state)
    }),
  )
}

fn keys(edit state: App) {
  if ui.is_pressed(:escape) { state.dialog = none }
  ui.label("tab next field  enter apply  esc cancel", style: styles.muted)
}
