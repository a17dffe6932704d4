// The dialog in which the shop's wages are listed and entered.
import unicode
import extra/term_ui as ui
import extra/tui { Style }
import ./app { App }
import ./names
import ./styles
import ./wage_form { Field, Form }
import ./wages { Wage }

const name_width = 46
const number_width = 13

pub fn dialog(edit state: App) {
  ui.dialog("wages", "Wages, for every week", width: :fixed(80), height: :fill, () => {
    ui.column(padding: (1, 0), () => {
      wage_list(edit state)
      ui.separator()
      fields(edit state)
      ui.column(height: :at_most(3), () => status(state))
      keys(edit state)
    })
  })
}

fn columns(name: Str, from: Str, hourly: Str) -> Text {
  "{unicode.fit(name, name_width)}{from.pad_start(number_width)}{hourly.pad_start(number_width)}"
}

fn wage_list(edit state: App) {
  ui.label(columns(Field.person.title, Field.from.title, Field.hourly.title), style: styles.heading)
  selected = state.wage_editor.selected
  count = state.wages.list.size
  state.wage_editor.selected = ui.list("list", count, selected, takes_focus: false, index => {
    wage = state.wages.list[index]
    line = columns(wage.name, "{wage.from}", "{wage.hourly}")
    ui.label(line, style: Style { reverse: index == selected })
  })
}

fn fields(edit state: App) {
  before = copy state.wage_editor.form
  for field in Field.all {
    ui.row(() => {
      ui.label(field.title, style: styles.heading, width: :fixed(13))
      if ui.text_input(field.name, edit state.wage_editor.form.text(field)) {
        match Field.all.get(Int(field) + 1) {
          some(next) => ui.focus(next.name)
          none => submit(edit state)
        }
      }
    })
  }

  typed = copy state.wage_editor.form
  if typed != before and typed != Form {} {
    state.wage_editor.notice = none
    if typed.name != before.name { find_name(edit state, typed.name) }
  }
}

// Typing the start of a name is the quick way through a long list.
fn find_name(edit state: App, start: Str) {
  key = names.key(start)
  found = state.wages.list.find_where(wage => wage.person_key().starts_with(key)) else return
  state.wage_editor.selected = found
}

fn status(state: App) {
  // The dialog covers the line on which the sheet says this.
  if state.save_failure is some(reason) { ui.label("Not saved: {reason}", style: styles.problem) }
  match state.wage_editor.notice {
    some(:done(text)) => ui.text(text, style: styles.remark)
    some(:refused(text)) => ui.text(text, style: styles.problem)
    none => ui.text(
      "Type a new wage, such as Ann, 2027-01-01 and 12.50, with Enter after each, "
        + "or paste those three columns. Typing a name also finds it in the list.",
      style: styles.muted,
    )
  }
}

fn keys(edit state: App) {
  if state.dialog is some(:wages) {
    ui.intercept_keys(event => {
      :paste(text) = event else return false

      // Plain text goes into the field.
      has_rows = text.contains("\t") or text.trim().replace("\r", "\n").contains("\n")
      if has_rows { paste(edit state, text) }
      has_rows
    })
  }

  if state.wage_editor.form == Form {} {
    if ui.is_pressed(:escape, help: "close") { state.dialog = none }
  } else if ui.is_pressed(:escape, help: "cancel") {
    clear(edit state)
  }

  ui.key_help()
}

fn clear(edit state: App) {
  state.wage_editor = wage_form.Editor { selected: state.wage_editor.selected }
  ui.focus(Field.person.name)
}

fn select(edit state: App, wage: Wage) {
  state.wage_editor.selected = state.wages.list.find(wage) else panic("it's in the list")
}

fn refuse(edit state: App, field: Field, take advice: Text) {
  state.wage_editor.notice = :refused(advice)
  ui.focus(field.name)
}

fn submit(edit state: App) {
  typed = state.wage_editor.form.wage() catch invalid {
    return refuse(edit state, invalid.field, invalid.advice())
  }

  state.add_wages([typed]) catch duplicate {
    select(edit state, duplicate.first)
    return refuse(edit state, :from, duplicate.text())
  }

  clear(edit state)
  select(edit state, typed)
  state.wage_editor.notice = :done("Added {typed.description()}.")
}

// It adds all of the lines or none, so that she can mend the spreadsheet and paste them again.
fn paste(edit state: App, text: Str) {
  pasted = wage_form.read_pasted(text) catch bad {
    return refuse_paste(edit state, bad.line_number, bad.advice)
  }

  first = pasted.first() else return
  state.add_wages(pasted.map(line => copy line.wage)) catch duplicate {
    line = pasted[duplicate.index - state.wages.list.size]
    return refuse_paste(edit state, line.line_number, duplicate.text())
  }

  select(edit state, first.wage)
  state.wage_editor.notice = :done("Added {pasted.size.with_noun("wage", "wages")}.")
}

fn refuse_paste(edit state: App, line_number: Size, advice: Str) {
  state.wage_editor.notice = :refused("Nothing was added, because of line {line_number}.\n{advice}")
}
