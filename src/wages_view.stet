// The dialog in which the shop's wages are listed and entered, and the one that asks before a wage
// is changed or removed.
import unicode
import extra/term_ui as ui
import extra/tui { Style }
import ./app { App }
import ./names
import ./question
import ./styles
import ./wage_form { Field, Form }
import ./wages { Change, Wage }

const name_width = 46
const number_width = 13

pub fn dialog(edit state: App) {
  ui.dialog("wages", "Wages, for every week", width: :fixed(80), height: :fill, () => {
    ui.column(padding: (1, 0), () => {
      wage_list(edit state)
      ui.separator()
      fields(edit state)
      ui.column(height: :at_most(3), () => status(state))
      keys(edit state)
    })
  })
}

fn columns(name: Str, from: Str, hourly: Str) -> Text {
  "{unicode.fit(name, name_width)}{from.pad_start(number_width)}{hourly.pad_start(number_width)}"
}

fn wage_list(edit state: App) {
  ui.label(columns(Field.person.title, Field.from.title, Field.hourly.title), style: styles.heading)
  selected = state.wage_editor.selected
  count = state.wages.list.size
  state.wage_editor.selected = ui.list("list", count, selected, takes_focus: false, index => {
    wage = state.wages.list[index]
    line = columns(wage.name, "{wage.from}", "{wage.hourly}")
    ui.label(line, style: Style { reverse: index == selected })
  })
}

fn fields(edit state: App) {
  before = copy state.wage_editor.form
  for field in Field.all {
    ui.row(() => {
      ui.label(field.title, style: styles.heading, width: :fixed(13))
      if ui.text_input(field.name, edit state.wage_editor.form.text(field)) {
        match Field.all.get(Int(field) + 1) {
          some(next) => ui.focus(next.name)
          none => submit(edit state)
        }
      }
    })
  }

  typed = copy state.wage_editor.form
  if typed != before and typed != Form {} {
    state.wage_editor.notice = none
    if typed.name != before.name and state.wage_editor.changing is none {
      find_name(edit state, typed.name)
    }
  }
}

// Typing the start of a name is the quick way through a long list.
fn find_name(edit state: App, start: Str) {
  key = names.key(start)
  found = state.wages.list.find_where(wage => wage.person_key().starts_with(key)) else return
  state.wage_editor.selected = found
}

fn status(state: App) {
  // The dialog covers the line on which the sheet says this.
  if state.save_failure is some(reason) { ui.label("Not saved: {reason}", style: styles.problem) }
  match state.wage_editor.notice {
    some(:done(text)) => ui.text(text, style: styles.remark)
    some(:refused(text)) => ui.text(text, style: styles.problem)
    none if state.wage_editor.changing is some(wage) => ui.text(
      "Changing {wage.description()}. For a raise, cancel this and add a wage from its date."
    )
    none => ui.text(
      "Type a new wage, such as Ann, 2027-01-01 and 12.50, with Enter after each, "
        + "or paste those three columns. Typing a name also finds it in the list.",
      style: styles.muted,
    )
  }
}

fn keys(edit state: App) {
  if state.dialog is some(:wages) {
    ui.intercept_keys(event => {
      :paste(text) = event else return false

      // Plain text goes into the field.
      has_rows = text.contains("\t") or text.trim().replace("\r", "\n").contains("\n")
      if has_rows { paste(edit state, text) }
      has_rows
    })
  }

  if state.wage_editor.changing is none { selection_keys(edit state) }
  if state.wage_editor.form == Form {} and state.wage_editor.changing is none {
    if ui.is_pressed(:escape, help: "close") { state.dialog = none }
  } else if ui.is_pressed(:escape, help: "cancel") {
    clear(edit state)
  }

  ui.key_help()
}

fn selection_keys(edit state: App) {
  wage = copy (state.wages.list.get(state.wage_editor.selected) else return)
  if ui.is_pressed(:char('r'), mods: :ctrl, help: "change") { start_changing(edit state, wage) }
  if ui.is_pressed(:char('d'), mods: :ctrl, help: "remove") {
    propose(edit state, Change { before: wage, after: none })
  }
}

fn clear(edit state: App) {
  state.wage_editor = wage_form.Editor { selected: state.wage_editor.selected }
  ui.focus(Field.person.name)
}

fn start_changing(edit state: App, wage: Wage) {
  selected = state.wage_editor.selected
  state.wage_editor = wage_form.Editor { form: Form.of(wage), selected, changing: wage }
  ui.focus(Field.hourly.name)
}

fn select(edit state: App, wage: Wage) {
  state.wage_editor.selected = state.wages.list.find(wage) else panic("it's in the list")
}

fn refuse(edit state: App, field: Field, take advice: Text) {
  state.wage_editor.notice = :refused(advice)
  ui.focus(field.name)
}

fn submit(edit state: App) {
  typed = state.wage_editor.form.wage() catch invalid {
    return refuse(edit state, invalid.field, invalid.advice())
  }

  match state.wage_editor.changing {
    none => add(edit state, typed)
    some(before) if before == typed => clear(edit state)
    some(before) => propose(edit state, Change { before, after: typed })
  }
}

fn refuse_duplicate(edit state: App, duplicate: wages.Duplicate) {
  select(edit state, duplicate.first)
  refuse(edit state, :from, duplicate.text())
}

fn add(edit state: App, typed: Wage) {
  state.add_wages([typed]) catch duplicate { return refuse_duplicate(edit state, duplicate) }
  clear(edit state)
  select(edit state, typed)
  state.wage_editor.notice = :done("Added {typed.description()}.")
}

fn propose(edit state: App, change: Change) {
  state.propose_wage_change(change) catch duplicate { refuse_duplicate(edit state, duplicate) }
}

// It adds all of the lines or none, so that she can mend the spreadsheet and paste them again.
fn paste(edit state: App, text: Str) {
  pasted = wage_form.read_pasted(text) catch bad {
    return refuse_paste(edit state, bad.line_number, bad.advice)
  }

  first = pasted.first() else return
  state.add_wages(pasted.map(line => copy line.wage)) catch duplicate {
    line = pasted[duplicate.index - state.wages.list.size]
    return refuse_paste(edit state, line.line_number, duplicate.text())
  }

  select(edit state, first.wage)
  state.wage_editor.notice = :done("Added {pasted.size.with_noun("wage", "wages")}.")
}

fn refuse_paste(edit state: App, line_number: Size, advice: Str) {
  state.wage_editor.notice = :refused("Nothing was added, because of line {line_number}.\n{advice}")
}

// The list stays open beneath the question, so that she returns to it as she left it.
pub fn change_dialog(edit state: App, change: Change) {
  claim before App.confirm_wage_change(_) { last question.ask returned some(:yes) }

  dialog(edit state)
  ui.dialog("wage_change", "Wages", width: :fixed(76), () => {
    ui.column(gap: 1, padding: (1, 0), () => {
      ui.text("{wording(change)}\nThis changes every week that it covers.", style: styles.problem)
      match question.ask(if change.after is none { "remove" } else { "change" }) {
        some(:yes) => {
          state.confirm_wage_change()
          report_change(edit state, change)
        }
        some(:no) => state.dialog = :wages
        none => {}
      }
    })
  })
}

fn wording(change: Change) -> Text {
  match change.after {
    some(after) => "Change {change.before.description()}\nto {after.description()}?"
    none => "Remove {change.before.description()}?"
  }
}

fn report_change(edit state: App, change: Change) {
  clear(edit state)
  if change.after is some(after) {
    select(edit state, after)
    state.wage_editor.notice = :done("Changed it to {after.description()}.")
  } else {
    state.wage_editor.notice = :done("Removed {change.before.description()}.")
  }
}
