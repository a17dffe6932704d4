// What the screen shows, and what each key does.
import extra/term_ui as ui
import extra/tui { Event, Style }
import ./app { App }
import ./grid { Grid }
import ./rows_view
import ./rules_view
import ./styles
import ./totals_view
import ./wages_view
import ./week { Week }
import ./why_view

// The cursor's cell is the one in reverse video, so its row is only bold.
pub const theme = ui.Theme { selection: Style { bold: true }, inactive_selection: Style {} }

// What the manager asks for that takes more than the App.
pub type Request = export | turn(weeks: Int) | quit

// This runs again after every key or timer, so it changes the state only inside a handler.
pub fn show(edit state: App) -> Request? {
  header(state)
  rows_view.show(edit state)
  why_view.panel(state)
  footer(state)

  // Ctrl-Z is undo here. If nothing took it, it would suspend the program with the folder locked.
  if state.dialog is not none { ui.intercept_keys(event => event is :key(:char('z'), :ctrl)) }

  match state.dialog {
    none => return sheet_keys(edit state)
    some(:settings) => rules_view.dialog(edit state)
    some(:removal(typed)) => rules_view.removal_dialog(edit state, typed)
    some(:wages) => wages_view.dialog(edit state)
    some(:wage_change(change)) => wages_view.change_dialog(edit state, change)
    some(:totals) => if totals_view.dialog(edit state) { return :export }
    some(:message(text)) => message_dialog(edit state, text)
    some(:whole_week) => why_view.week_dialog(edit state)
  }

  none
}

fn header(state: App) {
  first = state.days.first_day
  to_fix = state.review.rows_to_fix()
  ui.row(() => {
    ui.label("Week of {week.short_day_name(first)} {first}, in minutes", style: styles.heading)
    ui.spacer()
    if to_fix > 0 {
      ui.label("{to_fix.with_noun("row", "rows")} to fix", style: styles.problem)
    } else if state.is_exported() {
      ui.label("exported", style: styles.remark)
    } else if state.exported is not none {
      ui.label("changed since the export", style: styles.problem)
    }
  })
}

fn footer(state: App) {
  if state.save_failure is some(reason) {
    ui.text(
      "Not saved: {reason}. It will keep trying. To give up, press ctrl+c.",
      style: styles.problem,
    )
  }

  ui.column(height: :fixed(2), () => ui.key_help())
}

fn message_dialog(edit state: App, text: Str) {
  ui.dialog("message", "Sorry", width: :fixed(70), () => {
    ui.text(text, style: styles.problem)
    if ui.is_pressed(:escape, help: "close") { state.dialog = none }
    ui.key_help()
  })
}

// Returns false for a key that isn't about a cell.
fn edit_cell(edit cells: Grid, days: Week, event: Event) -> Bool {
  match event {
    :key(:char(typed), :plain) => cells.type_text("{typed}")
    :paste(text) => cells.paste(text, days)
    :key(:backspace, _) => cells.backspace()
    :key(:delete, _) => cells.clear_cell()
    :key(:escape, _) => cells.cancel_typing()
    :key(:enter, _) => cells.enter(days)
    :key(:tab, :plain) | :key(:right, _) => cells.step(1, days)
    :key(:tab, :shift) | :key(:left, _) => cells.step(-1, days)
    else => return false
  }

  true
}

fn is_command(letter: Char, help: Str) -> Bool {
  ui.is_pressed(:char(letter), mods: :ctrl, help: help)
}

fn sheet_keys(edit state: App) -> Request? {
  ui.intercept_keys(event => {
    var is_taken = false
    state.edit_grid((edit cells, days) => is_taken = edit_cell(edit cells, days, event))
    is_taken
  })

  // In this order, the help for them all fits in two lines of 80 columns.
  if is_command('e', "export") { state.open(:totals) }
  if is_command('o', "settings") { state.open(:settings) }
  if is_command('p', "wages") { state.open(:wages) }
  if is_command('b', "last week") { return :turn(-1) }
  if is_command('f', "next week") { return :turn(1) }
  if is_command('w', "why") and state.person() is not none { state.open(:whole_week) }
  if is_command('g', "fix") { state.go_to_next_fix() }
  if is_command('n', "insert") {
    state.edit_grid((edit cells, days) => cells.insert_row(days))
  }

  if is_command('d', "delete") {
    state.edit_grid((edit cells, days) => cells.delete_row(days))
  }

  if is_command('z', "undo") { state.edit_grid((edit cells, _) => cells.undo()) }
  if is_command('q', "quit") { return :quit }
  none
}
