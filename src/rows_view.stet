// The table of rows, each with its minutes at each rate.
import unicode
import extra/term_ui as ui
import extra/tui { Run, Style }
import ./app { App }
import ./entry { Column, Entry }
import ./grid { Cursor }
import ./pay { Category, Totals }
import ./review { Outcome }
import ./styles
import ./week

const number_width = 4
const rate_width = 9

// Returns each column's width. A start or a finish only gets room for 1st or 2nd if a row needs it.
// The name and the breaks share what the other columns and the scrollbar leave, and one whole break
// comes before a long name.
fn column_widths(entries: [Entry], screen_width: Size) -> [Int; 5] {
  start = if has_repeated_time(entries, :start) { "01:30 1st".size } else { 6 }
  finish = if has_repeated_time(entries, :finish) { "01:30 1st+1".size } else { 7 }
  spare = max(screen_width - number_width - 3 * rate_width - start - finish - 10, 12)
  name = (spare - "12:00-12:30".size).clamp(6, min(spare / 2, 24))
  [name, 3, start, finish, min(spare - name, 38)]
}

fn has_repeated_time(entries: [Entry], column: Column) -> Bool {
  entries.any(typed => typed.repeated_time(column) is not none)
}

pub fn show(edit state: App) {
  ui.with_size((width, _) => {
    widths = column_widths(state.grid.entries, width)
    titles = Column.all.map(column => unicode.fit(column.title, widths[Int(column)]))
    ui.label("{" ".repeat(number_width)} {titles.join(" ")}{rate_titles()}", style: styles.heading)

    Cursor { row, column } = state.grid.cursor
    selected = ui.list("rows", state.grid.entries.size + 1, row, shown => {
      ui.styled_text(row_runs(state, shown, widths), wraps: false)
    })

    if selected != row {
      state.edit_grid((edit cells, days) => cells.move_to(selected, column, days))
    }
  })
}

pub fn rate_titles() -> Text {
  ["Ordinary", "Overtime", "Premium"].map(title => title.pad_start(rate_width)).join("")
}

pub fn rate_runs(totals: Totals) -> List<Run> {
  Category.all.map(category => Run {
    text: "{totals.at(category)}".pad_start(rate_width),
    style: if totals.at(category) == 0 { styles.muted } else { styles.of_category(category) },
  })
}

fn row_runs(state: App, row: Size, widths: [Int; 5]) -> List<Run> {
  outcome = state.outcome(row)
  var runs: List<Run> = [Run { text: "{row + 1}".pad_start(number_width), style: styles.muted }]
  for column in Column.all {
    runs.push(Run { text: " " })
    runs.push(cell_run(state, Cursor { row, column }, outcome, widths[Int(column)]))
  }

  runs + outcome_runs(outcome)
}

fn cell_run(state: App, cell: Cursor, outcome: Outcome, width: Int) -> Run {
  typed = state.grid.entry_at(cell.row)
  text = typed.cell(cell.column)
  has_cursor = cell == state.grid.cursor
  needs_fixing = outcome.column_to_fix() == cell.column
  style = Style { ..if needs_fixing { styles.problem } else { styles.plain }, reverse: has_cursor }
  if has_cursor and state.grid.is_typing {
    return Run { text: unicode.fit(unicode.truncate_start("{text}_", width), width), style }
  }

  if has_cursor and state.grid.suggestion(state.days) is some(suggested) {
    return Run {
      text: unicode.fit(suggested, width),
      style: Style { ..style, dim: true, italic: true },
    }
  }

  mark = if cell.column is :finish and ends_next_day(state, outcome) { "+1" } else { "" }

  // A cell that was saved as she typed it may be too long for its 1st or 2nd to show.
  usual = typed.repeated_time(cell.column) else text
  shown = if needs_fixing and text.is_empty() { "?" } else { "{usual}{mark}" }
  Run { text: unicode.fit(shown, width), style }
}

fn ends_next_day(state: App, outcome: Outcome) -> Bool {
  :paid(paid) = outcome else return false
  last_minute = state.days.reading(paid.shift.span.end - 1)
  week.date_of(last_minute) > state.days.date(paid.shift.workday)
}

fn outcome_runs(outcome: Outcome) -> List<Run> {
  problem = match outcome {
    :blank => return []
    :paid(paid) if paid.lacks_wage() => "needs a wage"
    :paid(paid) => return rate_runs(paid.totals)
    :incomplete(found) if found.mistake is :missing => "needs a {found.column.title.lower_ascii()}"
    :incomplete(found) => "check the {found.column.title.lower_ascii()}"
    :overlaps(:row(other)) => "overlaps row {other + 1}"
    :overlaps(:other_week(_)) => "overlaps another week"
  }

  [Run { text: " ! {problem}", style: styles.problem }]
}
