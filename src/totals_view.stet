// The dialog that shows everyone's totals before they're exported.
import unicode
import extra/term_ui as ui
import extra/tui { Run }
import ./app { App }
import ./archive
import ./money { Amount }
import ./payroll { Report }
import ./review { Person, Review }
import ./rows_view
import ./styles
import ./warnings

const pay_width = 12

// Returns whether the manager asks for them to be exported.
pub fn dialog(edit state: App) -> Bool {
  var is_asked = false
  ui.dialog("totals", "Totals, in minutes", width: :fixed(80), height: :fill, () => {
    ui.column(padding: (1, 0), () => {
      totals_table(state)
      ui.separator()
      if state.rules.rates is not none { ui.text(sum_of_pay(state.review), style: styles.heading) }

      show_warnings(state)
      if state.report() is some(report) {
        export_status(state, report)
        if ui.is_pressed(:enter, help: "export") { is_asked = true }
      } else {
        count = state.review.rows_to_fix().with_noun("row", "rows")
        ui.text("Fix {count} before exporting.", style: styles.problem)
        if ui.is_pressed(:enter, help: "go to a problem") {
          state.dialog = none
          state.go_to_next_fix()
        }
      }

      if ui.is_pressed(:escape, help: "close") { state.dialog = none }
      ui.key_help()
    })
  })

  is_asked
}

fn totals_table(state: App) {
  people = payroll.people_by_name(state.review)
  has_rates = state.rules.rates is not none

  // At 80 columns, the names give way if there's both gross pay and a count of rows to fix.
  name_width = if has_rates and state.review.rows_to_fix() > 0 { 12 } else { 24 }
  pay_title = if has_rates { "Gross pay".pad_start(pay_width) } else { "" }
  titles = "{"Name".pad_end(name_width)}{rows_view.rate_titles()}    Total{pay_title}"
  ui.label(titles, style: styles.heading)
  ui.scroll_list(
    "people",
    people.size,
    index => ui.styled_text(person_runs(people[index], name_width, has_rates), wraps: false),
  )
}

fn show_warnings(state: App) {
  for warning in warnings.for_sheet(state.grid.entries, state.review.outcomes, state.days) {
    ui.text(warning, style: styles.problem)
  }
}

// The sum is of the amounts that are paid, each of which has been rounded.
fn sum_of_pay(sheet: Review) -> Text {
  var sum: Amount = 0, left_out = 0
  for _, person in sheet.people {
    if person.shares.gross is some(earned) { sum += earned.pay } else { left_out += 1 }
  }

  if left_out == 0 { return "Sum of gross pay: {sum}" }
  "Sum of gross pay: {sum}, leaving out {left_out.with_noun("person", "people")} with no wage"
}

fn person_runs(person: Person, name_width: Size, has_rates: Bool) -> List<Run> {
  var runs: List<Run> = [Run { text: unicode.fit(person.name, name_width) }]
  runs.append(rows_view.rate_runs(person.shares.totals))
  runs.push(Run { text: "{person.shares.totals.worked()}".pad_start(9) })
  if has_rates {
    amount = person.shares.gross.map(earned => earned.pay.text()) else "no wage"
    runs.push(Run { text: amount.pad_start(pay_width) })
  }

  if person.rows_to_fix() > 0 {
    runs.push(Run { text: "  ! {person.rows_to_fix()} to fix", style: styles.problem })
  }

  runs
}

fn export_status(state: App, report: Report) {
  name = archive.payroll_name(report.first_day)
  if state.export_failure is some(reason) {
    ui.text("Not exported: {reason}", style: styles.problem)
  } else if state.exported is none {
    ui.text("Ready to export to {name}, in the shop's folder.")
  } else if state.is_exported() {
    ui.text("Exported to {name}, in the shop's folder.", style: styles.remark)
  } else {
    ui.text("{name} has other totals, which exporting will replace.")
  }
}
