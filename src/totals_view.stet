// The dialog that shows everyone's totals before they're exported.
import unicode
import extra/term_ui as ui
import extra/tui { Run }
import ./app { App }
import ./archive
import ./explain
import ./payroll { Report }
import ./review { Person }
import ./rows_view
import ./styles

const name_width = 24

// Returns whether the manager asks for them to be exported.
pub fn dialog(edit state: App) -> Bool {
  var is_asked = false
  ui.dialog("totals", "Totals, in minutes", width: :fixed(80), height: :fill, () => {
    ui.column(padding: (1, 0), () => {
      totals_table(state)
      ui.separator()
      if explain.long_shifts(state.review.outcomes) is some(warning) {
        ui.text(warning, style: styles.problem)
      }

      if state.report() is some(report) {
        export_status(state, report)
        if ui.is_pressed(:enter, help: "export") { is_asked = true }
      } else {
        count = state.review.problem_count().with_noun("row", "rows")
        ui.text("Fix {count} before exporting.", style: styles.problem)
        if ui.is_pressed(:enter, help: "go to a problem") {
          state.dialog = none
          state.go_to_problem()
        }
      }

      if ui.is_pressed(:escape, help: "close") { state.dialog = none }
      ui.key_help()
    })
  })

  is_asked
}

fn totals_table(state: App) {
  people = payroll.people_by_name(state.review)
  ui.label("{"Name".pad_end(name_width)}{rows_view.rate_titles()}    Total", style: styles.heading)
  ui.scroll_list(
    "people",
    people.size,
    index => ui.styled_text(person_runs(people[index]), wraps: false),
  )
}

fn person_runs(person: Person) -> List<Run> {
  var runs: List<Run> = [Run { text: unicode.fit(person.name, name_width) }]
  runs.append(rows_view.rate_runs(person.shares.totals))
  runs.push(Run { text: "{person.shares.totals.worked()}".pad_start(9) })
  if person.rows_to_fix() > 0 {
    runs.push(Run { text: "  ! {person.rows_to_fix()} to fix", style: styles.problem })
  }

  runs
}

fn export_status(state: App, report: Report) {
  name = archive.payroll_name(report.first_day)
  if state.export_failure is some(reason) {
    ui.text("Not exported: {reason}", style: styles.problem)
  } else if state.exported is none {
    ui.text("Ready to export to {name}, in the shop's folder.")
  } else if state.is_exported() {
    ui.text("Exported to {name}, in the shop's folder.", style: styles.remark)
  } else {
    ui.text("{name} has other totals, which exporting will replace.")
  }
}
