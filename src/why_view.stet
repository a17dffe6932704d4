// The explanations: a panel for the cursor's row, and a dialog for that person's whole week.
import extra/term_ui as ui
import ./app { App }
import ./clock
import ./explain
import ./onsets { Onset }
import ./pay { Category }
import ./pay_slip
import ./review { Clash, Person }
import ./share { PaidShift }
import ./styles
import ./warnings
import ./week

const instructions = [
  "Type a name, a day and the times, with Enter after each, or paste rows.",
  "Enter in an empty cell repeats the name above, and then gives the next day.",
  "Times: 9, 930, 17:30 or 5:30pm. An earlier finish is on the next day.",
  "Breaks are unpaid: 12-12:30, 15-15:15.",
]

pub fn panel(state: App) {
  row = state.grid.cursor.row
  title = if state.person() is some(person) { summary(person) } else { "Row {row + 1}" }
  ui.panel(title, height: :percent(45), padding: (1, 0), () => match state.outcome(row) {
    :blank => for line in instructions { ui.text(line, style: styles.muted) }
    :incomplete(problem) => ui.text(explain.advice(problem), style: styles.problem)
    :overlaps(clash) => {
      ui.text(overlap_advice(state, clash), style: styles.problem)
      show_warnings(state, row)
    }
    :paid(paid) => explain_shift(state, row, paid)
  })
}

fn summary(person: Person) -> Text {
  counts = Category.all.map(category => "{person.shares.totals.at(category)} {category.name}")
  "{person.name}'s week: {counts.join(", ")}"
}

fn overlap_advice(state: App, clash: Clash) -> Text {
  match clash {
    :row(row) => {
      other = state.grid.entries[row]
      times = "{other.day} {other.start}–{other.finish}"
      "This shift overlaps row {row + 1}, {times}. Neither is counted until one is changed."
    }
    :other_week(span) => {
      from = state.days.reading(span.start)
      which = if from <= state.days.midnight(0) { "before" } else { "after" }
      times = "{week.format_reading(from)} to {week.format_reading(state.days.reading(span.end))}"
      "This shift overlaps one in the week {which}, {times}."
    }
  }
}

fn explain_shift(state: App, row: Size, paid: PaidShift) {
  person = state.person() else panic("a row that's paid has a name")
  began = onsets.find(person.shares.shifts)
  warn_if_no_wage(state, person, paid)
  warn_if_partial(person)
  show_onsets(state, began.filter(onset => onset.bears_on(paid.shift.workday)), "in this shift")
  show_warnings(state, row)
  show_parts(state, paid)
}

fn warn_if_partial(person: Person) {
  if person.rows_left_out == 0 { return }
  count = Int(person.rows_left_out).with_noun("row", "rows")
  ui.text("This may change, since it leaves out {count} to fix.", style: styles.problem)
}

fn warn_if_no_wage(state: App, person: Person, paid: PaidShift) {
  warning = explain.missing_wage(person.name, paid, state.days) else return
  ui.text(warning, style: styles.problem)
}

fn show_warnings(state: App, row: Size) {
  for warning in warnings.for_row(state.grid.entries[row], state.review.outcomes[row], state.days) {
    ui.text(warning, style: styles.remark)
  }
}

fn show_onsets(state: App, began: [Onset], scope: Str) {
  if began.is_empty() { ui.text("No overtime {scope}.") }
  for onset in began {
    ui.text(onset.sentence(state.days, state.rules), style: styles.heading)
  }
}

fn show_parts(state: App, paid: PaidShift) {
  for remark in explain.clock_changes(paid.shift.span, state.days)
      + explain.wage_changes(paid, state.days) {
    ui.text(remark, style: styles.remark)
  }

  for part in explain.parts(paid, state.rules.rates) {
    style = if part.rate is some(rate) { styles.of_category(rate.category) } else { styles.muted }
    ui.label(part.line(state.days, state.rules.rates), style: style)
  }
}

fn show_gross_pay(state: App, person: Person) {
  rates = state.rules.rates else return
  if person.shares.gross is some(earned) {
    for line in pay_slip.working(earned, rates) + pay_slip.pay_by_rate(earned) { ui.label(line) }
    ui.label("Gross pay: {earned.pay}", style: styles.heading)
  } else {
    ui.text("There's no gross pay until every worked minute has a wage.", style: styles.problem)
  }

  ui.label("")
}

pub fn week_dialog(edit state: App) {
  person = copy (state.person() else panic("it's only opened for a person"))
  ui.dialog("week", summary(person), width: :fixed(80), height: :fill, () => {
    ui.scroll("shifts", () => ui.column(() => {
      shifts = person.shares.shifts
      warn_if_partial(person)
      show_gross_pay(state, person)
      show_onsets(state, onsets.find(shifts), "this week")
      for index, paid in shifts {
        ui.label("")
        row = person.paid_rows[index]
        length = clock.format_length(paid.totals.worked())
        day = week.day_name(state.days.date(paid.shift.workday))
        ui.label("{day}, row {row + 1}: {length}", style: styles.heading)
        warn_if_no_wage(state, person, paid)
        show_warnings(state, row)
        show_parts(state, paid)
      }
    }))

    if ui.is_pressed(:escape, help: "close") { state.dialog = none }
    ui.key_help()
  })
}
