// The totals that go to payroll.
import csv
import ./entry { Entry }
import ./gross
import ./names
import ./pay { Rate }
import ./review { Neighbors, Outcome, Person, Review }
import ./rules { Rates, Rules }
import ./shift { Span }
import ./wages { Wages }
import ./week { FirstDay, Instant, Week }

// Only `Report.of` can make one, so a sheet with a row to fix can't be exported.
pub type Report {
  pub readonly first_day: FirstDay,
  pub readonly csv: Text,
  // The cells that `csv` was written from, with the header first.
  rows: List<List<Text>>,
}

const header: List<Text> = [
  "week_start", "name", "ordinary_minutes", "overtime_minutes", "premium_minutes", "total_minutes",
]

// These follow the others in a week with rates.
const pay_header: List<Text> = [
  "night_minutes", "holiday_minutes", "gross_pay",
  "ordinary_pay", "overtime_pay", "night_pay", "holiday_pay",
]

// An earlier version's export of a week with rates ended at the gross pay.
const earlier_width = 9

spec fn needs_fixing(outcome: Outcome) -> Bool {
  outcome is :incomplete(_) | :overlaps(_)
    or (outcome is :paid(paid) and any stretch in paid.stretches { stretch.basis.wage is :missing })
}

// Returns none until every row is fixed.
pub fn Report.of(sheet: Review, first_day: FirstDay) -> Report? {
  claim (result is none) == any outcome in sheet.outcomes { needs_fixing(outcome) }

  claim if result is some(report) {
    report.first_day == first_day
      and report.rows == [titles(sheet.has_rates)] + lines(sheet, first_day)
      and report.csv == to_csv(report.rows)
  }

  claim if result is not none and sheet.has_rates {
    every _, person in sheet.people { person.shares.gross is not none }
  }

  if sheet.rows_to_fix() > 0 { return none }
  rows = [titles(sheet.has_rates)] + lines(sheet, first_day)
  Report { first_day, csv: to_csv(rows), rows }
}

// Returns whether a payroll file is this report, as it's exported now or by an earlier version.
pub fn Report.is_in(self, contents: [u8]) -> Bool {
  contents == @csv.bytes
    or contents == to_csv(@rows.map(cells => copy cells.first_items(earlier_width))).bytes
}

fn titles(has_rates: Bool) -> List<Text> {
  if has_rates { header + pay_header } else { header }
}

// Whether the cells are this person's, in the order of the header.
spec fn is_line_of(cells: [Text], person: Person, first_day: FirstDay, has_rates: Bool) -> Bool {
  totals = person.shares.totals
  cells.size == (if has_rates { 13 } else { 6 })
    and cells[0] == first_day.text()
    and cells[1] == person.name
    and cells[2] == signed_decimal(totals.ordinary)
    and cells[3] == signed_decimal(totals.overtime)
    and cells[4] == signed_decimal(totals.night + totals.holiday)
    and cells[5]
      == signed_decimal(totals.ordinary + totals.overtime + totals.night + totals.holiday)
    and if has_rates {
      cells[6] == signed_decimal(totals.night)
        and cells[7] == signed_decimal(totals.holiday)
        and person.shares.gross is some(earned)
        and cells[8] == earned.pay.text()
        and cells[9] == earned.pay_at(:ordinary).text()
        and cells[10] == earned.pay_at(:overtime).text()
        and cells[11] == earned.pay_at(:night).text()
        and cells[12] == earned.pay_at(:holiday).text()
    }
}

fn lines(sheet: Review, first_day: FirstDay) -> List<List<Text>> {
  // Everyone has a line, and there are no more lines than people.
  claim every _, person in sheet.people {
    any cells in result { is_line_of(cells, person, first_day, sheet.has_rates) }
  }

  claim result.size == sheet.people.size

  people_by_name(sheet).map(person => line(person, first_day, sheet.has_rates))
}

fn line(person: Person, first_day: FirstDay, has_rates: Bool) -> List<Text> {
  claim is_line_of(result, person, first_day, has_rates)

  totals = person.shares.totals
  cells: List<Text> = [
    first_day.text(),
    person.name,
    "{totals.ordinary}",
    "{totals.overtime}",
    "{totals.premium()}",
    "{totals.worked()}",
  ]
  if not has_rates { return cells }

  earned = person.shares.gross else panic("a minute without a wage holds back the report")
  cells
    + ["{totals.night}", "{totals.holiday}", earned.pay.text()]
    + Rate.all.map(rate => earned.pay_at(rate).text())
}

fn to_csv(rows: [List<Text>]) -> Text {
  var writer = csv.Writer.for_people(',')
  for cells in rows {
    for cell in cells { writer.write_cell(cell) }
    writer.end_row()
  }

  writer.take_text()
}

pub fn people_by_name(sheet: Review) -> List<Person> {
  claim is_permutation(result, sheet.people.values())

  sheet.people.values().sorted_by(person => names.export_order(person.name))
}

// Payroll never gets a sheet on which a worked minute is left out, or is on two of a person's rows.
pub proof fn no_minute_is_lost_or_doubled(
  entries: [Entry],
  days: Week,
  rules: Rules,
  neighbors: Neighbors,
  shop_wages: Wages,
  row: Size,
  at: Instant,
) {
  require row < entries.size and not entries[row].is_blank()

  spec sheet = Review.of(entries, days, rules, neighbors, shop_wages)
  spec key = entries[row].person_key()

  require Report.of(sheet, days.first_day) is not none

  claim entries[row].shift(days) succeeds
  claim if entries[row].shift(days).is_worked(at) {
    sheet.people.get(key) is some(person)
      and any paid in pay.divide(
        person.shares.shifts.map(share => share.shift),
        days,
        rules,
        shop_wages.of_person(key),
      ) {
        paid.minute.at == at
      }
  }

  claim if entries[row].shift(days).is_worked(at) {
    every other, typed in entries {
      other == row
        or typed.is_blank()
        or typed.person_key() != key
        or not typed.shift(days).is_worked(at)
    }
  }

  claim every span: Span {
    if neighbors.has(key, span) {
      not (span.has(at) and entries[row].shift(days).is_worked(at))
    }
  }

  prove every other, typed in entries { typed.is_blank() or sheet.outcomes[other] is :paid(_) }
  :paid(counted) = sheet.outcomes[row] else return
  owner = sheet.people.get(key) else return
  prove owner.shares.shifts.has(counted)
  prove owner.shares.shifts.map(own => own.shift).has(counted.shift)
  prove owner.shares.follow(days, rules, shop_wages.of_person(key))
}

// Once there's a report, each of a person's minutes has the wage that was in force then and the
// highest rate, and their gross pay is the nearest cent to what those minutes are worth. Their pay
// at the four rates adds up to it.
pub proof fn gross_pay_is_earned(
  entries: [Entry],
  days: Week,
  rules: Rules,
  neighbors: Neighbors,
  shop_wages: Wages,
  key: Text,
  person: Person,
  rates: Rates,
) {
  spec sheet = Review.of(entries, days, rules, neighbors, shop_wages)
  spec own = shop_wages.of_person(key)
  spec minutes = pay.divide(person.shares.shifts.map(share => share.shift), days, rules, own)

  require rules.rates == rates and sheet.people.get(key) == person
  require Report.of(sheet, days.first_day) is not none

  claim every paid in minutes {
    paid.basis.wage is :hourly(wage)
      and wages.is_in_force(wage, own, days.reading(paid.minute.at))
      and paid.basis.has_highest_rate(rates)
  }

  claim person.shares.gross is some(earned) and gross.is_rounded_worth(earned.pay, minutes, rates)
  claim person.shares.gross is some(earned) and earned.is_shared(minutes, rates)

  // No slip has pay at a rate at which the person didn't work.
  claim every rate: Rate {
    if every paid in minutes { paid.basis.rate != rate } {
      person.shares.gross is some(earned) and earned.pay_at(rate) == 0
    }
  }

  prove person.shares.follow(days, rules, own)
}
