// The totals that go to payroll.
import csv
import unicode
import ./pay { Rate }
import ./review { Person, Review }
import ./week { FirstDay }

// Only `Report.of` can make one, so a sheet that has problems can't be exported.
pub type Report { pub readonly first_day: FirstDay, pub readonly csv: Text }

const header: List<Text> = [
  "week_start", "name", "ordinary_minutes", "overtime_minutes", "premium_minutes", "total_minutes",
]

// Returns none until every row is fixed.
pub fn Report.of(sheet: Review, first_day: FirstDay) -> Report? {
  claim (result is none)
    == any outcome in sheet.outcomes { outcome is :incomplete(_) | :overlaps(_) }

  if sheet.problem_count() > 0 { return none }
  var writer = csv.Writer.for_people(',')
  writer.write_row(header)
  for person in people_by_name(sheet) {
    writer.write_cell("{first_day}")
    writer.write_cell(person.name)
    for rate in Rate.all { writer.write_cell("{person.shares.totals.at(rate)}") }
    writer.write_cell("{person.shares.totals.worked()}")
    writer.end_row()
  }

  Report { first_day, csv: writer.take_text() }
}

pub fn people_by_name(sheet: Review) -> List<Person> {
  sheet.people.values().sorted_by(person => unicode.nfd(unicode.name_key(person.name)))
}
