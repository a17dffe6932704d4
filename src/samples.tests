// Values that several modules' tests use.
import time { Date }
import tzdata
import zone { Zone }
import ./entry { Entry }
import ./money
import ./rules { Rates, Rules }
import ./wages { Wage }
import ./week { Week }

pub fn date(text: Str) -> Date { Date.parse(text) else panic("that isn't a date") }

pub fn zone_named(name: Str) -> Zone { tzdata.load(name) else panic("that isn't a zone") }

pub fn new_york() -> Zone { zone_named("America/New_York") }

// The clocks don't change in this week.
pub fn january() -> Week { Week.new(date("2027-01-04"), new_york()) }

// On this week's Sunday, the clocks go forward from 02:00 to 03:00.
pub fn spring() -> Week { Week.new(date("2027-03-08"), new_york()) }

// On this week's Sunday, the clocks go back from 02:00 to 01:00.
pub fn autumn() -> Week { Week.new(date("2027-11-01"), new_york()) }

pub const rates = Rates { overtime: 150, night: 125, holiday: 200 }

pub fn rules_with_rates() -> Rules { Rules { ..Rules.usual(), rates } }

// Builds an entry from its cells, as in "Ann|Mon|9|17|12-13".
pub fn row(cells: Str) -> Entry {
  var typed = Entry {}
  for index, text in cells.split('|').list() { typed.cell(entry.Column.all[index]) = text }
  typed
}

pub fn rows(lines: [Str]) -> List<Entry> { lines.map(cells => row(cells)) }

// Builds a wage from its cells, as in "Ann|2027-01-01|20".
pub fn wage(cells: Str) -> Wage {
  [name, from, hourly] = cells.split('|').list() else panic("a wage has three cells")
  Wage {
    name,
    from: date(from),
    hourly: money.parse_hourly(hourly) else panic("that isn't a wage"),
  }
}

// All the characters that Unicode calls white space.
pub const spaces = " \t\n\u{b}\u{c}\r\u{85}\u{a0}\u{1680}\u{2028}\u{2029}\u{202f}\u{205f}\u{3000}"
  + "\u{2000}\u{2001}\u{2002}\u{2003}\u{2004}\u{2005}\u{2006}\u{2007}\u{2008}\u{2009}\u{200a}"

// Puts this space in place of each ordinary one, and another after the first `at` characters.
pub fn with_space(text: Str, at: Size, space: Char) -> Text {
  var characters = text.char_list()
  characters.insert(at, ' ')
  characters.map(found => "{if found == ' ' { space } else { found }}").join("")
}
