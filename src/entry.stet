// A row of the sheet as it was typed, and how it's read as a shift.
import unicode
import ./clock { TimeOfDay, minutes_per_day }
import ./names
import ./shift { Shift, Span }
import ./week { Instant, Week, Workday }

pub table Column | title: Str {
  person         | "Name"
  day            | "Day"
  start          | "Start"
  finish         | "Finish"
  breaks         | "Breaks"
}

pub data Entry {
  name: Text = "",
  day: Text = "",
  start: Text = "",
  finish: Text = "",
  breaks: Text = "",
}

pub fn Entry.cell(self, column: Column) -> edit Text {
  match column {
    :person => @name
    :day => @day
    :start => @start
    :finish => @finish
    :breaks => @breaks
  }
}

pub fn Entry.is_blank(self) -> Bool {
  Column.all.all(column => unicode.trim(@cell(column)).is_empty())
}

pub fn Entry.tidy_name(self) -> Text { names.tidy(@name) }

// Rows that have the same key are the same person's.
pub fn Entry.person_key(self) -> Text { names.key(@tidy_name()) }

pub table Mistake | advice: Str {
  missing         | "it has to be filled in."
  not_a_day       | "write a day of this week, such as Mon."
  not_a_time      | "write a time such as 9, 930, 17:30 or 5:30pm."
  not_a_break     | "write when each break began and ended, as in 12-12:30, 15-15:15."
  no_length       | "it ends at the same time as it begins."
  outside_shift   | "a break has to lie between the start and the finish."
  breaks_overlap  | "two of them overlap."
  skipped_time    | "the clocks went forward over that time. Write the time after the change."
  repeated_time   | "the clocks showed that time twice. Write 1st or 2nd after it."
}

// Why a row isn't a shift yet.
pub data Incomplete { column: Column, mistake: Mistake }

// Whether the clock shows the typed time at `at`, on the workday or the day after. Unless the text
// says 1st or 2nd, the clock hasn't shown it on either day since `earliest`.
spec fn is_next(at: Instant, text: Str, earliest: Instant, workday: Workday, days: Week) -> Bool {
  typed = parse_typed_time(text) else return false
  on_workday = days.midnight(workday) + typed.time
  at >= earliest
    and (days.shown_at(at) == on_workday or days.shown_at(at) == on_workday + 1440)
    and (typed.occurrence is not none or every other: Instant {
      if earliest <= other < at {
        days.shown_at(other) != on_workday and days.shown_at(other) != days.shown_at(at)
      }
    })
}

spec fn is_typed_break(
  rest: Span,
  text: Str,
  start: Instant,
  workday: Workday,
  days: Week,
) -> Bool {
  (from, to) = clock.cut_range(text) else return false
  is_next(rest.start, from, start, workday, days)
    and is_next(rest.end, to, rest.start, workday, days)
}

// Returns the shift, or fails with the leftmost cell that's in the way.
pub fn Entry.shift(self, days: Week) -> Shift {
  claim if succeeds { not @person_key().is_empty() }
  claim if succeeds { days.parse_day(unicode.trim(@day)) == result.workday }

  // At the start, the clock shows the typed time on the typed day.
  claim if succeeds {
    parse_typed_time(unicode.trim(@start)) is some(typed)
      and days.shown_at(result.span.start) == days.midnight(result.workday) + typed.time
  }

  claim if succeeds {
    is_next(result.span.end, unicode.trim(@finish), result.span.start, result.workday, days)
  }

  // There's a break for each one that was typed, and no other.
  claim if succeeds { result.breaks.size == clock.list_items(@breaks).size }
  claim if succeeds {
    every item in clock.list_items(@breaks) {
      any rest in result.breaks {
        is_typed_break(rest, item, result.span.start, result.workday, days)
      }
    }
  }

  claim if succeeds {
    every rest in result.breaks {
      any item in clock.list_items(@breaks) {
        is_typed_break(rest, item, result.span.start, result.workday, days)
      }
    }
  }

  claim if succeeds { shift.lie_apart_in(result.breaks, result.span) }

  if @person_key().is_empty() { fail Incomplete { column: :person, mistake: :missing } }
  workday = days.parse_day(@required(:day))
    else fail Incomplete { column: :day, mistake: :not_a_day }
  start = start_instant(days, workday, @required(:start)) catch Mistake(mistake) {
    fail Incomplete { column: :start, mistake }
  }

  span = span_until(days, workday, start, @required(:finish)) catch Mistake(mistake) {
    fail Incomplete { column: :finish, mistake }
  }

  breaks = read_breaks(days, workday, span, @breaks) catch mistake {
    fail Incomplete { column: :breaks, mistake }
  }

  Shift { workday, span, breaks }
}

fn Entry.required(self, column: Column) -> Str {
  text = unicode.trim(@cell(column))
  if text.is_empty() { fail Incomplete { column, mistake: :missing } }
  text
}

// Which time is meant, on a night when the clock shows it twice.
table Occurrence | suffix: Str {
  first          | "1st"
  second         | "2nd"
}

data TypedTime { time: TimeOfDay, occurrence: Occurrence? = none }

fn parse_typed_time(text: Str) -> TypedTime? {
  for occurrence in Occurrence.all {
    if text.trim().strip_suffix(occurrence.suffix) is some(rest) {
      return TypedTime { time: try clock.parse_time(rest), occurrence }
    }
  }

  TypedTime { time: try clock.parse_time(text) }
}

// Returns the instants that this may mean on the day that begins at `midnight`.
fn TypedTime.instants(self, days: Week, midnight: week.Reading) -> List<Instant> {
  instants = days.instants(midnight + @time)
  if instants.size == 2 and @occurrence is some(chosen) {
    [instants[Int(chosen)]]
  } else {
    instants
  }
}

fn start_instant(days: Week, workday: Workday, text: Str) -> Instant {
  typed = parse_typed_time(text) else fail Mistake.not_a_time
  match typed.instants(days, days.midnight(workday)) {
    [] => fail Mistake.skipped_time
    [only] => only
    else => fail Mistake.repeated_time
  }
}

// Returns when the clock next shows this time, from `earliest` on. That's on the workday or the day
// after it.
fn next_instant(days: Week, workday: Workday, earliest: Instant, text: Str) -> Instant {
  claim if succeeds { is_next(result, text, earliest, workday, days) }

  typed = parse_typed_time(text) else fail Mistake.not_a_time
  for midnight in [days.midnight(workday), days.midnight(workday) + minutes_per_day] {
    instants = typed.instants(days, midnight)
    if instants.is_empty() and midnight + typed.time > days.reading(earliest) {
      fail Mistake.skipped_time
    }

    match instants.filter(at => at >= earliest) {
      [] => continue
      [only] => return only
      else => fail Mistake.repeated_time
    }
  }

  fail Mistake.outside_shift
}

fn span_until(days: Week, workday: Workday, start: Instant, end_text: Str) -> Span {
  end = next_instant(days, workday, start, end_text)
  if end == start { fail Mistake.no_length }
  Span { start, end }
}

fn read_breaks(days: Week, workday: Workday, whole: Span, text: Str) -> List<Span> {
  claim if succeeds { shift.lie_apart_in(result, whole) }

  var breaks = List<Span>()
  items = clock.list_items(text)
  for index, item in items {
    // Until they're sorted, the breaks match the typed items one for one.
    invariant breaks.size == index

    // The claims of `Entry.shift` about its breaks rest on this.
    invariant every done, rest in breaks {
      is_typed_break(rest, items[done], whole.start, workday, days)
    }

    invariant every rest in breaks { whole.start <= rest.start < rest.end <= whole.end }
    invariant every later in 0..breaks.size {
      every earlier in 0..later { not breaks[earlier].overlaps(breaks[later]) }
    }

    (from, to) = clock.cut_range(item) else fail Mistake.not_a_break
    rest = span_until(days, workday, next_instant(days, workday, whole.start, from), to)
    if rest.end > whole.end { fail Mistake.outside_shift }
    if breaks.any(other => other.overlaps(rest)) { fail Mistake.breaks_overlap }
    breaks.push(rest)
  }

  breaks.sorted_by(rest => rest.start)
}

// Rewrites a cell in the usual way, such as 09:30 for 930. One that can't be read is left as it is.
pub fn Entry.tidy(edit self, column: Column, days: Week) {
  text = unicode.trim(@cell(column))
  tidied: Text? = match column {
    :person => @tidy_name()
    :day => days.parse_day(text).map(day => copy week.short_day_name(days.date(day)))
    :start | :finish => tidy_time(text)
    :breaks => clock.list_items(text).map(item => tidy_range(item) else item).join(", ")
  }

  @cell(column) = tidied else text
}

fn tidy_time(text: Str) -> Text? {
  typed = try parse_typed_time(text)
  shown = clock.format_time(typed.time)
  if typed.occurrence is some(chosen) { "{shown} {chosen.suffix}" } else { shown }
}

fn tidy_range(text: Str) -> Text? {
  (from, to) = try clock.cut_range(text)
  "{try tidy_time(from)}-{try tidy_time(to)}"
}
