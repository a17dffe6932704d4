// A row of the sheet as it was typed, and how it's read as a shift.
import unicode
import ./clock { TimeOfDay, minutes_per_day, noon }
import ./names
import ./shift { Shift, Span }
import ./week { Instant, Week, Workday }

pub table Column | title: Str {
  person         | "Name"
  day            | "Day"
  start          | "Start"
  finish         | "Finish"
  breaks         | "Breaks"
}

pub data Entry {
  name: Text = "",
  day: Text = "",
  start: Text = "",
  finish: Text = "",
  breaks: Text = "",
}

pub fn Entry.cell(self, column: Column) -> edit Text {
  match column {
    :person => @name
    :day => @day
    :start => @start
    :finish => @finish
    :breaks => @breaks
  }
}

pub fn Entry.is_blank(self) -> Bool {
  Column.all.all(column => unicode.trim(@cell(column)).is_empty())
}

pub fn Entry.tidy_name(self) -> Text { names.tidy(@name) }

// Rows that have the same key are the same person's.
pub fn Entry.person_key(self) -> Text { names.key(@name) }

pub table Mistake | advice: Str {
  missing         | "it has to be filled in."
  not_a_day       | "write a day of this week, such as Mon."
  not_a_time      | "write a time such as 9, 930, 17:30 or 5:30pm."
  odd_seconds     | clock.seconds_advice
  not_a_break     | "write when each break began and ended, as in 12-12:30, 15-15:15."
  no_length       | "it ends at the same time as it begins."
  outside_shift   | "a break has to lie between the start and the finish."
  breaks_overlap  | "two of them overlap."
  skipped_time    | "the clocks went forward over that time. Write the time after the change."
  repeated_time   | "the clocks showed that time twice. Write 1st or 2nd after it."
}

// Why a row isn't a shift yet.
pub data Incomplete { column: Column, mistake: Mistake }

// Whether the clock shows the typed time at `at`, on the workday or the day after. Unless it says
// 1st or 2nd, the clock hasn't shown it on either day since `earliest`.
spec fn is_next(
  at: Instant,
  typed: TypedTime,
  earliest: Instant,
  workday: Workday,
  days: Week,
) -> Bool {
  on_workday = days.midnight(workday) + typed.time
  at >= earliest
    and (days.shown_at(at) == on_workday or days.shown_at(at) == on_workday + 1440)
    and (typed.occurrence is not none or every other: Instant {
      if earliest <= other < at {
        days.shown_at(other) != on_workday and days.shown_at(other) != days.shown_at(at)
      }
    })
}

// Whether only the other end of a break has am or pm, and this one is from 1:00 to 12:59.
spec fn is_open(end: TypedTime, other: TypedTime) -> Bool {
  other.has_am_or_pm and not end.has_am_or_pm and 60 <= end.time <= 12 * 60 + 59
}

// An end that's open may be in either half of the day. Any other is as it was typed.
spec fn may_mean(end: TypedTime, other: TypedTime, meant: TypedTime) -> Bool {
  meant.occurrence == end.occurrence
    and if is_open(end, other) {
      meant.time % 720 == end.time % 720
    } else {
      meant.time == end.time
    }
}

spec fn is_typed_break(
  rest: Span,
  text: Str,
  start: Instant,
  workday: Workday,
  days: Week,
) -> Bool {
  (from_text, to_text) = clock.cut_range(text) else return false
  from = parse_typed_time(from_text) else return false
  to = parse_typed_time(to_text) else return false
  is_short = days.shown_at(rest.end) - days.shown_at(rest.start) < 12 * 60
  (is_short or not (is_open(from, to) or is_open(to, from))) and any meant: TypedBreak {
    may_mean(from, to, meant.from)
      and may_mean(to, from, meant.to)
      and is_next(rest.start, meant.from, start, workday, days)
      and is_next(rest.end, meant.to, rest.start, workday, days)
  }
}

// Returns the shift, or fails with the leftmost cell that's in the way.
pub fn Entry.shift(self, days: Week) -> Shift {
  claim if succeeds { not @person_key().is_empty() }
  claim if succeeds { days.parse_day(unicode.trim(@day)) == result.workday }

  // At the start, the clock shows the typed time on the typed day.
  claim if succeeds {
    parse_typed_time(unicode.trim(@start)) is some(typed)
      and days.shown_at(result.span.start) == days.midnight(result.workday) + typed.time
  }

  claim if succeeds {
    parse_typed_time(unicode.trim(@finish)) is some(typed)
      and is_next(result.span.end, typed, result.span.start, result.workday, days)
  }

  // There's a break for each one that was typed, and no other.
  claim if succeeds { result.breaks.size == clock.list_items(@breaks).size }
  claim if succeeds {
    every item in clock.list_items(@breaks) {
      any rest in result.breaks {
        is_typed_break(rest, item, result.span.start, result.workday, days)
      }
    }
  }

  claim if succeeds {
    every rest in result.breaks {
      any item in clock.list_items(@breaks) {
        is_typed_break(rest, item, result.span.start, result.workday, days)
      }
    }
  }

  claim if succeeds { shift.lie_apart_in(result.breaks, result.span) }

  if @person_key().is_empty() { fail Incomplete { column: :person, mistake: :missing } }
  Start { workday, at } = @read_start(days)
  span = span_until(days, workday, at, read_time(@required(:finish))) catch Mistake(mistake) {
    fail Incomplete { column: :finish, mistake }
  }

  breaks = read_breaks(days, workday, span, @breaks) catch mistake {
    fail Incomplete { column: :breaks, mistake }
  }

  Shift { workday, span, breaks }
}

data Start { workday: Workday, at: Instant }

fn Entry.read_start(self, days: Week) -> Start {
  workday = days.parse_day(@required(:day))
    else fail Incomplete { column: :day, mistake: :not_a_day }
  at = start_instant(days, workday, read_time(@required(:start))) catch Mistake(mistake) {
    fail Incomplete { column: :start, mistake }
  }

  Start { workday, at }
}

fn Entry.required(self, column: Column) -> Str {
  text = unicode.trim(@cell(column))
  if text.is_empty() { fail Incomplete { column, mistake: :missing } }
  text
}

// Which time is meant, on a night when the clock shows it twice.
table Occurrence | suffix: Str {
  first          | "1st"
  second         | "2nd"
}

data TypedTime { time: TimeOfDay, has_am_or_pm: Bool, occurrence: Occurrence? }

fn parse_typed_time(text: Str) -> TypedTime? {
  (rest, occurrence) = cut_occurrence(unicode.trim(text))
  TypedTime { time: try clock.parse_time(rest), has_am_or_pm: clock.has_am_or_pm(rest), occurrence }
}

fn cut_occurrence(text: Str) -> (Str, Occurrence?) {
  for occurrence in Occurrence.all {
    ending = text.last_bytes(occurrence.suffix.size)
    if ending.equals_no_case_ascii(occurrence.suffix) {
      return (text.trim_suffix(ending), occurrence)
    }
  }

  (text, none)
}

fn read_time(text: Str) -> TypedTime {
  parse_typed_time(text)
    else fail if clock.has_odd_seconds(text) { Mistake.odd_seconds } else { Mistake.not_a_time }
}

fn TypedTime.format(self) -> Text {
  shown = clock.format_time(@time)
  if @occurrence is some(chosen) { "{shown} {chosen.suffix}" } else { shown }
}

// Returns the instants that this may mean on the day that begins at `midnight`.
fn TypedTime.instants(self, days: Week, midnight: week.Reading) -> List<Instant> {
  instants = days.instants(midnight + @time)
  if instants.size == 2 and @occurrence is some(chosen) {
    [instants[Int(chosen)]]
  } else {
    instants
  }
}

fn start_instant(days: Week, workday: Workday, typed: TypedTime) -> Instant {
  match typed.instants(days, days.midnight(workday)) {
    [] => fail Mistake.skipped_time
    [only] => only
    else => fail Mistake.repeated_time
  }
}

// Returns when the clock next shows this time, from `earliest` on. That's on the workday or the day
// after it.
fn next_instant(days: Week, workday: Workday, earliest: Instant, typed: TypedTime) -> Instant {
  claim if succeeds { is_next(result, typed, earliest, workday, days) }

  for midnight in [days.midnight(workday), days.midnight(workday) + minutes_per_day] {
    instants = typed.instants(days, midnight)
    if instants.is_empty() and midnight + typed.time > days.reading(earliest) {
      fail Mistake.skipped_time
    }

    match instants.filter(at => at >= earliest) {
      [] => continue
      [only] => return only
      else => fail Mistake.repeated_time
    }
  }

  fail Mistake.outside_shift
}

fn span_until(days: Week, workday: Workday, start: Instant, to: TypedTime) -> Span {
  end = next_instant(days, workday, start, to)
  if end == start { fail Mistake.no_length }
  Span { start, end }
}

data TypedBreak { from: TypedTime, to: TypedTime }

fn TypedBreak.span(self, days: Week, start: Start) -> Span {
  span_until(days, start.workday, next_instant(days, start.workday, start.at, @from), @to)
}

// Returns how far the clock moves on during the break. It takes the shift's start to tell that
// 1:45 1st to 1:15 2nd goes back, and not round the clock.
fn TypedBreak.minutes_on_clock(self, days: Week, start: Start?) -> Int {
  round_the_clock = (@to.time - @from.time).floor_mod(minutes_per_day)
  known = start else return round_the_clock
  rest = @span(days, known) catch _ {
    // One that has yet to say whether it began at the 1st or the 2nd is measured from the 1st.
    from = TypedTime { ..@from, occurrence: @from.occurrence else :first }
    TypedBreak { from, to: @to }.span(days, known) catch _ { return round_the_clock }
  }

  days.reading(rest.end) - days.reading(rest.start)
}

fn TypedTime.lacks_am_or_pm(self) -> Bool { not @has_am_or_pm and clock.is_on_dial(@time) }

fn TypedTime.am(self) -> TypedTime { TypedTime { ..self, time: @time % noon } }

fn TypedTime.pm(self) -> TypedTime { TypedTime { ..self, time: @time % noon + noon } }

// If just one end has am or pm, the other takes whichever makes the break shorter.
fn read_break(text: Str, days: Week, start: Start?) -> TypedBreak {
  (from_text, to_text) = clock.cut_range(text) else fail Mistake.not_a_break
  (from, to) = (read_time(from_text), read_time(to_text))
  (am, pm) = if to.has_am_or_pm and from.lacks_am_or_pm() {
    (TypedBreak { from: from.am(), to }, TypedBreak { from: from.pm(), to })
  } else if from.has_am_or_pm and to.lacks_am_or_pm() {
    (TypedBreak { from, to: to.am() }, TypedBreak { from, to: to.pm() })
  } else {
    return TypedBreak { from, to }
  }

  (with_am, with_pm) = (am.minutes_on_clock(days, start), pm.minutes_on_clock(days, start))

  // Both are this long only if the end says 1st, and that time had passed when the break began.
  if min(with_am, with_pm) >= 12 * 60 { fail Mistake.not_a_break }
  if with_am < with_pm { am } else { pm }
}

fn read_breaks(days: Week, workday: Workday, whole: Span, text: Str) -> List<Span> {
  claim if succeeds { shift.lie_apart_in(result, whole) }

  var breaks = List<Span>()
  items = clock.list_items(text)
  start = Start { workday, at: whole.start }
  for index, item in items {
    // Until they're sorted, the breaks match the typed items one for one.
    invariant breaks.size == index

    // The claims of `Entry.shift` about its breaks rest on this.
    invariant every done, rest in breaks {
      is_typed_break(rest, items[done], whole.start, workday, days)
    }

    invariant every rest in breaks { whole.start <= rest.start < rest.end <= whole.end }
    invariant every later in 0..breaks.size {
      every earlier in 0..later { not breaks[earlier].overlaps(breaks[later]) }
    }

    rest = read_break(item, days, start).span(days, start)
    if rest.end > whole.end { fail Mistake.outside_shift }
    if breaks.any(other => other.overlaps(rest)) { fail Mistake.breaks_overlap }
    breaks.push(rest)
  }

  breaks.sorted_by(rest => rest.start)
}

// Rewrites a cell in the usual way, such as 09:30 for 930. One that can't be read is left as it is.
pub fn Entry.tidy(edit self, column: Column, days: Week) {
  text = unicode.trim(@cell(column))
  tidied: Text? = match column {
    :person => @tidy_name()
    :day => days.parse_day(text).map(day => copy week.short_day_name(days.date(day)))
    :start | :finish => parse_typed_time(text).map(typed => typed.format())
    :breaks => {
      start: Start? = @read_start(days) catch _ { none }
      clock.list_items(text).map(item => tidy_break(item, days, start)).join(", ")
    }
  }

  @cell(column) = tidied else text
}

// Returns a start or a finish as `tidy` would write it, if it says 1st or 2nd.
pub fn Entry.repeated_time(self, column: Column) -> Text? {
  if column is not :start | :finish { return none }
  text = unicode.trim(@cell(column))
  if cut_occurrence(text).1 is none { return none }
  (try parse_typed_time(text)).format()
}

fn tidy_break(text: Str, days: Week, start: Start?) -> Text {
  TypedBreak { from, to } = read_break(text, days, start) catch _ { return text }
  "{from.format()}-{to.format()}"
}
