// The week of a sheet, and what the shop's clock shows during it.
//
// Work is measured between instants and not between clock times, so a shift on the night when the
// clocks change is paid for as long as it really lasted.
import time { Date }
import zone { Zone }
import ./clock { minutes_per_day }

// Minutes since 1970 began in UTC.
pub type Instant = Int

// What the shop's calendar and clock show, as minutes since they showed the start of 1970.
pub type Reading = Int

// A day of the week, counted from the sheet's first day.
pub type Workday = Int where 0 <= it < 7

// The days around a week have to be dates too.
pub type FirstDay = Date where 1 <= it.year <= 9998

pub const day_names: [Str; 7] = [
  "Monday", "Tuesday", "Wednesday", "Thursday", "Friday", "Saturday", "Sunday",
]

// At this instant, the clock is put forward by so many minutes, or back if that's negative.
pub data ClockChange { at: Instant, minutes: Int }

pub type Week {
  pub readonly first_day: FirstDay,
  // How many minutes the clock is ahead of UTC before the first change.
  offset: Int,
  pub readonly changes: List<ClockChange>,
}
  claim are_in_order(@changes)

spec fn are_in_order(changes: [ClockChange]) -> Bool {
  every later in 0..changes.size {
    every earlier in 0..later { changes[earlier].at <= changes[later].at }
  }
}

pub fn Week.new(first_day: FirstDay, local: Zone) -> Week {
  // The last shift can end two days after the week does, and no zone is a day away from UTC.
  var since = first_day.start_of_day() - 24h, changes = List<ClockChange>()
  end = since + 24h * 11
  offset = offset_minutes(local, since)
  while local.next_change(since) is some(next) and next < end {
    invariant every change in changes { change.at <= since.seconds().floor_div(60) }

    minutes = offset_minutes(local, next) - offset_minutes(local, since)
    if minutes != 0 {
      changes.push(ClockChange { at: next.seconds().floor_div(60), minutes })
    }

    since = next
  }

  Week { first_day, offset, changes }
}

fn offset_minutes(local: Zone, moment: Moment) -> Int { local.offset_at(moment).seconds / 60 }

spec fn moved_by(changes: [ClockChange], at: Int) -> Int {
  changes.sum(change => if change.at <= at { change.minutes } else { 0 })
}

// This is `reading` for claims, where it can't overflow.
pub spec fn Week.shown_at(self, at: Int) -> Int { at + @offset + moved_by(@changes, at) }

pub fn Week.reading(self, at: Instant) -> Reading {
  claim result == @shown_at(at)

  at + @offset + @changes.sum(change => if change.at <= at { change.minutes } else { 0 })
}

// Returns the instants at which the clock shows this, in order. There are none if the clock skips
// it, and two if the clock goes back over it.
pub fn Week.instants(self, reading: Reading) -> List<Instant> {
  claim every instant: Instant { result.has(instant) == (@shown_at(instant) == reading) }

  var at = reading - @offset
  var candidates: List<Instant> = [at]
  for index, change in @changes {
    invariant at == reading - @offset - @changes[..index].sum(passed => passed.minutes)
    invariant every instant: Instant {
      if @offset + instant + moved_by(@changes[..index], instant) == reading {
        candidates.has(instant)
      }
    }

    at -= change.minutes
    candidates.push_unique(at)
  }

  candidates.filter(candidate => @reading(candidate) == reading).sorted()
}

// Returns the midnight that begins this day.
pub fn Week.midnight(self, day: Workday) -> Reading {
  // The claims that a shift is on its typed day rest on this.
  claim time_of(result) == 0 and time.days_between(@first_day, date_of(result)) == day

  (@first_day.day_number() + day) * minutes_per_day
}

pub fn Week.date(self, day: Workday) -> Date { date_of(@midnight(day)) }

// Reads a day's name, two or more letters of it, or a date in this week.
pub fn Week.parse_day(self, text: Str) -> Workday? {
  if Date.parse(text.trim()) is some(date) {
    return Workday.of(time.days_between(@first_day, date))
  }

  ((try parse_weekday(text)) - @first_day.weekday()).floor_mod(7)
}

// Returns the first day of the week that has this date, if weeks start on `weekday`.
pub fn first_day_of(date: Date, weekday: Int) -> FirstDay? {
  FirstDay.of(try date.plus_days(-(date.weekday() - weekday).floor_mod(7)))
}

// Returns the first day of the week that's so many later, if the calendar goes that far.
pub fn weeks_after(first_day: FirstDay, weeks: Int) -> FirstDay? {
  FirstDay.of(try first_day.plus_days(7 * weeks))
}

// Returns 1 for Monday, as `Date.weekday` does.
pub fn parse_weekday(text: Str) -> Int? {
  prefix = text.trim().lower_ascii()
  if prefix.size < 2 { return none }
  1 + (try day_names.find_where(name => name.lower_ascii().starts_with(prefix)))
}

pub fn date_of(reading: Reading) -> Date {
  Date.from_day_number(reading.floor_div(minutes_per_day))
}

pub fn time_of(reading: Reading) -> clock.TimeOfDay { reading.floor_mod(minutes_per_day) }

pub fn day_name(date: Date) -> Str { day_names[date.weekday() - 1] }

pub fn short_day_name(date: Date) -> Str { day_name(date).first_bytes(3) }

// Returns a day and a time, such as "Tue 17:30".
pub fn format_reading(reading: Reading) -> Text {
  "{short_day_name(date_of(reading))} {clock.format_time(time_of(reading))}"
}
