// The manager's settings for overtime, nights and holidays.
import time { Date }
import ./clock { TimeOfDay, minutes_per_day }
import ./money { Percent }
import ./week

// If `to` is before `from`, the night runs through midnight.
pub data Night { from: TimeOfDay, to: TimeOfDay }
  where from % minutes_per_day != to % minutes_per_day

pub data Rates { overtime: Percent, night: Percent, holiday: Percent }

// The thresholds are in minutes. A rule that's none never applies.
pub data Rules {
  daily_threshold: Size?,
  weekly_threshold: Size?,
  night: Night?,
  holidays: List<Date>,
  // Without these, the minutes are divided but no money is worked out.
  rates: Rates? = none,
}

// What a new shop starts with.
pub fn Rules.usual() -> Rules {
  Rules {
    daily_threshold: 8 * 60,
    weekly_threshold: 40 * 60,
    night: Night { from: 22 * 60, to: 6 * 60 },
    holidays: [],
  }
}

pub fn Rules.is_night(self, reading: week.Reading) -> Bool {
  // The clock gets from the night's start to this reading before it gets to the night's end.
  claim result
    == (@night is some(night)
      and (reading - night.from).floor_mod(1440) < (night.to - night.from).floor_mod(1440))

  Night { from, to } = @night else return false
  now = week.time_of(reading)
  if from < to { from <= now < to } else { now >= from or now < to }
}

pub fn Rules.is_holiday(self, reading: week.Reading) -> Bool {
  // A holiday is the 24 hours on the clock from its own midnight.
  claim result == any date in @holidays { 0 <= reading - date.day_number() * 1440 < 1440 }

  @holidays.any(date => date.day_number() == reading.floor_div(minutes_per_day))
}
