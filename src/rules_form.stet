// The settings as text that's being edited, and how that's read back.
import time { Date }
import unicode
import ./clock { minutes_per_day }
import ./money { Percent }
import ./rules { Night, Rates, Rules }

const rate_advice = "write 100 to 1000, with at most two decimals."

pub table Field | title: Str         | advice: Str {
  daily         | "Daily threshold"  | "write up to 24 hours, such as 8h or 7h 30m."
  weekly        | "Weekly threshold" | "write up to 168 hours, such as 40h or 37h 30m."
  night         | "Night hours"      | "write two different times, such as 22:00-06:00."
  holidays      | "Holidays"         | "write dates with commas between, such as 2027-12-25."
  overtime_rate | "Overtime rate"    | rate_advice
  night_rate    | "Night rate"       | rate_advice
  holiday_rate  | "Holiday rate"     | rate_advice
}

pub data Form {
  daily: Text,
  weekly: Text,
  night: Text,
  holidays: Text,
  overtime_rate: Text = "",
  night_rate: Text = "",
  holiday_rate: Text = "",
}

pub type Mistake = unreadable | odd_seconds | includes_noon | lacks_a_rate

pub data Invalid { field: Field, mistake: Mistake = :unreadable }

pub fn Invalid.advice(self) -> Str {
  match @mistake {
    :unreadable => @field.advice
    :odd_seconds => clock.seconds_advice
    :includes_noon => "they can't include noon. Write 22-6 or 10pm-6am."
    :lacks_a_rate => "fill in all three rates, or leave them all blank."
  }
}

pub fn Form.of(current: Rules) -> Form {
  night =
    current.night.map(hours => "{clock.format_time(hours.from)}-{clock.format_time(hours.to)}")
  Form {
    daily: current.daily_threshold.map(limit => clock.format_length(limit)) else "",
    weekly: current.weekly_threshold.map(limit => clock.format_length(limit)) else "",
    night: night else "",
    holidays: current.holidays.map(date => "{date}").join(", "),
    overtime_rate: current.rates.map(rates => money.format_percent(rates.overtime)) else "",
    night_rate: current.rates.map(rates => money.format_percent(rates.night)) else "",
    holiday_rate: current.rates.map(rates => money.format_percent(rates.holiday)) else "",
  }
}

pub fn Form.text(self, field: Field) -> edit Text {
  match field {
    :daily => @daily
    :weekly => @weekly
    :night => @night
    :holidays => @holidays
    :overtime_rate => @overtime_rate
    :night_rate => @night_rate
    :holiday_rate => @holiday_rate
  }
}

// A field that's left blank turns its rule off.
pub fn Form.rules(self, current: Rules) -> Rules {
  // No new night hours make noon premium, on any day.
  claim if succeeds and result.night != current.night {
    every reading: Int {
      if reading.floor_mod(1440) == 12 * 60 { not result.is_night(reading) }
    }
  }

  typed = Rules {
    daily_threshold: @threshold(:daily, minutes_per_day),
    weekly_threshold: @threshold(:weekly, 7 * minutes_per_day),
    night: if unicode.trim(@night).is_empty() { none } else { read_night(@night) },
    holidays: parse_dates(@holidays) else fail Invalid { field: :holidays },
    rates: @rates(),
  }

  // A week that was saved with such hours may keep them, so that its figures don't have to change.
  if typed.night != current.night and typed.is_night(clock.noon) {
    fail Invalid { field: :night, mistake: :includes_noon }
  }

  typed
}

// A threshold that's longer than its period was probably meant as minutes.
fn Form.threshold(self, field: Field, period: Int) -> Size? {
  if @text(field).is_blank() { return none }
  minutes = clock.parse_length(@text(field)) else fail Invalid { field }
  if minutes > period { fail Invalid { field } }
  minutes
}

fn Form.rates(self) -> Rates? {
  match (@percent(:overtime_rate), @percent(:night_rate), @percent(:holiday_rate)) {
    (none, none, none) => none
    (some(overtime), some(night), some(holiday)) => Rates { overtime, night, holiday }
    (none, _, _) => fail Invalid { field: :overtime_rate, mistake: :lacks_a_rate }
    (_, none, _) => fail Invalid { field: :night_rate, mistake: :lacks_a_rate }
    (_, _, none) => fail Invalid { field: :holiday_rate, mistake: :lacks_a_rate }
  }
}

fn Form.percent(self, field: Field) -> Percent? {
  if @text(field).is_blank() { return none }
  percent = money.parse_percent(@text(field)) else fail Invalid { field }
  percent
}

fn read_night(text: Str) -> Night {
  (from_text, to_text) = clock.cut_range(text) else fail Invalid { field: :night }
  (from, to) = (read_night_time(from_text), read_night_time(to_text))
  if from % minutes_per_day == to % minutes_per_day { fail Invalid { field: :night } }
  Night { from, to }
}

fn read_night_time(text: Str) -> clock.TimeOfDay {
  if clock.has_odd_seconds(text) { fail Invalid { field: :night, mistake: :odd_seconds } }
  clock.parse_time(text) else fail Invalid { field: :night }
}

fn parse_dates(text: Str) -> List<Date>? {
  var dates = List<Date>()
  for item in clock.list_items(text) { dates.push_unique(try Date.parse(item)) }
  dates.sorted()
}

// What the settings dialog holds. `edited_field` is the setting whose text she's editing. In one at
// which she has just arrived, typing replaces it.
pub data Editor { form: Form, edited_field: Field? = none }

pub fn Editor.of(current: Rules) -> Editor { Editor { form: Form.of(current) } }
