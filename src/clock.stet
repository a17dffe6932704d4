// Times of day and lengths of time, as the manager types and reads them.
import unicode

pub const minutes_per_day = 1440
pub const noon = 720

// Minutes since midnight. The largest is 24:00, the midnight that ends the day.
pub type TimeOfDay = Int where 0 <= it <= minutes_per_day

// Reads a time such as 9, 930, 09:30, 17:00:00, 24:00, 5pm or 5:30p. A spreadsheet may put a
// no-break space before AM or PM, so the spaces in a time are any of Unicode's.
pub fn parse_time(text: Str) -> TimeOfDay? {
  lower = unicode.trim(text).lower_ascii()
  (digits, half) = cut_am_or_pm(lower) else return parse_digits(lower)
  TimeOfDay.of(half + (try parse_twelve_hour(digits)))
}

pub fn has_am_or_pm(text: Str) -> Bool {
  cut_am_or_pm(unicode.trim(text).lower_ascii()) is not none
}

// Returns what's before am or pm, and when that half of the day begins.
fn cut_am_or_pm(lower: Str) -> (Str, TimeOfDay)? {
  if (lower.strip_suffix("am") else lower.strip_suffix("a")) is some(digits) { return (digits, 0) }
  (try (lower.strip_suffix("pm") else lower.strip_suffix("p")), noon)
}

// Whether am or pm could follow this time, as they can from 1:00 to 12:59.
pub fn is_on_dial(time: TimeOfDay) -> Bool { 60 <= time < 13 * 60 }

// Returns the minutes since twelve o'clock.
fn parse_twelve_hour(text: Str) -> TimeOfDay? {
  time = try parse_digits(unicode.trim(text))
  if is_on_dial(time) { time % noon } else { none }
}

fn parse_digits(text: Str) -> TimeOfDay? {
  if not text.is_ascii() { return none }
  (hours, minutes) = match text.cut(':') {
    (before, some(after)) => (before, after.trim_suffix(":00"))
    _ if text.size > 2 => (text[..text.size - 2], text[text.size - 2..])
    else => (text, "00")
  }

  if hours.size > 2 or minutes.size != 2 { return none }
  TimeOfDay.of(try total_minutes(hours, minutes))
}

const seconds_chars = ascii_set("0123456789.")

// Whether this has seconds other than :00, which `parse_time` refuses.
pub fn has_odd_seconds(text: Str) -> Bool {
  rest = text.split(':').get(2) else return false
  rest[..rest.skip(0, seconds_chars)] is not "" | "00"
}

pub const seconds_advice = "times are in whole minutes, so any seconds have to be :00."

fn total_minutes(hours_text: Str, minutes_text: Str) -> Size? {
  hours = try u32.of(try hours_text.parse_digits(10))
  minutes = try minutes_text.parse_digits(10)
  if minutes < 60 { Int(hours) * 60 + Int(minutes) } else { none }
}

pub fn format_time(time: TimeOfDay) -> Text {
  "{(time / 60).zero_pad(2)}:{(time % 60).zero_pad(2)}"
}

// Reads a length such as 8, 8h, 37:30 or 7h 30m, and returns its minutes.
pub fn parse_length(text: Str) -> Size? {
  lower = text.trim().lower_ascii()
  if lower.cut(':') is (hours, some(minutes)) {
    return if minutes.size == 2 { total_minutes(hours, minutes) } else { none }
  }

  (hours, rest) = lower.cut('h')
  minutes = (rest else "").trim()
  total_minutes(hours.trim(), if minutes.is_empty() { "0" } else { minutes.trim_suffix("m") })
}

// Lengths are written with units, so that they can't be mistaken for times of day.
pub fn format_length(minutes: Int) -> Text {
  if minutes % 60 == 0 { "{minutes / 60}h" } else { "{minutes / 60}h {minutes % 60}m" }
}

// Splits a range such as 12:00-12:30 into its two ends.
pub fn cut_range(text: Str) -> (Str, Str)? {
  for dash in ["-", "–"] {
    if text.cut_text(dash) is (from, some(to)) { return (from, to) }
  }

  none
}

// Returns the items of a list that's separated by commas or semicolons.
pub fn list_items(text: Str) -> List<Text> {
  text.replace(";", ",")
    .split(',')
    .map(item => copy unicode.trim(item))
    .filter(item => not item.is_empty())
}
