import ./samples { autumn, date, january, new_york, spring, zone_named }

test "a day is a name, the start of one, or a date in the week" {
  expect january().parse_day(each("tu", "Tue", "tues", " TUESDAY ", "2027-01-05")) == 1
  expect january().parse_day(each("", "t", "s", "tuesdays", "2027-01-03", "2027-01-11")) is none
}

test "a week can start on any day" {
  from_sunday = Week.new(date("2027-01-03"), new_york())
  expect from_sunday.parse_day("Sun") == 0 and from_sunday.parse_day("Sat") == 6
  expect from_sunday.date(6) == date("2027-01-09")
}

test "a reading is shown with its day" {
  expect format_reading(january().midnight(1) + 1050) == "Tue 17:30"
  expect format_reading(-1) == "Wed 23:59"
}

test "the clock skips some times, and shows others twice" {
  expect spring().instants(spring().midnight(6) + 150) == []
  [first, second] = autumn().instants(autumn().midnight(6) + 90) else panic("it's shown twice")
  expect second - first == 60
}

// Havana's clocks change at midnight, Lord Howe's by half an hour, and Apia's skipped a whole day.
test "the clock agrees with the zone in every minute that a shift can reach" {
  (name, first_day) = each(
    ("America/New_York", "2027-03-08"),
    ("America/New_York", "2027-10-31"),
    ("America/Havana", "2027-03-14"),
    ("America/Havana", "2024-03-10"),
    ("Australia/Lord_Howe", "2027-03-29"),
    ("Pacific/Apia", "2011-12-26"),
    ("Asia/Kathmandu", "9998-12-31"),
  )
  local = zone_named(name)
  days = Week.new(date(first_day), local)
  start = local.start_of_day(days.first_day).seconds() / 60
  for at in start..start + 9 * minutes_per_day {
    shown = local.to_local(Moment.from_seconds(at * 60))
    reading = days.reading(at)
    expect date_of(reading) == shown.date
    expect time_of(reading) == shown.time.hour * 60 + shown.time.minute
    expect days.instants(reading).has(at)
  }
}
