test "a time can be typed in several ways" {
  expect parse_time(each("9", "09", "900", "0900", "9:00", " 09:00 ", "9am", "9 AM", "9a")) == 540
  expect parse_time(each("1730", "17:30", "5:30pm", "530p", "5:30 PM")) == 1050
}

test "midnight and noon" {
  expect parse_time(each("0", "00:00", "12am")) == 0
  expect parse_time("12:30am") == 30
  expect parse_time(each("12", "12pm")) == 720
  expect parse_time(each("24", "24:00")) == 1440
}

test "what isn't a time is refused" {
  text = each("", ":", "9:", ":30", "9:5", "9:60", "25", "24:01", "12345", "-9", "+9", "9.5", "éé")
  expect parse_time(text) is none
}

test "seconds only come once, after the hours and the minutes" {
  expect parse_time(each("9::00", "930:00", ":00:00", "9:00:", "9:00:00:00", "25:00:00")) is none
}

test "am and pm need an hour from 1 to 12" {
  expect parse_time(each("pm", "0am", "0:30pm", "13pm", "17:00am")) is none
}

test "every time reads back as it's shown" {
  for time in 0..=minutes_per_day { expect parse_time(format_time(time)) == time }
}

test "every minute of the day can be typed on either clock" {
  for hour in 0..24 {
    (dial, half) = ((hour + 11) % 12 + 1, if hour < 12 { "a" } else { "p" })
    expect ["{hour}", "{dial}{half}m"].all(text => parse_time(text) == hour * 60)
    for minute in 0..60 {
      digits = minute.zero_pad(2)
      for text in [
        "{hour}{digits}",
        "{hour}:{digits}",
        "{dial}{digits}{half}",
        "{dial}:{digits} {half}m",
        "{hour}:{digits}:00",
        "{dial}:{digits}:00 {half}m",
      ] {
        expect parse_time(text) == hour * 60 + minute
      }
    }
  }
}

test "a length can be typed in several ways" {
  expect parse_length(each("8", "8h", "8:00", " 8 H ")) == 480
  expect parse_length(each("37:30", "37h30", "37h 30m")) == 2250
  expect parse_length(
    each("", "h", "37.5", "7:5", "7:60", "30m", "-8", "8:00:00", "99999999999999")
  ) is none
}

test "a length reads back as it's shown" (minutes: u16) {
  expect parse_length(format_length(minutes)) == Int(minutes)
}

test "ranges and lists" {
  expect cut_range(each("12-13", "12–13")) == ("12", "13")
  expect cut_range("30") is none
  expect list_items(" a, b c;d,, ") == ["a", "b c", "d"]
}

test "no text makes a parser panic" (text: Text) {
  _ = parse_time(text)
  _ = parse_length(text)
  _ = has_odd_seconds(text)
}
