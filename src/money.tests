test "a percentage has at most two decimals, and an optional sign after it" {
  expect parse_percent(each("162.5", "162.50", " 162.5% ", "162.5 %")) == 162.5
  expect parse_percent(each("", "%", "150%%", "%150", "+150", "1.5e2", "150,5", "1.5.0")) is none
  expect parse_percent(each("99", "1.5", "1001", "133.333", "150.000")) is none
}

test "just the percentages from 100 to 1000 are read, and each is read back as it's shown" {
  for hundredths in 0..110_000 {
    percent = parse_percent("{hundredths / 100}.{(hundredths % 100).zero_pad(2)}")
    expect percent?.units == if 10_000 <= hundredths <= 100_000 { hundredths } else { none }
    if percent is some(known) { expect parse_percent(format_percent(known)) == known }
  }
}

test "a wage is from 0.01 to 9999.99, with at most two decimals and no currency sign" {
  expect ["0.01", "18", " 12.5 ", "9999.99"].map(text => parse_hourly(text))
    == [0.01, 18, 12.5, 9999.99]
  expect parse_hourly(each("0", "12.345", "10000", "$12")) is none
  expect parse_hourly(each("", ".", "-1", "12,50", "12.500", "12%", "1e1", "9".repeat(30))) is none
}
