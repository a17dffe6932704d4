import ./samples { date }

test "settings are read as she'd write them, and shown in the usual way" {
  typed = Form {
    daily: "7:30",
    weekly: "38",
    night: "11pm - 5am",
    holidays: "2027-12-25; 2027-01-01, 2027-12-25",
  }

  expect typed.rules(Rules.usual()) == Rules {
    daily_threshold: 450,
    weekly_threshold: 2280,
    night: Night { from: 1380, to: 300 },
    holidays: [date("2027-01-01"), date("2027-12-25")],
  }

  expect Form.of(typed.rules(Rules.usual())) == Form {
    daily: "7h 30m",
    weekly: "38h",
    night: "23:00-05:00",
    holidays: "2027-01-01, 2027-12-25",
  }
}

test "a blank field turns its rule off" {
  off = Rules { daily_threshold: none, weekly_threshold: none, night: none, holidays: [] }
  expect Form { daily: "", weekly: " ", night: "", holidays: "" }.rules(Rules.usual()) == off
  expect Form.of(off).rules(Rules.usual()) == off
}

test "a field that can't be read is named" {
  (field, text) = each(
    (Field.daily, "480"),
    (:daily, "7.5"),
    (:weekly, "168h 1m"),
    (:night, "22"),
    (:night, "22-22"),
    (:night, "0-24"),
    (:holidays, "2027-02-29"),
    (:holidays, "2027-01-01, Easter"),
  )
  var typed = Form.of(Rules.usual())
  typed.text(field) = text
  expect typed.rules(Rules.usual()) fails Invalid { field, mistake: :unreadable }
}

fn with_night(night: Text) -> Rules? {
  Form { ..Form.of(Rules.usual()), night }.rules(Rules.usual()) catch _ { none }
}

test "any of Unicode's spaces is read as an ordinary one, anywhere in the night hours" {
  text = each("10:00:00 PM – 5 AM", "2130-6a", "")
  for at in 0..=text.char_count() {
    for space in samples.spaces.chars {
      expect with_night(samples.with_space(text, at, space))
        == with_night(samples.with_space(text, at, ' '))
    }
  }
}

fn with_rates(overtime_rate: Text, night_rate: Text, holiday_rate: Text) -> Form {
  Form { ..Form.of(Rules.usual()), overtime_rate, night_rate, holiday_rate }
}

test "the rates are read with or without a percent sign, and shown with one" {
  typed = with_rates("150", "162.5%", "1000.00").rules(Rules.usual())
  expect typed.rates == Rates { overtime: 150, night: 162.5, holiday: 1000 }
  expect Form.of(typed) == with_rates("150%", "162.5%", "1000%")
  expect with_rates("", " ", "").rules(typed) == Rules.usual()
}

test "a rate that's out of range, has three decimals or is the only blank one is refused" {
  field = each(Field.overtime_rate, :night_rate, :holiday_rate)
  text = each("99", "1.5", "1001", "133.333", "")
  var typed = with_rates("150", "125", "200")
  typed.text(field) = text
  mistake: Mistake = if text.is_empty() { :lacks_a_rate } else { :unreadable }
  expect typed.rules(Rules.usual()) fails Invalid { field, mistake }
}

test "one rate isn't enough" {
  var typed = Form.of(Rules.usual())
  typed.text(each(Field.overtime_rate, :night_rate, :holiday_rate)) = "150"
  expect typed.rules(Rules.usual()) fails Invalid { mistake: :lacks_a_rate, .. }
}
