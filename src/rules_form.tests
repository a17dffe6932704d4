import ./samples { date }

test "settings are read as she'd write them, and shown in the usual way" {
  typed = Form {
    daily: "7:30",
    weekly: "38",
    night: "11pm - 5am",
    holidays: "2027-12-25; 2027-01-01, 2027-12-25",
  }

  expect typed.rules(Rules.usual()) == Rules {
    daily_threshold: 450,
    weekly_threshold: 2280,
    night: Night { from: 1380, to: 300 },
    holidays: [date("2027-01-01"), date("2027-12-25")],
  }

  expect Form.of(typed.rules(Rules.usual())) == Form {
    daily: "7h 30m",
    weekly: "38h",
    night: "23:00-05:00",
    holidays: "2027-01-01, 2027-12-25",
  }
}

test "a blank field turns its rule off" {
  off = Rules { daily_threshold: none, weekly_threshold: none, night: none, holidays: [] }
  expect Form { daily: "", weekly: " ", night: "", holidays: "" }.rules(Rules.usual()) == off
  expect Form.of(off).rules(Rules.usual()) == off
}

test "a field that can't be read is named" {
  (field, text) = each(
    (Field.daily, "480"),
    (:daily, "7.5"),
    (:weekly, "168h 1m"),
    (:night, "22"),
    (:night, "22-22"),
    (:night, "0-24"),
    (:holidays, "2027-02-29"),
    (:holidays, "2027-01-01, Easter"),
  )
  var typed = Form.of(Rules.usual())
  typed.text(field) = text
  expect typed.rules(Rules.usual()) fails Invalid { field, mistake: :unreadable }
}
