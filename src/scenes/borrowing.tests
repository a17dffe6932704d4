// Which thresholds, night hours and rates a week opens with.
import server/scenarios { HostProcess }
import /test/keyboard { ctrl, escape, pasted, up }
import ../main { on_machine }
import ./folder { this_week, old_sheet }
import ./manager {
  monday, press, open, new_shop, shop_with_a_row, quit, close_dialog, set_holidays, listed_holidays,
  export,
}

test "a new week takes the last week's settings, and changing them leaves that week alone"
    with scenarios {
  on_machine(() => {
    first = shop_with_a_row()
    press(first, "{ctrl('o')}{ctrl('u')}7\r", "420 120 0")
    quit(first)

    second = open("--week 2027-01-17")
    press(second, monday, "Week of Mon 2027-01-11")
    press(second, "", "420 120 0")
    press(second, "{ctrl('o')}{ctrl('u')}6\r", "360 180 0")
    quit(second)
    press(open(), "", "420 120 0")
  })
}

test "a week without a sheet takes the settings of the last sheet before it, or else the next"
    with scenarios {
  on_machine(() => {
    for (date, hours, minutes) in [
      ("2027-01-11", 5, "300"),
      ("2027-01-25", 6, "360"),
      ("2027-02-08", 7, "420"),
    ] {
      program = open("--week {date}")
      if hours == 5 { close_dialog(program, escape) }
      press(program, "{monday}{ctrl('o')}{ctrl('u')}{hours}\r", "18:00 {minutes}")
      quit(program)
    }

    for (date, hours) in [
      ("2027-01-04", 5),
      ("2027-01-18", 5),
      ("2027-02-01", 6),
      ("2027-03-01", 7),
    ] {
      program = open("--week {date}")
      press(program, ctrl('o'), "Daily threshold {hours}h")
      close_dialog(program, escape)
      quit(program)
    }
  })
}

test "a new threshold reaches a later week on which she only canceled a key, or entered a holiday"
    with scenarios {
  is_holiday = each(false, true)
  on_machine(() => {
    program = shop_with_a_row()
    press(program, ctrl('f'), "Week of Mon 2027-01-11")
    if is_holiday {
      set_holidays(program, "2027-01-15")
    } else {
      press(program, "x", "1 x_")
      scenarios.wait(1s)
      press(program, escape, "Row 1")
    }

    press(program, "{ctrl('b')}{ctrl('o')}{ctrl('u')}7\r", "420 120 0")
    press(program, ctrl('f') + monday, "Week of Mon 2027-01-11")
    press(program, "", "1 Ann Mon 09:00 18:00 420 120 0")
  })
}

const long_monday = "Ann|Mon|8|18"

// Leaves the week of 2027-01-04, and opens it again.
fn come_back(program: HostProcess, by_quitting: Bool) -> HostProcess {
  if by_quitting {
    quit(program)
    return open()
  }

  press(program, ctrl('f'), "Week of Mon 2027-01-11")
  press(program, ctrl('b'), "Week of Mon 2027-01-04")
  program
}

test "a week that was left with a row keeps its settings once it's emptied" with scenarios {
  (is_exported, by_quitting) = (each(false, true), each(false, true))
  on_machine(() => {
    first = new_shop()
    press(first, pasted([long_monday]), "480 120 0")
    if is_exported { expect export(first)[1] == "2027-01-04,Ann,480,120,0,600" }
    press(first, "{ctrl('f')}{ctrl('o')}{ctrl('u')}10h\r{ctrl('b')}{ctrl('d')}", "Row 1")
    press(come_back(first, by_quitting), pasted([long_monday]), "1 Ann Mon 08:00 18:00 480 120 0")
  })
}

test "a week that an earlier version saved with a row keeps its borrowed settings once it's emptied"
    with scenarios {
  by_quitting = each(false, true)
  rules = `"daily_threshold": 480, "weekly_threshold": 2400, "night": {"from": 1320, "to": 360}`
  ann = `{"name": "Ann", "day": "Mon", "start": "08:00", "finish": "18:00", "breaks": ""}`
  sheet = "\{\"rules\": \{{rules}}, \"entries\": [{ann}], \"borrows_rules\": true}"
  on_machine(() => {
    scenarios.write_file(this_week, sheet)
    scenarios.write_file("shop/holidays.json", `{"holidays": []}`)
    first = open()
    press(first, "{ctrl('f')}{ctrl('o')}{ctrl('u')}10h\r{ctrl('b')}{ctrl('d')}", "Row 1")
    press(come_back(first, by_quitting), pasted([long_monday]), "1 Ann Mon 08:00 18:00 480 120 0")
  })
}

test "a setting that's changed back ends the borrowing, and a row that's deleted at once doesn't"
    with scenarios {
  (there, back, minutes) = each(
    ("{ctrl('o')}{ctrl('u')}10h\r", "{ctrl('o')}{ctrl('u')}8h\r", "480 120 0"),
    (pasted([long_monday]), "{up}{ctrl('d')}", "360 240 0"),
  )

  // The longer pause has a save in it.
  pause = each(0s, 1s)
  on_machine(() => {
    program = new_shop("2027-01-11")
    program.type_text(there)
    scenarios.wait(pause)
    press(program, "{back}{ctrl('b')}", "Week of Mon 2027-01-04")
    press(program, "{ctrl('o')}{ctrl('u')}6h\r{ctrl('f')}", "Week of Mon 2027-01-11")
    press(program, pasted([long_monday]), "1 Ann Mon 08:00 18:00 {minutes}")
  })
}

test "thresholds stay with their week when a holiday is added along with them" with scenarios {
  on_machine(() => {
    tuesday = "Bob\rtue\r9\r17\r\r"
    program = new_shop("2027-01-11")
    press(program, tuesday + ctrl('f') + tuesday, "Week of Mon 2027-01-18")
    press(program, "{ctrl('o')}{ctrl('u')}7h\t\t\t2027-01-18\r", "1 Bob Tue 09:00 17:00 420 60 0")
    press(program, ctrl('b'), "1 Bob Tue 09:00 17:00 480 0 0")
    expect listed_holidays(program) == "2027-01-18"
  })
}

test "a week that was saved with noon in its night keeps it, and takes other settings"
    with scenarios {
  ann = `{"name": "Ann", "day": "Mon", "start": "09:00", "finish": "17:00"}`
  on_machine(() => {
    scenarios.write_file(this_week, old_sheet([], ann).replace(`"from": 1320`, `"from": 600`))
    program = open()
    press(program, "", "1 Ann Mon 09:00 17:00 60 0 420")
    set_holidays(program, "2027-01-04")
    press(program, "", "1 Ann Mon 09:00 17:00 0 0 480")
    quit(program)
    press(open(), ctrl('o'), "Night hours 10:00-06:00")
  })
}
