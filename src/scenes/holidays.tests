// The shop's holidays, and their file.
import server/scenarios { HostProcess, read_file }
import /test/keyboard { ctrl, escape }
import ../main { on_machine }
import ./folder { this_week, in_older_folder }
import ./manager {
  screen, press, open, new_shop, quit, refusal, close_dialog, set_holidays, remove_holidays,
  listed_holidays,
}

const sunday_night = "Ann\rsun\r20\r8\r\r"
const monday_at_nine = "mon\r9\r17\r\r"

test "a night is premium once it crosses into a holiday that was entered on the next week"
    with scenarios {
  on_machine(() => {
    first = new_shop("2027-01-11")
    press(first, sunday_night + ctrl('f'), "Week of Mon 2027-01-18")
    set_holidays(first, "2027-01-18")
    press(first, ctrl('b'), "Week of Mon 2027-01-11")
    expect_holiday_night(first)
    quit(first)
    scenarios.remove_file("shop/2027-01-11-payroll.csv")
    expect_holiday_night(open("--week 2027-01-11"))
  })
}

fn expect_holiday_night(program: HostProcess) {
  press(program, "", "1 Ann Sun 20:00 08:00+1 120 0 600")
  press(program, "", "Sun 22:00–00:00 120 min premium night hours")
  press(program, "", "Mon 00:00–04:00 240 min premium holiday night")
  press(program, "{ctrl('e')}\r", "Exported to")
  expect read_file("shop/2027-01-11-payroll.csv") is some(totals)
    and totals.contains("Ann,120,0,600,720")
  close_dialog(program, escape)
}

test "holidays that are entered or removed on one week hold for the others" with scenarios {
  on_machine(() => {
    first = new_shop("2027-01-18")
    press(first, "Bob\r{monday_at_nine}{ctrl('b')}", "Week of Mon 2027-01-11")
    set_holidays(first, "2027-01-18, 2027-02-15")
    press(first, ctrl('f'), "1 Bob Mon 09:00 17:00 0 0 480")
    press(first, ctrl('f').repeat(4), "Week of Mon 2027-02-15")
    press(first, "Cy\r{monday_at_nine}", "1 Cy Mon 09:00 17:00 0 0 480")
    remove_holidays(first, kept: "2027-02-15")
    quit(first)

    second = open("--week 2027-01-11")
    for expected in [
      "Week of Mon 2027-01-11",
      "1 Bob Mon 09:00 17:00 480 0 0",
      "Week of Mon 2027-01-25",
      "Week of Mon 2027-02-01",
      "Week of Mon 2027-02-08",
      "1 Cy Mon 09:00 17:00 0 0 480",
    ] {
      press(second, "", expected)
      expect listed_holidays(second) == "2027-02-15"
      second.type_text(ctrl('f'))
    }
  })
}

test "clearing the holidays asks first, and only Y removes them" with scenarios {
  dates = "2027-01-01, 2027-01-06, 2027-12-25"
  slip = "{ctrl('o')}{ctrl('u')}7h\t\t\t{ctrl('u')}\r"
  on_machine(() => {
    first = new_shop()
    set_holidays(first, dates)
    press(first, "Ann\rwed\r9\r17\r\r", "1 Ann Wed 09:00 17:00 0 0 480")
    press(first, slip, "Remove 3 holidays? This changes every week.")
    asked = screen(first)
    expect asked.contains(dates)
    first.type_text("\r")
    scenarios.wait(1s)
    expect screen(first) == asked
    press(first, escape, "enter apply")
    expect screen(first).contains("Daily threshold 7h") and screen(first).contains("Holidays none")
    close_dialog(first, escape)
    quit(first)

    second = open()
    press(second, "", "1 Ann Wed 09:00 17:00 0 0 480")
    expect listed_holidays(second) == dates
    press(second, ctrl('o'), "Daily threshold 8h")
    close_dialog(second, escape)
    press(second, "{slip}Y", "1 Ann Wed 09:00 17:00 420 60 0")
    quit(second)
    expect listed_holidays(open()) == "none"
  })
}

test "nothing is saved if the program ends while it's asking about holidays" with scenarios {
  on_machine(() => {
    program = new_shop()
    set_holidays(program, "2027-12-25")
    scenarios.wait(1s)
    before = (read_file(this_week), read_file("shop/holidays.json"))
    press(program, "{ctrl('o')}{ctrl('u')}7h\t\t\t{ctrl('u')}\r", "Remove 1 holiday?")
    scenarios.wait(1s)
    program.type_text(ctrl('c'))
    expect program.wait_for_exit(5s) == 130
    expect (read_file(this_week), read_file("shop/holidays.json")) == before
  })
}

test "a holiday that changes an exported week is pointed out, and leaves its file alone"
    with scenarios {
  (holiday, status) = each(("2027-01-18", "changed since the export"), ("2027-01-19", "exported"))
  on_machine(() => {
    program = new_shop("2027-01-11")
    press(program, "{sunday_night}{ctrl('e')}\r", "Exported to")
    close_dialog(program, escape)
    press(program, ctrl('f'), "Week of Mon 2027-01-18")
    set_holidays(program, holiday)
    press(program, ctrl('b'), "Week of Mon 2027-01-11, in minutes {status}")
    quit(program)
    expect read_file("shop/2027-01-11-payroll.csv") is some(totals)
      and totals.contains("Ann,120,120,480,720")
  })
}

test "a new folder that only has a holiday keeps it, and the day on which weeks start"
    with scenarios {
  on_machine(() => {
    first = open("--week 2027-01-06 --starts-on Sunday")
    close_dialog(first, "\t\t\t2027-01-18\r")
    quit(first)

    second = open()
    press(second, "", "Week of Sun 2027-01-03")
    expect listed_holidays(second) == "2027-01-18"
  })
}

test "an older folder has the holidays of all its sheets, until they're removed" with scenarios {
  in_older_folder(() => {
    first = open("--week 2027-01-11")
    press(first, "", "1 Ann Sun 20:00 08:00+1 120 0 600")
    expect listed_holidays(first) == "2027-01-18, 2027-02-15"
    press(first, ctrl('f'), "Week of Mon 2027-01-18")
    expect listed_holidays(first) == "2027-01-18, 2027-02-15"
    remove_holidays(first, kept: "")
    quit(first)

    second = open("--week 2027-01-18")
    expect listed_holidays(second) == "none"
    press(second, ctrl('b'), "1 Ann Sun 20:00 08:00+1 120 120 480")
    expect listed_holidays(second) == "none"
  })
}

test "no week is opened while the holidays, or an older sheet that may list one, can't be read"
    with scenarios {
  (name, problem) =
    each(("holidays.json", "isn't a list of holidays"), ("2026-06-01.json", "isn't a time sheet"))
  in_older_folder(() => {
    scenarios.write_file("shop/{name}", "shopping list")
    message = refusal("shop --week 2027-01-11")
    expect message.contains("can't read the holidays") and message.contains(name)
    expect message.contains(problem) and not message.contains("Week of")
    expect read_file("shop/{name}") == "shopping list"
  })
}

test "if the holidays' file is lost, she's told, and the older sheets' lists don't come back"
    with scenarios {
  in_older_folder(() => {
    first = open("--week 2027-01-11")
    remove_holidays(first, kept: "2027-12-25")
    quit(first)
    scenarios.remove_file("shop/holidays.json")
    message = refusal("shop --week 2027-01-18")
    expect message.contains(`"holidays.json" is missing`) and message.contains(`{"holidays": []}`)

    scenarios.write_file("shop/holidays.json", `{"holidays": []}`)
    expect listed_holidays(open("--week 2027-01-18")) == "none"
  })
}

test "holidays that can't be saved are reported, and are saved once there's room" with scenarios {
  in_older_folder(() => {
    first = open("--week 2027-01-11")
    scenarios.set_disk_fault(:full)
    remove_holidays(first, kept: "2027-12-25")
    press(first, ctrl('f') + ctrl('q'), `Not saved: "shop/holidays.json"`)
    press(first, "{ctrl('e')}\r", "Not exported")
    close_dialog(first, escape)
    press(first, "", "Week of Mon 2027-01-11")
    scenarios.set_disk_fault(:ok)
    quit(first)
    expect listed_holidays(open()) == "2027-12-25"
  })
}

test "holidays that can't be saved at the end are printed" with scenarios {
  in_older_folder(() => {
    program = open()
    scenarios.set_disk_fault(:full)
    remove_holidays(program, kept: "2027-12-25")
    program.type_text(ctrl('c'))
    expect program.wait_for_exit(5s) == 1
    expect program.terminal_output().contains(`"2027-12-25"`)
  })
}

test "a power cut around an older folder's first save leaves the old holidays or the new"
    with scenarios {
  delay = each(0..26)
  in_older_folder(() => {
    program = open("--week 2027-01-11")

    // Each sync takes a while, so the cuts fall before, between and after the three files' saves.
    scenarios.set_disk_fault(:slow(100ms), optional: true)
    program.type_text("{ctrl('o')}\t\t\t, 2027-12-25\r")
    scenarios.wait(50ms * (delay + 1))
    scenarios.power_loss()
    scenarios.set_disk_fault(:ok)
    reopened = open("--week 2027-01-11")
    press(reopened, "", "1 Ann Sun 20:00 08:00+1 120 0 600")
    listed = listed_holidays(reopened)
    expect listed is "2027-01-18, 2027-02-15" | "2027-01-18, 2027-02-15, 2027-12-25"
  })
}
