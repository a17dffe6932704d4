// What reaches the payroll file, and what the screen says about it.
import server/scenarios { read_file }
import /test/keyboard { ctrl, down, escape, home, pasted, up }
import ../main { on_machine }
import ./folder { this_week, payroll_file, old_sheet }
import ./manager {
  screen, press, open, new_shop, shop_with_a_row, quit, close_dialog, add_wages, set_rates, export,
}

test "README.md's steps lead from an empty folder to its export" with scenarios {
  on_machine(() => {
    program = new_shop("2027-01-04")
    press(program, "Ann\rmon\r8\r6pm\r12-1230\r", "1 Ann Mon 08:00 18:00 12:00-12:30 480 90 0")
    press(program, up, "Daily overtime began Mon 16:30, after 8h of work for Monday.")
    for part in [
      "Mon 08:00–12:00 240 min ordinary within the thresholds",
      "Mon 12:00–12:30 30 min break unpaid",
      "Mon 12:30–16:30 240 min ordinary within the thresholds",
      "Mon 16:30–18:00 90 min overtime past the daily threshold",
    ] {
      expect screen(program).contains(part)
    }

    expect export(program) == [
      "week_start,name,ordinary_minutes,overtime_minutes,premium_minutes,total_minutes",
      "2027-01-04,Ann,480,90,0,570",
    ]
    quit(program)
  })
}

test "the totals are exported only once the rows are fixed" with scenarios {
  on_machine(() => {
    program = shop_with_a_row()
    press(program, "Bob\rtue\r20\r{ctrl('e')}", "Fix 1 row before exporting.")
    press(program, "\r", "Finish: it has to be filled in.")
    expect read_file(payroll_file) is none

    press(program, "2{ctrl('e')}", "Bob 120 0 240 360")
    press(program, "\r", "Exported to 2027-01-04-payroll.csv")
    expect read_file(payroll_file)
      == "week_start,name,ordinary_minutes,overtime_minutes,premium_minutes,total_minutes\r\n"
        + "2027-01-04,Ann,480,60,0,540\r\n"
        + "2027-01-04,Bob,120,0,240,360\r\n"
    expect read_file(this_week) is some(saved) and saved.contains(`"finish": "02:00"`)
  })
}

test "a break with pm at just one end is exported as the half hour that it was" with scenarios {
  keys = each("Ann\rMon\r5am\r6pm\r5-5:30pm\r", pasted(["Ann|Mon|5am|6pm|5-5:30pm"]))
  on_machine(() => {
    program = new_shop()
    press(program, keys, "1 Ann Mon 05:00 18:00 17:00-17:30 420 270 60")
    press(program, "{ctrl('e')}\r", "Exported to")
    expect read_file(payroll_file) is some(totals)
      and totals.contains("2027-01-04,Ann,420,270,60,750")
  })
}

test "a row with more break than work gets a warning, and can still be exported" with scenarios {
  lines = [
    "Ann|Mon|11am|1am|12:30-1",
    "Bob|Mon|8|20|11-17",
    "Cy|Mon|8|20|10-13, 14-17:01",
    "Di|Mon|9|5",
  ]
  on_machine(() => {
    program = new_shop()
    press(program, "{pasted(lines)}{home}", "Ann's week: 90 ordinary, 0 overtime, 0 premium")
    expect screen(program).contains("More break (12h 30m) than work (1h 30m).")
    press(program, down, "Bob's week: 360 ordinary, 0 overtime, 0 premium")
    expect not screen(program).contains("More break")
    press(program, down, "Cy's week: 359 ordinary, 0 overtime, 0 premium")
    expect screen(program).contains("More break (6h 1m) than work (5h 59m).")

    press(program, ctrl('e'), "More break than work: rows 1, 3.")
    expect screen(program).contains("Over 16h: row 4.")
    close_dialog(program, escape)
    expect export(program)[1..] == [
      "2027-01-04,Ann,90,0,0,90",
      "2027-01-04,Bob,360,0,0,360",
      "2027-01-04,Cy,359,0,0,359",
      "2027-01-04,Di,480,300,420,1200",
    ]

    press(program, "{home}\t\t\t\t12:30-1pm", "Ann's week: 480 ordinary, 150 overtime, 180 premium")
    expect not screen(program).contains("More break")
    press(program, ctrl('e'), "More break than work: row 3.")
  })
}

test "a break that was saved on the 24-hour clock stays as it is" with scenarios {
  ann = `{"name": "Ann", "day": "Mon", "start": "05:00", "finish": "18:00", `
    + `"breaks": "05:00-17:30"}`
  on_machine(() => {
    scenarios.write_file(this_week, old_sheet([], ann))
    press(open(), "", "1 Ann Mon 05:00 18:00 05:00-17:30 30 0 0")
  })
}

test "she's told when the sheet no longer matches the export, even in a later run" with scenarios {
  on_machine(() => {
    first = shop_with_a_row()
    press(first, "{ctrl('e')}\r", "Exported to")
    press(first, escape, "minutes exported")
    press(first, "\r\r9\r10", "changed since the export")
    quit(first)

    second = open()
    press(second, "", "changed since the export")
    press(second, ctrl('e'), "has other totals")
    press(second, "\r", "Exported to")
    expect read_file(payroll_file) is some(totals) and totals.contains("Ann,540,60,0,600")
  })
}

test "an export that fails says so" with scenarios {
  on_machine(() => {
    program = shop_with_a_row()
    scenarios.wait(1s)
    scenarios.set_disk_fault(:full)
    press(program, "{ctrl('e')}\r", "Not exported")
    expect read_file(payroll_file) is none
    scenarios.set_disk_fault(:ok)
    press(program, "\r", "Exported to")
  })
}

test "a week that was exported with nine columns stays exported, until those change"
    with scenarios {
  has_raise = each(false, true)
  titles = "week_start,name,ordinary_minutes,overtime_minutes,premium_minutes,total_minutes,"
    + "night_minutes,holiday_minutes,gross_pay"
  earlier = "{titles}\r\n2027-01-04,Ann,480,240,0,720,0,0,280.00\r\n"
  on_machine(() => {
    first = new_shop()
    set_rates(first)
    add_wages(first, ["Ann|2027-01-01|20.00"])
    press(first, "Ann\rmon\r14\r2\r\r", "1 Ann Mon 14:00 02:00+1 480 240 0")
    quit(first)
    scenarios.write_file(payroll_file, earlier)

    second = open()
    press(second, "", "in minutes exported")
    press(second, ctrl('e'), "Exported to 2027-01-04")
    close_dialog(second, escape)
    if has_raise {
      press(second, "{ctrl('p')}{ctrl('r')}{ctrl('u')}21.00\ry", "Ann 2027-01-01 21.00")
      press(second, escape, "changed since the export")
    }

    scenarios.wait(1s)
    expect read_file(payroll_file) == earlier

    amounts = if has_raise { "294.00,168.00,126.00" } else { "280.00,160.00,120.00" }
    expect export(second) == [
      "{titles},ordinary_pay,overtime_pay,night_pay,holiday_pay",
      "2027-01-04,Ann,480,240,0,720,0,0,{amounts},0.00,0.00",
    ]
    press(second, "", "in minutes exported")
  })
}

test "a week whose export was moved out of the folder looks unexported" with scenarios {
  on_machine(() => {
    first = new_shop()
    press(first, pasted(["Ann|Mon|8|18"]), "480 120 0")
    expect export(first)[1] == "2027-01-04,Ann,480,120,0,600"
    quit(first)
    scenarios.remove_file(payroll_file)

    second = open()
    expect screen(second).lines()[0] == "Week of Mon 2027-01-04, in minutes"
    press(second, ctrl('e'), "Ready to export")
  })
}
