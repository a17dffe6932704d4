// These tests run the real main on a simulated machine, and type into its terminal.
import server/scenarios { HostProcess, read_file, run_command }
import /test/keyboard { ctrl, down, escape, home, left, pasted, up }
import ./scenes/folder { this_week, payroll_file, wages_file, old_sheet, in_older_folder }
import ./scenes/manager {
  screen, press, open, new_shop, shop_with_a_row, quit, refusal, close_dialog, set_holidays,
  add_wages, set_rates, export,
}

// Plays a scene on a machine that has this program, and nothing running.
pub fn on_machine(scene: fn()) { scenarios.run(main, autostart: false, scene) }

test "trying to undo in the settings doesn't send her to the shell" with scenarios {
  on_machine(() => {
    program = shop_with_a_row()
    press(program, ctrl('o') + ctrl('u'), "Daily threshold none")
    program.type_text(ctrl('z'))
    scenarios.wait(1s)
    expect not has_left_the_screen(program)
    press(program, "7\r", "420 120 0")
  })
}

test "on every screen, no control key but Ctrl-C and Ctrl-Q leaves the program" with scenarios {
  (opener, title) = each(
    ("", "ctrl+q quit"),
    (ctrl('o'), "Settings"),
    ("{ctrl('o')}\t\t\t{ctrl('u')}\r", "Remove 1 holiday?"),
    (ctrl('p'), "Wages"),
    ("{ctrl('p')}Bob\r2027-01-01\r18\r{ctrl('d')}", "Remove Bob's wage"),
    (ctrl('e'), "Totals"),
    ("{up}{ctrl('w')}", "escape close"),
    (ctrl('f'), "Sorry"),
  )
  on_machine(() => {
    for code in 0..32 {
      key = "{Char(u8(code))}"
      if key == ctrl('c') or key == ctrl('q') { continue }
      scenarios.write_file(this_week, old_sheet([], `{"name": "Ann"}`))
      scenarios.write_file("shop/2027-01-18.json", "shopping list")
      scenarios.write_file("shop/holidays.json", `{"holidays": ["2027-12-25"]}`)
      scenarios.write_file(wages_file, `{"wages": []}`)
      program = open()
      press(program, opener, title)
      program.type_text(key)
      scenarios.wait(1s)
      expect not has_left_the_screen(program)
      program.type_text(ctrl('c'))
      expect program.wait_for_exit(5s) == 130
    }
  })
}

// Whether the program has ever switched the terminal back to the shell's screen.
fn has_left_the_screen(program: HostProcess) -> Bool {
  program.terminal_output().contains("\x1b[?1049l")
}

test "it says so if there's no terminal" with scenarios {
  on_machine(() => {
    ended = run_command("shop")
    expect ended.exit_code == 1 and ended.stderr.contains("can't use the terminal")
  })
}

test "the totals are exported only once the rows are fixed" with scenarios {
  on_machine(() => {
    program = shop_with_a_row()
    press(program, "Bob\rtue\r20\r{ctrl('e')}", "Fix 1 row before exporting.")
    press(program, "\r", "Finish: it has to be filled in.")
    expect read_file(payroll_file) is none

    press(program, "2{ctrl('e')}", "Bob 120 0 240 360")
    press(program, "\r", "Exported to 2027-01-04-payroll.csv")
    expect read_file(payroll_file)
      == "week_start,name,ordinary_minutes,overtime_minutes,premium_minutes,total_minutes\r\n"
        + "2027-01-04,Ann,480,60,0,540\r\n"
        + "2027-01-04,Bob,120,0,240,360\r\n"
    expect read_file(this_week) is some(saved) and saved.contains(`"finish": "02:00"`)
  })
}

test "a break with pm at just one end is exported as the half hour that it was" with scenarios {
  keys = each("Ann\rMon\r5am\r6pm\r5-5:30pm\r", pasted(["Ann|Mon|5am|6pm|5-5:30pm"]))
  on_machine(() => {
    program = new_shop()
    press(program, keys, "1 Ann Mon 05:00 18:00 17:00-17:30 420 270 60")
    press(program, "{ctrl('e')}\r", "Exported to")
    expect read_file(payroll_file) is some(totals)
      and totals.contains("2027-01-04,Ann,420,270,60,750")
  })
}

test "a row with more break than work gets a warning, and can still be exported" with scenarios {
  lines = [
    "Ann|Mon|11am|1am|12:30-1",
    "Bob|Mon|8|20|11-17",
    "Cy|Mon|8|20|10-13, 14-17:01",
    "Di|Mon|9|5",
  ]
  on_machine(() => {
    program = new_shop()
    press(program, "{pasted(lines)}{home}", "Ann's week: 90 ordinary, 0 overtime, 0 premium")
    expect screen(program).contains("More break (12h 30m) than work (1h 30m).")
    press(program, down, "Bob's week: 360 ordinary, 0 overtime, 0 premium")
    expect not screen(program).contains("More break")
    press(program, down, "Cy's week: 359 ordinary, 0 overtime, 0 premium")
    expect screen(program).contains("More break (6h 1m) than work (5h 59m).")

    press(program, ctrl('e'), "More break than work: rows 1, 3.")
    expect screen(program).contains("Over 16h: row 4.")
    close_dialog(program, escape)
    expect export(program)[1..] == [
      "2027-01-04,Ann,90,0,0,90",
      "2027-01-04,Bob,360,0,0,360",
      "2027-01-04,Cy,359,0,0,359",
      "2027-01-04,Di,480,300,420,1200",
    ]

    press(program, "{home}\t\t\t\t12:30-1pm", "Ann's week: 480 ordinary, 150 overtime, 180 premium")
    expect not screen(program).contains("More break")
    press(program, ctrl('e'), "More break than work: row 3.")
  })
}

test "a break that was saved on the 24-hour clock stays as it is" with scenarios {
  ann = `{"name": "Ann", "day": "Mon", "start": "05:00", "finish": "18:00", `
    + `"breaks": "05:00-17:30"}`
  on_machine(() => {
    scenarios.write_file(this_week, old_sheet([], ann))
    press(open(), "", "1 Ann Mon 05:00 18:00 05:00-17:30 30 0 0")
  })
}

test "she's told when the sheet no longer matches the export, even in a later run" with scenarios {
  on_machine(() => {
    first = shop_with_a_row()
    press(first, "{ctrl('e')}\r", "Exported to")
    press(first, escape, "minutes exported")
    press(first, "\r\r9\r10", "changed since the export")
    quit(first)

    second = open()
    press(second, "", "changed since the export")
    press(second, ctrl('e'), "has other totals")
    press(second, "\r", "Exported to")
    expect read_file(payroll_file) is some(totals) and totals.contains("Ann,540,60,0,600")
  })
}

test "an export that fails says so" with scenarios {
  on_machine(() => {
    program = shop_with_a_row()
    scenarios.wait(1s)
    scenarios.set_disk_fault(:full)
    press(program, "{ctrl('e')}\r", "Not exported")
    expect read_file(payroll_file) is none
    scenarios.set_disk_fault(:ok)
    press(program, "\r", "Exported to")
  })
}

test "a night when the clocks change goes by the zone in TZ" with scenarios {
  (rule, minutes) = each(("EST5EDT,M3.2.0,M11.1.0", "0 0 420"), ("UTC", "0 0 480"))
  scenarios.run(main, autostart: false, settings: ["TZ={rule}"], () => {
    program = new_shop("2027-03-08")
    press(program, "Ann\rsat\r22\r6\r", "1 Ann Sat 22:00 06:00+1 {minutes}")
    press(program, ctrl('f'), "Week of Mon 2027-03-15")
    press(program, ctrl('b'), "1 Ann Sat 22:00 06:00+1 {minutes}")
  })
}

test "the neighboring weeks' shifts are read in the same zone" with scenarios {
  scenarios.run(main, autostart: false, settings: ["TZ=EST5"], () => {
    program = new_shop()
    press(program, "Ann\rsun\r22\r6{ctrl('f')}Ann\rmon\r6\r9", "1 Ann Mon 06:00 9_ 180 0 0")
    press(program, "{left}559", "in the week before, Sun 22:00 to Mon 06:00")
  })
}

const anns_wage = "Ann\r2027-01-01\r20\r"

test "a wage is saved while its dialog is open, and is there on every week" with scenarios {
  on_machine(() => {
    first = open("--week 2027-01-06 --starts-on Sunday")
    close_dialog(first, "\r")
    press(first, ctrl('p') + anns_wage, "Added")
    scenarios.wait(600ms)
    scenarios.power_loss()

    second = open("--week 2027-03-01")
    press(second, "", "Week of Sun 2027-02-28")
    press(second, ctrl('f') + ctrl('p'), "Ann 2027-01-01 20.00")
  })
}

test "no week is opened while the wages can't be read, and their file is left alone"
    with scenarios {
  ann = `{"name": "Ann", "from": "2027-01-01", "hourly": 20.00}`
  lists: List<Text> = [
    ann.replace("20.00", "0"),
    ann.replace("20.00", "12.345"),
    ann.replace("01-01", "02-30"),
    ann.replace("Ann", " "),
    "{ann}, {ann.replace("Ann", "ANN")}",
  ]
  contents = each(lists.map(list => "\{\"wages\": [{list}]}") + ["shopping list", "", `{}`])
  on_machine(() => {
    scenarios.write_file(wages_file, contents)
    message = refusal("shop --week 2027-01-04")
    expect message.contains("can't read the wages") and message.contains("isn't a list of wages")
    expect read_file(wages_file) == contents

    scenarios.write_file(wages_file, "\{\"wages\": [{ann}]}")
    program = open()
    close_dialog(program, escape)
    press(program, ctrl('p'), "Ann 2027-01-01 20.00")
  })
}

test "if the wages' file is lost, she's told on any week, unless there were none" with scenarios {
  on_machine(() => {
    quit(shop_with_a_row())
    scenarios.remove_file(wages_file)
    program = open()
    add_wages(program, ["Ann|2027-01-01|20"])
    quit(program)

    scenarios.remove_file(wages_file)
    message = refusal("shop --week 2027-06-01")
    expect message.contains(`"wages.json" is missing`) and message.contains(`{"wages": []}`)
    scenarios.write_file(wages_file, `{"wages": []}`)
    press(open(), "", "1 Ann Mon")
  })
}

test "a folder from before there were wages still opens if a distant sheet is damaged"
    with scenarios {
  on_machine(() => {
    scenarios.write_file(this_week, old_sheet([], `{"name": "Ann"}`))
    scenarios.write_file("shop/holidays.json", `{"holidays": []}`)
    scenarios.write_file("shop/2026-06-01.json", "shopping list")
    press(open(), "", "1 Ann")
  })
}

test "wages that can't be saved are reported, and are saved once there's room" with scenarios {
  on_machine(() => {
    first = shop_with_a_row()
    scenarios.wait(1s)
    scenarios.set_disk_fault(:full)
    press(first, ctrl('p') + anns_wage, `Not saved: "shop/wages.json"`)
    close_dialog(first, escape)
    press(first, "{ctrl('f')}{ctrl('q')}{ctrl('e')}\r", "Not exported")
    close_dialog(first, escape)
    press(first, "", "Week of Mon 2027-01-04")
    scenarios.set_disk_fault(:ok)
    quit(first)
    press(open(), ctrl('p'), "Ann 2027-01-01 20.00")
  })
}

test "wages that can't be saved at the end are printed, whichever file failed" with scenarios {
  has_new_holiday = each(false, true)
  on_machine(() => {
    program = shop_with_a_row()
    scenarios.wait(1s)
    scenarios.set_disk_fault(:full)
    if has_new_holiday { set_holidays(program, "2027-12-25") }
    add_wages(program, ["Ann|2027-01-01|20"])
    program.type_text(ctrl('c'))
    expect program.wait_for_exit(5s) == 1
    expect program.terminal_output().contains(`"hourly": 20.00`)
  })
}

test "a power cut around the first wage's save leaves a folder that opens" with scenarios {
  delay = each(0..26)
  in_older_folder(() => {
    program = open("--week 2027-01-11")
    scenarios.set_disk_fault(:slow(100ms), optional: true)
    program.type_text(ctrl('p') + anns_wage)
    scenarios.wait(50ms * (delay + 1))
    scenarios.power_loss()
    scenarios.set_disk_fault(:ok)
    reopened = open("--week 2027-01-11")
    press(reopened, ctrl('p'), "Hourly wage")
    has_wage = screen(reopened).contains("Ann 2027-01-01 20.00")
    expect has_wage == (read_file(wages_file) is not none)
    if delay == 25 { expect has_wage }
  })
}

test "a raise that was entered on another week splits the last night of this one" with scenarios {
  on_machine(() => {
    program = new_shop()
    set_rates(program)
    add_wages(program, ["Cy|2027-01-01|15.00"])
    press(program, "Cy\rsun\r20\r4\r\r{ctrl('f')}", "Week of Mon 2027-01-11")
    add_wages(program, ["Cy|2027-01-11|16.00"])
    press(program, ctrl('b'), "Week of Mon 2027-01-04")
    expect export(program)[1] == "2027-01-04,Cy,120,0,360,480,360,0,147.50,30.00,0.00,117.50,0.00"
  })
}

test "a new wage changes an exported week only after a Y, and an older week has no rates"
    with scenarios {
  bob = `{"name": "Bob", "day": "Mon", "start": "14:00", "finish": "02:00"}`
  on_machine(() => {
    scenarios.write_file("shop/2026-12-28.json", old_sheet([], bob))
    first = open()
    set_rates(first)
    add_wages(first, ["Ann|2027-01-01|20.00"])
    press(first, "Ann\rmon\r14\r2\r\r", "1 Ann Mon 14:00 02:00+1 480 240 0")
    expect export(first)[1] == "2027-01-04,Ann,480,240,0,720,0,0,280.00,160.00,120.00,0.00,0.00"

    raise = "{ctrl('p')}{ctrl('r')}{ctrl('u')}21.00\r"
    press(first, raise, "Change Ann's wage of 20.00")
    press(first, "n", "escape cancel")
    press(first, escape, "escape close")
    expect screen(first).contains("Ann 2027-01-01 20.00")
    press(first, escape, "in minutes exported")
    press(first, "{raise}y", "Ann 2027-01-01 21.00")
    close_dialog(first, escape)
    quit(first)

    second = open()
    press(second, "", "changed since the export")
    press(second, ctrl('e'), "Ann 480 240 0 720 294.00")
    close_dialog(second, escape)
    press(second, ctrl('f') + ctrl('o'), "Week of Mon 2027-01-11")
    for rate in ["Overtime rate 150%", "Night rate 125%", "Holiday rate 200%"] {
      press(second, "", rate)
    }

    close_dialog(second, escape)
    press(second, ctrl('b') + ctrl('b') + ctrl('o'), "Overtime rate none")
    close_dialog(second, escape)
    expect export(second, "2026-12-28") == [
      "week_start,name,ordinary_minutes,overtime_minutes,premium_minutes,total_minutes",
      "2026-12-28,Bob,480,0,240,720",
    ]
  })
}

test "a week that was exported with nine columns stays exported, until those change"
    with scenarios {
  has_raise = each(false, true)
  titles = "week_start,name,ordinary_minutes,overtime_minutes,premium_minutes,total_minutes,"
    + "night_minutes,holiday_minutes,gross_pay"
  earlier = "{titles}\r\n2027-01-04,Ann,480,240,0,720,0,0,280.00\r\n"
  on_machine(() => {
    first = new_shop()
    set_rates(first)
    add_wages(first, ["Ann|2027-01-01|20.00"])
    press(first, "Ann\rmon\r14\r2\r\r", "1 Ann Mon 14:00 02:00+1 480 240 0")
    quit(first)
    scenarios.write_file(payroll_file, earlier)

    second = open()
    press(second, "", "in minutes exported")
    press(second, ctrl('e'), "Exported to 2027-01-04")
    close_dialog(second, escape)
    if has_raise {
      press(second, "{ctrl('p')}{ctrl('r')}{ctrl('u')}21.00\ry", "Ann 2027-01-01 21.00")
      press(second, escape, "changed since the export")
    }

    scenarios.wait(1s)
    expect read_file(payroll_file) == earlier

    amounts = if has_raise { "294.00,168.00,126.00" } else { "280.00,160.00,120.00" }
    expect export(second) == [
      "{titles},ordinary_pay,overtime_pay,night_pay,holiday_pay",
      "2027-01-04,Ann,480,240,0,720,0,0,{amounts},0.00,0.00",
    ]
    press(second, "", "in minutes exported")
  })
}

// Returns five days under one spelling of a name, and a Saturday under another.
fn six_days(name: Str, other: Str) -> List<Text> {
  ["Mon", "Tue", "Wed", "Thu", "Fri"].map(day => "{name}|{day}|9|17") + ["{other}|Sat|9|17"]
}

test "names that differ in the shape of a quote or a dash are exported as one person"
    with scenarios {
  robert = `"Robert ""Bob"" Lee",2400,480,0,2880`
  (name, other, lines) = each(
    ("O'Brien", "O´Brien", "O'Brien,2400,480,0,2880"),
    (`Robert "Bob" Lee`, "Robert „Bob“ Lee", robert),
    (`Robert "Bob" Lee`, "Robert «Bob» Lee", robert),
    ("Ann-Marie", "Ann−Marie", "Ann-Marie,2400,480,0,2880"),
    ("O'Brien", "OBrien", "O'Brien,2400,0,0,2400\nOBrien,480,0,0,480"),
  )
  on_machine(() => {
    program = new_shop()
    press(program, pasted(six_days(name, other).map(line => line[..])), "Sat 09:00")
    expect export(program)[1..] == lines.lines().map(line => "2027-01-04,{line}")
    if other == "O´Brien" {
      press(program, pasted(["O´Brien|Mon|12|20"]), "overlaps row 1")
    }
  })
}

// Writes a folder as it was saved while O'Brien and O´Brien were two people, and returns its wages.
fn write_two_obriens(second_wage: Str) -> Text {
  entries = six_days("O'Brien", "O´Brien").map(line => {
    cells = line.split('|').list()
    "\{\"name\": \"{cells[0]}\", \"day\": \"{cells[1]}\", \"start\": \"09:00\", \"finish\": \"17:00\"}"
  })

  rates = `"rates": {"overtime": 150.00, "night": 125.00, "holiday": 200.00}`
  scenarios.write_file(
    this_week,
    old_sheet([], entries.join(", ")).replace(`"holidays": []`, rates),
  )
  scenarios.write_file("shop/holidays.json", `{"holidays": []}`)
  scenarios.write_file(
    payroll_file,
    "week_start,name,ordinary_minutes,overtime_minutes,premium_minutes,total_minutes,"
      + "night_minutes,holiday_minutes,gross_pay,ordinary_pay,overtime_pay,night_pay,holiday_pay\r\n"
      + "2027-01-04,O'Brien,2400,0,0,2400,0,0,800.00,800.00,0.00,0.00,0.00\r\n"
      + "2027-01-04,O´Brien,480,0,0,480,0,0,160.00,160.00,0.00,0.00,0.00\r\n",
  )

  listed = `{"wages": [{"name": "O'Brien", "from": "2027-01-01", "hourly": 20.00}, `
    + `{"name": "O´Brien", "from": "2027-01-01", "hourly": #}]}`.replace("#", second_wage)
  scenarios.write_file(wages_file, listed)
  listed
}

test "a saved week with both spellings is corrected, and their equal wages are one" with scenarios {
  on_machine(() => {
    _ = write_two_obriens("20.00")
    first = open()
    press(first, "", "changed since the export")
    expect export(first)[1..]
      == ["2027-01-04,O'Brien,2400,480,0,2880,0,0,1040.00,800.00,240.00,0.00,0.00"]

    // Removing that wage leaves no twin behind.
    press(first, "{ctrl('p')}{ctrl('d')}y", "Removed O'Brien's wage")
    close_dialog(first, escape)
    quit(first)
    press(open(), "", "6 rows to fix")
  })
}

test "no week is opened if the two spellings have different wages from one date" with scenarios {
  on_machine(() => {
    listed = write_two_obriens("21.00")
    expect refusal("shop --week 2027-01-04").contains("O'Brien already has a wage from 2027-01-01.")
    expect read_file(wages_file) == listed
  })
}
