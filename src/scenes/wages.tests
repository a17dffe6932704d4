// The shop's wages, and their file.
import server/scenarios { read_file }
import /test/keyboard { ctrl, escape }
import ../main { on_machine }
import ./folder { this_week, wages_file, old_sheet, in_older_folder }
import ./manager {
  screen, press, open, new_shop, shop_with_a_row, quit, refusal, close_dialog, set_holidays,
  add_wages, set_rates, export,
}

const anns_wage = "Ann\r2027-01-01\r20\r"

test "a wage is saved while its dialog is open, and is there on every week" with scenarios {
  on_machine(() => {
    first = open("--week 2027-01-06 --starts-on Sunday")
    close_dialog(first, "\r")
    press(first, ctrl('p') + anns_wage, "Added")
    scenarios.wait(600ms)
    scenarios.power_loss()

    second = open("--week 2027-03-01")
    press(second, "", "Week of Sun 2027-02-28")
    press(second, ctrl('f') + ctrl('p'), "Ann 2027-01-01 20.00")
  })
}

test "no week is opened while the wages can't be read, and their file is left alone"
    with scenarios {
  ann = `{"name": "Ann", "from": "2027-01-01", "hourly": 20.00}`
  lists: List<Text> = [
    ann.replace("20.00", "0"),
    ann.replace("20.00", "12.345"),
    ann.replace("01-01", "02-30"),
    ann.replace("Ann", " "),
    "{ann}, {ann.replace("Ann", "ANN")}",
  ]
  contents = each(lists.map(list => "\{\"wages\": [{list}]}") + ["shopping list", "", `{}`])
  on_machine(() => {
    scenarios.write_file(wages_file, contents)
    message = refusal("shop --week 2027-01-04")
    expect message.contains("can't read the wages") and message.contains("isn't a list of wages")
    expect read_file(wages_file) == contents

    scenarios.write_file(wages_file, "\{\"wages\": [{ann}]}")
    program = open()
    close_dialog(program, escape)
    press(program, ctrl('p'), "Ann 2027-01-01 20.00")
  })
}

test "if the wages' file is lost, she's told on any week, unless there were none" with scenarios {
  on_machine(() => {
    quit(shop_with_a_row())
    scenarios.remove_file(wages_file)
    program = open()
    add_wages(program, ["Ann|2027-01-01|20"])
    quit(program)

    scenarios.remove_file(wages_file)
    message = refusal("shop --week 2027-06-01")
    expect message.contains(`"wages.json" is missing`) and message.contains(`{"wages": []}`)
    scenarios.write_file(wages_file, `{"wages": []}`)
    press(open(), "", "1 Ann Mon")
  })
}

test "a folder from before there were wages still opens if a distant sheet is damaged"
    with scenarios {
  on_machine(() => {
    scenarios.write_file(this_week, old_sheet([], `{"name": "Ann"}`))
    scenarios.write_file("shop/holidays.json", `{"holidays": []}`)
    scenarios.write_file("shop/2026-06-01.json", "shopping list")
    press(open(), "", "1 Ann")
  })
}

test "wages that can't be saved are reported, and are saved once there's room" with scenarios {
  on_machine(() => {
    first = shop_with_a_row()
    scenarios.wait(1s)
    scenarios.set_disk_fault(:full)
    press(first, ctrl('p') + anns_wage, `Not saved: "shop/wages.json"`)
    close_dialog(first, escape)
    press(first, "{ctrl('f')}{ctrl('q')}{ctrl('e')}\r", "Not exported")
    close_dialog(first, escape)
    press(first, "", "Week of Mon 2027-01-04")
    scenarios.set_disk_fault(:ok)
    quit(first)
    press(open(), ctrl('p'), "Ann 2027-01-01 20.00")
  })
}

test "wages that can't be saved at the end are printed, whichever file failed" with scenarios {
  has_new_holiday = each(false, true)
  on_machine(() => {
    program = shop_with_a_row()
    scenarios.wait(1s)
    scenarios.set_disk_fault(:full)
    if has_new_holiday { set_holidays(program, "2027-12-25") }
    add_wages(program, ["Ann|2027-01-01|20"])
    program.type_text(ctrl('c'))
    expect program.wait_for_exit(5s) == 1
    expect program.terminal_output().contains(`"hourly": 20.00`)
  })
}

test "a power cut around the first wage's save leaves a folder that opens" with scenarios {
  delay = each(0..26)
  in_older_folder(() => {
    program = open("--week 2027-01-11")
    scenarios.set_disk_fault(:slow(100ms), optional: true)
    program.type_text(ctrl('p') + anns_wage)
    scenarios.wait(50ms * (delay + 1))
    scenarios.power_loss()
    scenarios.set_disk_fault(:ok)
    reopened = open("--week 2027-01-11")
    press(reopened, ctrl('p'), "Hourly wage")
    has_wage = screen(reopened).contains("Ann 2027-01-01 20.00")
    expect has_wage == (read_file(wages_file) is not none)
    if delay == 25 { expect has_wage }
  })
}

test "a raise that was entered on another week splits the last night of this one" with scenarios {
  on_machine(() => {
    program = new_shop()
    set_rates(program)
    add_wages(program, ["Cy|2027-01-01|15.00"])
    press(program, "Cy\rsun\r20\r4\r\r{ctrl('f')}", "Week of Mon 2027-01-11")
    add_wages(program, ["Cy|2027-01-11|16.00"])
    press(program, ctrl('b'), "Week of Mon 2027-01-04")
    expect export(program)[1] == "2027-01-04,Cy,120,0,360,480,360,0,147.50,30.00,0.00,117.50,0.00"
  })
}

test "a new wage changes an exported week only after a Y, and an older week has no rates"
    with scenarios {
  bob = `{"name": "Bob", "day": "Mon", "start": "14:00", "finish": "02:00"}`
  on_machine(() => {
    scenarios.write_file("shop/2026-12-28.json", old_sheet([], bob))
    first = open()
    set_rates(first)
    add_wages(first, ["Ann|2027-01-01|20.00"])
    press(first, "Ann\rmon\r14\r2\r\r", "1 Ann Mon 14:00 02:00+1 480 240 0")
    expect export(first)[1] == "2027-01-04,Ann,480,240,0,720,0,0,280.00,160.00,120.00,0.00,0.00"

    raise = "{ctrl('p')}{ctrl('r')}{ctrl('u')}21.00\r"
    press(first, raise, "Change Ann's wage of 20.00")
    press(first, "n", "escape cancel")
    press(first, escape, "escape close")
    expect screen(first).contains("Ann 2027-01-01 20.00")
    press(first, escape, "in minutes exported")
    press(first, "{raise}y", "Ann 2027-01-01 21.00")
    close_dialog(first, escape)
    quit(first)

    second = open()
    press(second, "", "changed since the export")
    press(second, ctrl('e'), "Ann 480 240 0 720 294.00")
    close_dialog(second, escape)
    press(second, ctrl('f') + ctrl('o'), "Week of Mon 2027-01-11")
    for rate in ["Overtime rate 150%", "Night rate 125%", "Holiday rate 200%"] {
      press(second, "", rate)
    }

    close_dialog(second, escape)
    press(second, ctrl('b') + ctrl('b') + ctrl('o'), "Overtime rate none")
    close_dialog(second, escape)
    expect export(second, "2026-12-28") == [
      "week_start,name,ordinary_minutes,overtime_minutes,premium_minutes,total_minutes",
      "2026-12-28,Bob,480,0,240,720",
    ]
  })
}
