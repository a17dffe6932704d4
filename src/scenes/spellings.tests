// One person whose name has two spellings.
import server/scenarios { read_file }
import /test/keyboard { ctrl, escape, home, pasted }
import ../main { on_machine }
import ./folder { this_week, payroll_file, wages_file, old_sheet }
import ./manager {
  press, open, new_shop, quit, refusal, close_dialog, add_wages, set_rates, export,
}

// Returns five days under one spelling of a name, and a Saturday under another.
fn six_days(name: Str, other: Str) -> List<Text> {
  ["Mon", "Tue", "Wed", "Thu", "Fri"].map(day => "{name}|{day}|9|17") + ["{other}|Sat|9|17"]
}

test "names that differ in the shape of a quote or a dash are exported as one person"
    with scenarios {
  robert = `"Robert ""Bob"" Lee",2400,480,0,2880`
  (name, other, lines) = each(
    ("O'Brien", "O´Brien", "O'Brien,2400,480,0,2880"),
    (`Robert "Bob" Lee`, "Robert „Bob“ Lee", robert),
    (`Robert "Bob" Lee`, "Robert «Bob» Lee", robert),
    ("Ann-Marie", "Ann−Marie", "Ann-Marie,2400,480,0,2880"),
    ("O'Brien", "OBrien", "O'Brien,2400,0,0,2400\nOBrien,480,0,0,480"),
  )
  on_machine(() => {
    program = new_shop()
    press(program, pasted(six_days(name, other).map(line => line[..])), "Sat 09:00")
    expect export(program)[1..] == lines.lines().map(line => "2027-01-04,{line}")
    if other == "O´Brien" {
      press(program, pasted(["O´Brien|Mon|12|20"]), "overlaps row 1")
    }
  })
}

// Writes a folder as it was saved while O'Brien and O´Brien were two people, and returns its wages.
fn write_two_obriens(second_wage: Str) -> Text {
  entries = six_days("O'Brien", "O´Brien").map(line => {
    cells = line.split('|').list()
    "\{\"name\": \"{cells[0]}\", \"day\": \"{cells[1]}\", \"start\": \"09:00\", \"finish\": \"17:00\"}"
  })

  rates = `"rates": {"overtime": 150.00, "night": 125.00, "holiday": 200.00}`
  scenarios.write_file(
    this_week,
    old_sheet([], entries.join(", ")).replace(`"holidays": []`, rates),
  )
  scenarios.write_file("shop/holidays.json", `{"holidays": []}`)
  scenarios.write_file(
    payroll_file,
    "week_start,name,ordinary_minutes,overtime_minutes,premium_minutes,total_minutes,"
      + "night_minutes,holiday_minutes,gross_pay,ordinary_pay,overtime_pay,night_pay,holiday_pay\r\n"
      + "2027-01-04,O'Brien,2400,0,0,2400,0,0,800.00,800.00,0.00,0.00,0.00\r\n"
      + "2027-01-04,O´Brien,480,0,0,480,0,0,160.00,160.00,0.00,0.00,0.00\r\n",
  )

  listed = `{"wages": [{"name": "O'Brien", "from": "2027-01-01", "hourly": 20.00}, `
    + `{"name": "O´Brien", "from": "2027-01-01", "hourly": #}]}`.replace("#", second_wage)
  scenarios.write_file(wages_file, listed)
  listed
}

test "a saved week with both spellings is corrected, and their equal wages are one" with scenarios {
  on_machine(() => {
    _ = write_two_obriens("20.00")
    first = open()
    press(first, "", "changed since the export")
    expect export(first)[1..]
      == ["2027-01-04,O'Brien,2400,480,0,2880,0,0,1040.00,800.00,240.00,0.00,0.00"]

    // Removing that wage leaves no twin behind.
    press(first, "{ctrl('p')}{ctrl('d')}y", "Removed O'Brien's wage")
    close_dialog(first, escape)
    quit(first)
    press(open(), "", "6 rows to fix")
  })
}

test "no week is opened if the two spellings have different wages from one date" with scenarios {
  on_machine(() => {
    listed = write_two_obriens("21.00")
    expect refusal("shop --week 2027-01-04").contains("O'Brien already has a wage from 2027-01-01.")
    expect read_file(wages_file) == listed
  })
}

test "a later wage under another spelling is a raise" with scenarios {
  on_machine(() => {
    program = new_shop()
    set_rates(program)
    add_wages(program, ["O'Brien|2027-01-01|20.00", "O´Brien|2027-01-06|22.00"])
    press(program, pasted(["O'Brien|Tue|22|2"]), "0 0 240")
    expect export(program)[1..]
      == ["2027-01-04,O'Brien,0,0,240,240,240,0,105.00,0.00,0.00,105.00,0.00"]
  })
}

test "a rarer quote sorts as the keyboard's in the wages, and as itself in the totals and the export"
    with scenarios {
  on_machine(() => {
    program = new_shop()
    set_rates(program)
    add_wages(program, ["Olsen|2027-01-01|20.00", "O´Brien|2027-01-01|20.00"])
    press(program, pasted(["O´Brien|Mon|9|17", "Olsen|Mon|9|17"]), "2 Olsen")
    press(program, ctrl('p'), "│ O´Brien 2027-01-01 20.00 │\n│ Olsen 2027-01-01 20.00 │")
    close_dialog(program, escape)
    press(program, ctrl('e'), "│ Olsen 480 0 0 480 160.00 │\n│ O´Brien 480 0 0 480 160.00 │")
    close_dialog(program, escape)
    expect export(program)[1..].map(line => copy line.split(',').list()[1]) == ["Olsen", "O´Brien"]
  })
}

test "Weiß and Weiss are exported as one person, and undo ends on turning the week" with scenarios {
  on_machine(() => {
    program = new_shop()
    press(program, pasted(["Weiß|Mon|7|15", "Weiss|Mon|16|18"]), "2 Weiss")
    expect export(program)[1..] == ["2027-01-04,Weiß,480,120,0,600"]
    press(program, home + ctrl('d') + ctrl('f'), "Week of Mon 2027-01-11")
    press(program, ctrl('b') + ctrl('z'), "Week of Mon 2027-01-04")
    scenarios.wait(1s)
    press(program, "", "1 Weiss Mon 16:00 18:00 120 0 0\n2\n")
  })
}
