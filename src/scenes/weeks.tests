// Turning from one week to another, and what each knows of its neighbors.
import server/scenarios { read_file, run_command }
import /test/keyboard { ctrl, escape }
import ../main { on_machine }
import ./folder { this_week }
import ./manager { monday, screen, press, open, shop_with_a_row, quit, refusal }

test "a folder's weeks keep the day on which they start" with scenarios {
  on_machine(() => {
    program = open("--week 2027-01-06 --starts-on sunday")
    press(program, "\r{monday}", "Week of Sun 2027-01-03")
    quit(program)
    expect refusal("shop --starts-on mon").contains("this folder's weeks start on Sunday")
    expect run_command("shop --starts-on someday").exit_code == 2

    later = open("--week 2027-01-16")
    press(later, "", "Week of Sun 2027-01-10")
    quit(later)
    scenarios.write_file(this_week, read_file("shop/2027-01-03.json") else panic("it was saved"))
    expect refusal("shop").contains("start on different days of the week")
  })
}

test "she can turn to other weeks, and one that she only looks at gets no file" with scenarios {
  on_machine(() => {
    program = shop_with_a_row()
    press(program, ctrl('f'), "Week of Mon 2027-01-11")
    expect not screen(program).contains("Ann")
    press(program, ctrl('b'), "1 Ann Mon 09:00 18:00")
    quit(program)
    expect read_file("shop/2027-01-11.json") is none
  })
}

test "she stays on this week if it can't be saved, or the other can't be read" with scenarios {
  on_machine(() => {
    program = shop_with_a_row()
    scenarios.set_disk_fault(:full)
    press(program, "Bob{ctrl('f')}", "Not saved")
    scenarios.set_disk_fault(:ok)
    scenarios.write_file("shop/2027-01-11.json", "shopping list")
    press(program, ctrl('f'), "That week can't be opened")
    press(program, escape, "2 Bob")
  })
}

test "a shift that overlaps one in another week holds back both weeks" with scenarios {
  on_machine(() => {
    program = shop_with_a_row()
    press(program, "\rsun\r22\r6{ctrl('f')}Ann\rmon\r5\r9", "overlaps another week")
    press(program, "", "in the week before, Sun 22:00 to Mon 06:00")
    press(program, ctrl('b') + ctrl('e'), "Fix 1 row before exporting.")
    press(program, "\r", "in the week after, Mon 05:00 to Mon 09:00")
  })
}
