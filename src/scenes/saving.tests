// What happens to her typing when the program ends, or the disk fails.
import server/scenarios { becomes_true, read_file }
import /test/keyboard { ctrl }
import ../main { on_machine }
import ./folder { this_week }
import ./manager { screen, press, open, shop_with_a_row, quit, refusal, set_holidays, add_wages }

test "what was typed is there the next time, however the program ended" with scenarios {
  ending = each("quit", "interrupt", "term", "hangup", "power")
  on_machine(() => {
    program = shop_with_a_row()
    press(program, "Bo", "2 Bo_")
    match ending {
      "quit" => quit(program)
      "interrupt" => {
        program.type_text(ctrl('c'))
        expect program.wait_for_exit(5s) == 130
      }
      "term" => program.signal(:term)
      "hangup" => program.signal(:hup)
      else => {
        scenarios.wait(1s)
        scenarios.power_loss()
      }
    }

    scenarios.wait(1s)
    press(open(), "", "1 Ann Mon 09:00 18:00 480 60 0\n2 Bo ?")
  })
}

test "a change is saved even while a dialog is open" with scenarios {
  (key, title) = each((ctrl('o'), "Settings"), (ctrl('e'), "Totals"), (ctrl('w'), "escape close"))
  on_machine(() => {
    program = shop_with_a_row()
    scenarios.wait(1s)
    press(program, "Bob{key}", title)
    scenarios.wait(600ms)
    scenarios.power_loss()
    press(open(), "", "2 Bob")
  })
}

test "a second copy can't open the folder while the first is typing" with scenarios {
  on_machine(() => {
    first = shop_with_a_row()
    expect refusal("shop --week 2027-01-06").contains("already open")
    quit(first)
    press(open(), "", "1 Ann")
  })
}

test "a full disk is reported, and the sheet is saved once there's room" with scenarios {
  on_machine(() => {
    program = shop_with_a_row()
    scenarios.set_disk_fault(:full)
    press(program, "Bob{ctrl('q')}", "Not saved")
    scenarios.set_disk_fault(:ok)
    expect becomes_true(2s, () => not screen(program).contains("Not saved"))
    expect read_file(this_week) is some(saved) and saved.contains("Bob")
  })
}

test "a sheet that can't be saved at the end is printed" with scenarios {
  on_machine(() => {
    program = shop_with_a_row()
    scenarios.set_disk_fault(:full)
    program.type_text("Bob{ctrl('c')}")
    expect program.wait_for_exit(5s) == 1
    expect program.terminal_output().contains(`"name": "Bob"`)
  })
}

test "at the end, the holidays and the wages are only printed if their files lack them"
    with scenarios {
  (keys, titles) = each(
    ("Bob", "entries"),
    ("{ctrl('o')}\t\t\t{ctrl('u')}\ry", "entries holidays"),
    ("{ctrl('p')}Bob\r2027-01-01\r18\r", "entries wages"),
    ("{ctrl('o')}\t\t\t, 2027-12-26\r{ctrl('p')}{ctrl('d')}y", "entries holidays wages"),

    // The failed save of an empty list leaves no wage to print.
    ("{ctrl('p')}{ctrl('d')}y", "entries"),
  )
  on_machine(() => {
    program = shop_with_a_row()
    set_holidays(program, "2027-12-25")
    add_wages(program, ["Ann|2027-01-01|20"])
    scenarios.wait(1s)
    scenarios.set_disk_fault(:full)
    program.type_text(keys + ctrl('c'))
    expect program.wait_for_exit(5s) == 1
    printed = program.terminal_output()
    lists = printed.words().filter(word => word is `"entries":` | `"holidays":` | `"wages":`)
    expect lists.map(word => copy word[1..word.size - 2]).join(" ") == titles
  })
}

test "a file that isn't a sheet is left alone" with scenarios {
  on_machine(() => {
    scenarios.write_file(this_week, "shopping list")
    expect refusal("shop --week 2027-01-04").contains(`"2027-01-04.json" isn't a time sheet`)
    expect read_file(this_week) == "shopping list"
  })
}

test "a power cut around a save leaves the old sheet or the new one" with scenarios {
  delay = each(0..12)
  on_machine(() => {
    program = shop_with_a_row()
    scenarios.wait(1s)
    program.type_text("Bob")
    scenarios.wait(496ms + 2ms * delay)
    scenarios.power_loss()
    reopened = screen(open())
    expect reopened.contains("1 Ann Mon 09:00 18:00 480 60 0\n2\n")
      or reopened.contains("1 Ann Mon 09:00 18:00 480 60 0\n2 Bob ?")
  })
}
