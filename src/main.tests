// These tests run the real main on a simulated machine, and type into its terminal. They cover the
// terminal and the time zone, and the scenes in src/scenes/ cover the rest.
import server/scenarios { HostProcess, run_command }
import /test/keyboard { ctrl, left, up }
import ./scenes/folder { this_week, wages_file, old_sheet }
import ./scenes/manager { press, open, new_shop, shop_with_a_row }

// Plays a scene on a machine that has this program, and nothing running.
pub fn on_machine(scene: fn()) { scenarios.run(main, autostart: false, scene) }

test "it says so if there's no terminal" with scenarios {
  on_machine(() => {
    ended = run_command("shop")
    expect ended.exit_code == 1 and ended.stderr.contains("can't use the terminal")
  })
}

// Whether the program has ever switched the terminal back to the shell's screen.
fn has_left_the_screen(program: HostProcess) -> Bool {
  program.terminal_output().contains("\x1b[?1049l")
}

test "trying to undo in the settings doesn't send her to the shell" with scenarios {
  on_machine(() => {
    program = shop_with_a_row()
    press(program, ctrl('o') + ctrl('u'), "Daily threshold none")
    program.type_text(ctrl('z'))
    scenarios.wait(1s)
    expect not has_left_the_screen(program)
    press(program, "7\r", "420 120 0")
  })
}

test "on every screen, no control key but Ctrl-C and Ctrl-Q leaves the program" with scenarios {
  (opener, title) = each(
    ("", "ctrl+q quit"),
    (ctrl('o'), "Settings"),
    ("{ctrl('o')}\t\t\t{ctrl('u')}\r", "Remove 1 holiday?"),
    (ctrl('p'), "Wages"),
    ("{ctrl('p')}Bob\r2027-01-01\r18\r{ctrl('d')}", "Remove Bob's wage"),
    (ctrl('e'), "Totals"),
    ("{up}{ctrl('w')}", "escape close"),
    (ctrl('f'), "Sorry"),
  )
  on_machine(() => {
    for code in 0..32 {
      key = "{Char(u8(code))}"
      if key == ctrl('c') or key == ctrl('q') { continue }
      scenarios.write_file(this_week, old_sheet([], `{"name": "Ann"}`))
      scenarios.write_file("shop/2027-01-18.json", "shopping list")
      scenarios.write_file("shop/holidays.json", `{"holidays": ["2027-12-25"]}`)
      scenarios.write_file(wages_file, `{"wages": []}`)
      program = open()
      press(program, opener, title)
      program.type_text(key)
      scenarios.wait(1s)
      expect not has_left_the_screen(program)
      program.type_text(ctrl('c'))
      expect program.wait_for_exit(5s) == 130
    }
  })
}

test "a night when the clocks change goes by the zone in TZ" with scenarios {
  (rule, minutes) = each(("EST5EDT,M3.2.0,M11.1.0", "0 0 420"), ("UTC", "0 0 480"))
  scenarios.run(main, autostart: false, settings: ["TZ={rule}"], () => {
    program = new_shop("2027-03-08")
    press(program, "Ann\rsat\r22\r6\r", "1 Ann Sat 22:00 06:00+1 {minutes}")
    press(program, ctrl('f'), "Week of Mon 2027-03-15")
    press(program, ctrl('b'), "1 Ann Sat 22:00 06:00+1 {minutes}")
  })
}

test "the neighboring weeks' shifts are read in the same zone" with scenarios {
  scenarios.run(main, autostart: false, settings: ["TZ=EST5"], () => {
    program = new_shop()
    press(program, "Ann\rsun\r22\r6{ctrl('f')}Ann\rmon\r6\r9", "1 Ann Mon 06:00 9_ 180 0 0")
    press(program, "{left}559", "in the week before, Sun 22:00 to Mon 06:00")
  })
}
