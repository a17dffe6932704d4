// What the manager does at the terminal. The scenes in this folder run the real main on a simulated
// machine, and type into it with these.
import extra/tui
import server/scenarios { HostProcess, becomes_true, read_file, run_command, start_command }
import /test/keyboard { ctrl, escape, pasted }
import ../desk { squeezed }

pub const monday = "Ann\rmon\r9\r18\r\r"

pub fn screen(program: HostProcess) -> Text {
  var pane = tui.Pane.new(80, 24, 0)
  _ = pane.push(program.terminal_output().bytes)
  squeezed(pane.frame(0).text())
}

// Types the keys, and waits for the screen to show the text.
pub fn press(program: HostProcess, keys: Str, expected: Str) {
  program.type_text(keys)
  var shown = ""
  _ = becomes_true(5s, () => {
    shown = screen(program)
    shown.contains(expected)
  })

  expect shown.contains(expected)
}

pub fn open(options: Str = "--week 2027-01-06") -> HostProcess {
  program = start_command("shop {options}", has_terminal: true)
  press(program, "", "Week of")
  program
}

// Opens a new shop on the week that has this date, and accepts the usual settings.
pub fn new_shop(date: Str = "2027-01-04") -> HostProcess {
  program = open("--week {date}")
  press(program, "", "Daily threshold 8h")
  close_dialog(program, "\r")
  program
}

pub fn shop_with_a_row() -> HostProcess {
  program = new_shop()
  press(program, monday, "1 Ann Mon 09:00 18:00 480 60 0")
  program
}

pub fn quit(program: HostProcess) {
  program.type_text(ctrl('q'))
  expect program.wait_for_exit(5s) == 0
}

pub fn refusal(arguments: Str) -> Text {
  ended = run_command(arguments, has_terminal: true)
  expect ended.exit_code == 1
  ended.stdout + ended.stderr
}

pub fn close_dialog(program: HostProcess, keys: Str) {
  program.type_text(keys)
  expect becomes_true(5s, () => screen(program).contains("ctrl+q quit"))
}

// Replaces the list of holidays in the settings.
pub fn set_holidays(program: HostProcess, dates: Str) {
  press(program, ctrl('o'), "Night hours")
  close_dialog(program, "\t\t\t{ctrl('u')}{dates}\r")
}

// The same, for a list that lacks some of the holidays.
pub fn remove_holidays(program: HostProcess, kept: Str) {
  press(program, ctrl('o'), "Night hours")
  press(program, "\t\t\t{ctrl('u')}{kept}\r", "This changes every week.")
  close_dialog(program, "y")
}

// Returns the holidays as the settings show them, without the borders between their rows.
pub fn listed_holidays(program: HostProcess) -> Text {
  press(program, ctrl('o'), "Night hours")
  shown = screen(program)
  close_dialog(program, escape)
  (_, some(rest)) = shown.cut_text("Holidays ") else panic("the settings have no holidays")
  rest.cut_text("Overtime rate").0.words().filter(word => word.bytes.is_ascii()).join(" ")
}

// Pastes lines such as "Ann|2027-01-01|20" into the list of wages.
pub fn add_wages(program: HostProcess, lines: [Str]) {
  press(program, ctrl('p') + pasted(lines), "Added {lines.size} wage")
  close_dialog(program, escape)
}

pub fn set_rates(program: HostProcess) {
  press(program, ctrl('o'), "Overtime rate none")
  close_dialog(program, "\t\t\t\t150\t125\t200\r")
}

// Exports the week that's open, and returns the file's lines.
pub fn export(program: HostProcess, first_day: Str = "2027-01-04") -> List<Text> {
  press(program, "{ctrl('e')}\r", "Exported to {first_day}")
  close_dialog(program, escape)
  text = read_file("shop/{first_day}-payroll.csv") else panic("it was exported")
  text.lines().map(line => copy line)
}
