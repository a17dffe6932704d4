// Runs the built program, PROGRAM, on a terminal of its own, for the scripts in this folder.
import exec
import net
import settings
import tasks
import extra/tui

// Opens a new shop in this folder, on a terminal of 80 by 24.
pub fn start(folder: Path) -> exec.Child {
  program = settings.program("PROGRAM") else panic("PROGRAM isn't set")
  options = exec.Start {
    input: :terminal,
    output: :terminal,
    error: :terminal,
    folder,
    rows: 24,
    columns: 80,
    terminal_modes: exec.TerminalModes {},
    input_permit: exec.any_input(),
  }

  :started(child) = exec.start("{program} shop", options) else panic("it didn't start")
  child
}

// Plays the program's output on `screen`, which is a terminal emulator, until that shows `text`.
pub fn wait_for(terminal: net.Conn, edit screen: tui.Pane, text: Str) {
  while not screen.frame(0).text().contains(text) {
    output = tasks.limit_waits(10s, () => terminal.next()) catch _ { none }
    _ = screen.push(output else panic("it didn't show {text}, but {screen.frame(0).text()}"))
  }
}

// The program can't end while the terminal's buffer is full, so this comes before waiting for it.
pub fn play_to_end(terminal: net.Conn, edit screen: tui.Pane) {
  while tasks.limit_waits(10s, () => terminal.next()) is some(output) { _ = screen.push(output) }
}
