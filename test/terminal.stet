// Ends the built program in each way, and checks that it leaves the terminal as it found it.
import exec
import io
import extra/tui
import ./driver { play_to_end, wait_for }
import ./keyboard { ctrl }

type Ending = quit | interrupt | term | hangup | sigint | sigquit | failed_save

// What was on the screen before the program started.
const command_line = "$ overtime shop"

fn main() {
  for ending in Ending.all { io.with_temp_folder(folder => check(ending, folder)) }
}

fn check(ending: Ending, folder: Path) {
  child = driver.start(folder)
  terminal = Exec.stream(child, :input) else panic("it has no terminal")
  var screen = tui.Pane.new(80, 24, 0)
  _ = screen.push("{command_line}\r\n".bytes)
  wait_for(terminal, edit screen, "Daily threshold")
  if Exec.modes(terminal) is not :ok(raw) or raw.has(:icanon) or raw.has(:echo) {
    panic("it doesn't read single keys")
  }

  // A folder in the way of the holidays' file makes every save fail.
  if ending is :failed_save { io.make_folders("{folder}/shop/holidays.json") }
  terminal.add("\rAnn".bytes)
  wait_for(terminal, edit screen, "Ann_")
  match ending {
    :quit => terminal.add(ctrl('q').bytes)
    :interrupt | :failed_save => terminal.add(ctrl('c').bytes)
    :term => _ = Exec.signal(child, :term, false)
    :hangup => _ = Exec.signal(child, :hup, false)
    :sigint => _ = Exec.signal(child, :int, false)
    :sigquit => _ = Exec.signal(child, :quit, false)
  }

  play_to_end(terminal, edit screen)
  ended = exec.wait_for_end(child)
  if ended != expected_end(ending) { panic("{ending} ended it as {ended}") }
  if Exec.modes(terminal) is not :ok(modes) or modes != exec.TerminalModes {} {
    panic("{ending} didn't put back the terminal's modes")
  }

  check_screen(ending, screen)
}

table expected_end(ending: Ending) -> exec.StopResult {
  :quit        => :exited(0)
  :interrupt   => :exited(130)
  :term        => :killed(15)
  :hangup      => :killed(1)
  :sigint      => :killed(2)
  :sigquit     => :killed(3)
  :failed_save => :exited(1)
}

fn check_screen(ending: Ending, screen: tui.Pane) {
  frame = screen.frame(0)
  if frame.cursor is none { panic("{ending} left the cursor hidden") }
  if screen.encode_event(:paste("ls"), 0, 0) != "ls".bytes { panic("{ending} left pastes marked") }

  // A sheet that couldn't be saved has to be printed where it stays, on the shell's own screen.
  text = frame.text()
  is_right = if ending is :failed_save {
    text.contains(`"name": "Ann"`) and not text.contains("Week of")
  } else {
    text.trim() == command_line
  }

  if not is_right { panic("{ending} left the screen as {text}") }
}
