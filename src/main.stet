// overtime
//
// Shows a week's time sheet on the terminal until the manager quits.
import cli
import io
import screen_io { ScreenIo }
import system
import terminal
import zone
import extra/term_ui as ui
import ./app { App }
import ./rules { Rules }
import ./view
import ./week { Week }

// Divides a week's clock times among ordinary, overtime and premium pay.
data Options is cli.Cli {}

// How long the program has to finish after a signal such as SIGTERM.
const time_to_stop = 5s

// Takes over the terminal, runs the view until it ends, and then puts the terminal back.
fn run_on_screen(edit app: App) -> ui.Ending {
  options = ui.Options { theme: view.theme, uses_mouse: false }
  (ending, received) = terminal.full_screen(time_to_stop, screen => with ScreenIo = screen.io() {
    ui.run(edit app, options, (edit draft, edit provider) => with ui.View = edit provider {
      view.show(edit draft)
    })
  })

  // If a signal stopped the program, it exits by that signal once main has returned.
  if received is some(signal) { Signals.exit_with_signal(signal) }
  ending
}

fn main() -> u8 {
  _ = cli.read<Options>("overtime") catch e { return cli.report(e) }
  local = zone.local(system.time_zone()) catch e { return io.report(2, "overtime: {e}") }
  var app = App.new(Week.new(local.to_local(Clock.now()).date.monday(), local), Rules.usual(), [])
  ending = run_on_screen(edit app) catch e {
    return io.report(1, "overtime: can't use the terminal: {e}")
  }

  match ending {
    :quit => 0
    :interrupted => 130  // as a shell reports Ctrl-C
  }
}
