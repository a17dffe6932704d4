// overtime FOLDER
//
// Shows a week's time sheet on the terminal until the manager quits.
import cli
import error
import io
import screen_io { ScreenIo }
import system
import terminal
import time { Date }
import zone
import extra/term_ui as ui
import ./app { App }
import ./archive
import ./holiday_file
import ./office { Office }
import ./rules_view
import ./view
import ./wage_file
import ./wages_view
import ./week { FirstDay }

// Nothing reaches payroll or a sheet except by the two methods whose claims say what they save.
claim never uses archive.save_payroll except [Office.export]
claim never uses archive.save except [Office.save]

// Nor do the settings change except by the two whose claims say when a holiday may go.
claim never uses App.set_rules except [App.submit_settings, App.confirm_removal]
claim never uses App.confirm_removal except [rules_view.removal_dialog]

// The same goes for a wage.
claim never uses App.set_wages except [App.add_wages, App.confirm_wage_change]
claim never uses App.confirm_wage_change except [wages_view.change_dialog]

claim never uses files except [
  files.read,
  io.make_folders,
  io.lock,
  archive.save,
  archive.save_payroll,
  holiday_file.StoredHolidays.save,
  wage_file.StoredWages.save,
]

// Divides a week's clock times among ordinary, overtime and premium pay. The sheets are kept in
// FOLDER, which is created if it's missing.
data Options {
  folder: cli.File,
  week: Date?,          // open the week that has this date, and not today's
  starts_on: DayName?,  // the first day of a new folder's weeks, if it isn't Monday
}

Options is cli.Cli {
  folder as "FOLDER", week as "--week DATE", starts_on as "--starts-on DAY"
}

type DayName = Text where week.parse_weekday(it) is not none, "must be a day, such as Sunday"

// How long the program has to finish after a signal such as SIGTERM.
const time_to_stop = 5s

// All of a folder's weeks start on the same day, so that no day is on two sheets.
fn first_weekday(saved_weeks: [FirstDay], starts_on: DayName?) -> Int {
  asked = if starts_on is some(name) { week.parse_weekday(name) } else { none }
  earliest = saved_weeks.first() else return asked else 1
  if saved_weeks.first_where(other => other.weekday() != earliest.weekday()) is some(other) {
    (one, another) = (archive.file_name(earliest), archive.file_name(other))
    fail error.other("{one} and {another} start on different days of the week")
  }

  if asked is some(weekday) and weekday != earliest.weekday() {
    fail error.other("this folder's weeks start on {week.day_name(earliest)}")
  }

  earliest.weekday()
}

fn open_office(options: Options) -> Office {
  folder = options.folder.path()
  local = zone.local(system.time_zone())
  saved_weeks = archive.saved_weeks(folder)
  date = options.week else local.to_local(Clock.now()).date
  first_day = week.first_day_of(date, first_weekday(saved_weeks, options.starts_on))
    else fail error.other("{date} is too near the end of the calendar")
  stored_holidays = holiday_file.load(folder) catch e {
    fail error.other("can't read the holidays: {e}")
  }

  stored_wages = wage_file.load(folder) catch e { fail error.other("can't read the wages: {e}") }
  var opened = Office.open(folder, first_day, stored_holidays, stored_wages, local)
  if saved_weeks.is_empty() { opened.ask_for_settings() }
  opened
}

// Takes over the terminal, runs the view until it ends, and then puts the terminal back.
fn run_on_screen(edit state: Office, folder: Path) -> ui.Ending {
  options = ui.Options { theme: view.theme, uses_mouse: false }
  (ending, received) = terminal.full_screen(time_to_stop, screen => with ScreenIo = screen.io() {
    ui.run(edit state, options, (edit draft, edit provider) => with ui.View = edit provider {
      draft.show(folder)
    })
  }) catch e {
    fail error.other("can't use the terminal: {e}")
  }

  // If a signal stopped the program, it exits by that signal once main has returned.
  if received is some(signal) { Signals.exit_with_signal(signal) }
  ending
}

fn run(options: Options) -> ui.Ending {
  folder = options.folder.path()
  io.make_folders(folder)

  // Two copies would save over each other's rows.
  _lock = io.lock("{folder}/", 0s) catch io.Error { reason: :busy, .. } {
    fail error.other("that folder is already open in another window")
  }

  var state = open_office(options)
  ending = run_on_screen(edit state, folder)
  state.save(folder) catch e {
    for text in state.unsaved_files() { Console.print(text) }
    fail error.other("can't save the sheet, so it's printed above: {e}")
  }

  ending
}

fn main() -> u8 {
  options = cli.read<Options>("overtime") catch e { return cli.report(e) }
  ending = run(options) catch e { return io.report(1, "overtime: {e}") }
  match ending {
    :quit => 0
    :interrupted => 130  // as a shell reports Ctrl-C
  }
}
