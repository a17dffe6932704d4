// Connects the screen to the shop's folder: opens a week, and saves it as it changes.
import zone { Zone }
import extra/term_ui as ui
import ./app { App }
import ./archive { Sheet }
import ./view
import ./week { FirstDay, Week }

const save_interval = 500ms

pub type Office {
  app: App,
  // What opening this week again would give. It's none after a failed save, which may or may not
  // have replaced the file.
  saved: Sheet?,
}

pub fn Office.open(folder: Path, first_day: FirstDay, local: Zone) -> Office {
  sheet = archive.load_or_start(folder, first_day)
  Office { app: App.new(Week.new(first_day, local), sheet.rules, sheet.entries), saved: sheet }
}

pub fn Office.ask_for_settings(edit self) { @app.open(:settings) }

pub fn Office.sheet(self) -> Sheet { Sheet { rules: @app.rules, entries: @app.grid.entries } }

fn Office.is_saved(self) -> Bool {
  @saved is some(sheet) and sheet.rules == @app.rules and sheet.entries == @app.grid.entries
}

pub fn Office.save(edit self, folder: Path) {
  if @is_saved() { return }
  @saved = none
  archive.save(folder, @app.days.first_day, @sheet())
  @saved = @sheet()
}

// Returns false, and says why on the screen, if the sheet couldn't be saved.
fn Office.try_save(edit self, folder: Path) -> Bool {
  @save(folder) catch e {
    @app.save_failure = "{e}"
    return false
  }

  @app.save_failure = none
  true
}

// One pass of the screen.
pub fn Office.show(edit self, folder: Path) {
  match view.show(edit @app) {
    none => {}
    some(:quit) => if @try_save(folder) { ui.quit() }
  }

  if not @is_saved() and ui.every("save", save_interval) { _ = @try_save(folder) }
}
