// Connects the screen to the shop's folder: opens a week, and saves it as it changes.
import zone { Zone }
import extra/term_ui as ui
import ./app { App }
import ./archive { Sheet }
import ./payroll { Report }
import ./review { Neighbors }
import ./view
import ./week { FirstDay, Week }

const save_interval = 500ms

pub type Office {
  app: App,
  // What opening this week again would give. It's none after a failed save, which may or may not
  // have replaced the file.
  saved: Sheet?,
  local: Frozen<Zone>,
}

pub fn Office.open(folder: Path, first_day: FirstDay, take local: Zone) -> Office {
  sheet = archive.load_or_start(folder, first_day)
  neighbors = load_neighbors(folder, first_day, local)
  var opened = App.new(Week.new(first_day, local), sheet.rules, sheet.entries, neighbors)
  opened.exported = archive.load_payroll(folder, first_day)
  Office { app: opened, saved: sheet, local: Frozen.of(local) }
}

fn load_neighbors(folder: Path, first_day: FirstDay, local: Zone) -> Neighbors {
  var neighbors = Neighbors {}
  for weeks in [-1, 1] {
    other = week.weeks_after(first_day, weeks) else continue
    sheet = archive.load(folder, other) else continue
    neighbors.add(sheet.entries, Week.new(other, local))
  }

  neighbors
}

pub fn Office.ask_for_settings(edit self) { @app.open(:settings) }

pub fn Office.sheet(self) -> Sheet { Sheet { rules: @app.rules, entries: @app.grid.entries } }

fn Office.is_saved(self) -> Bool {
  @saved is some(sheet) and sheet.rules == @app.rules and sheet.entries == @app.grid.entries
}

pub fn Office.save(edit self, folder: Path) {
  if @is_saved() { return }
  @saved = none
  archive.save(folder, @app.days.first_day, @sheet())
  (@saved, @app.save_failure) = (@sheet(), none)
}

// Returns false, and says why on the screen, if the sheet couldn't be saved.
fn Office.try_save(edit self, folder: Path) -> Bool {
  @save(folder) catch e {
    @app.save_failure = "{e}"
    return false
  }

  true
}

// The sheet is saved first, so that payroll never gets totals whose rows could still be lost.
fn Office.export(edit self, folder: Path, report: Report) {
  {
    @save(folder)
    archive.save_payroll(folder, report)
  } catch e {
    @app.export_failure = "{e}"
    return
  }

  (@app.exported, @app.export_failure) = (copy report.csv.bytes, none)
}

// Moves on by so many weeks, unless that would lose this week's rows.
fn Office.turn(edit self, folder: Path, weeks: Int) {
  if not @try_save(folder) { return }
  first_day = week.weeks_after(@app.days.first_day, weeks) else return
  self = Office.open(folder, first_day, copy @local) catch e {
    @app.dialog = :message("That week can't be opened: {e}")
    return
  }
}

// One pass of the screen.
pub fn Office.show(edit self, folder: Path) {
  match view.show(edit @app) {
    none => {}
    some(:export(report)) => @export(folder, report)
    some(:turn(weeks)) => @turn(folder, weeks)
    some(:quit) => if @try_save(folder) { ui.quit() }
  }

  if not @is_saved() and ui.every("save", save_interval) { _ = @try_save(folder) }
}
