// Connects the screen to the shop's folder: opens a week, and saves it as it changes.
import zone { Zone }
import extra/term_ui as ui
import ./app { App }
import ./archive { Sheet, WeekRules }
import ./entry { Entry }
import ./holiday_file { StoredHolidays }
import ./review { Neighbors }
import ./rules { Rules }
import ./view
import ./wage_file { StoredWages }
import ./wages { Wage }
import ./week { FirstDay, Week }

const save_interval = 500ms

// All that the manager has typed for a week.
data Typed { rules: Rules, borrows_rules: Bool, wages: List<Wage>, entries: List<Entry> }

fn Typed.of(state: App) -> Typed {
  Typed {
    rules: state.rules,
    borrows_rules: state.borrows_rules,
    wages: state.wages.list,
    entries: state.grid.entries,
  }
}

pub type Office {
  app: App,
  // What opening this week again would give. It's none after a failed save, which may or may not
  // have replaced the files.
  saved: Typed?,
  // As they were last loaded or saved. The App has any change since.
  stored_holidays: StoredHolidays,
  stored_wages: StoredWages,
  local: Frozen<Zone>,
}

pub fn Office.open(
  folder: Path,
  first_day: FirstDay,
  take stored_holidays: StoredHolidays,
  take stored_wages: StoredWages,
  take local: Zone,
) -> Office {
  // Whatever its sheet says, the week is worked out by the shop's holidays and wages.
  claim if succeeds { result.app.rules.holidays == stored_holidays.dates }
  claim if succeeds { result.app.wages.list == stored_wages.wages.list }

  // A week that's opened with a row has its own rules.
  claim if succeeds and result.app.borrows_rules {
    every typed in result.app.grid.entries { typed.is_blank() }
  }

  sheet = archive.load_or_start(folder, first_day)
  rules = sheet.rules.with_holidays(stored_holidays.dates)
  neighbors = load_neighbors(folder, first_day, local)
  days = Week.new(first_day, local)
  var opened =
    App.new(days, rules, sheet.entries, neighbors, stored_wages.wages, sheet.borrows_rules)
  opened.exported = archive.load_payroll(folder, first_day)
  Office {
    saved: Typed.of(opened),
    app: opened,
    stored_holidays,
    stored_wages,
    local: Frozen.of(local),
  }
}

fn load_neighbors(folder: Path, first_day: FirstDay, local: Zone) -> Neighbors {
  var neighbors = Neighbors {}
  for weeks in [-1, 1] {
    other = week.weeks_after(first_day, weeks) else continue
    sheet = archive.load(folder, other) else continue
    neighbors.add(sheet.entries, Week.new(other, local))
  }

  neighbors
}

pub fn Office.ask_for_settings(edit self) { @app.open(:settings) }

fn Office.sheet(self) -> Sheet {
  Sheet {
    borrows_rules: @app.borrows_rules,
    rules: WeekRules.of(@app.rules),
    entries: @app.grid.entries,
    shop_has_wages: not @app.wages.list.is_empty(),
  }
}

// Returns what a failed save should have written: the sheet, and each of the shop's files that may
// be out of date.
pub fn Office.unsaved_files(self) -> List<Text> {
  var files: List<Text> = [@sheet().to_json()]
  if @stored_holidays.unsaved(@app.rules.holidays) is some(text) { files.push(text) }
  if @stored_wages.unsaved(@app.wages) is some(text) { files.push(text) }
  files
}

fn Office.is_saved(self) -> Bool {
  // The claims about saving rest on this: any change to a row, a setting or a wage is yet to be
  // saved.
  claim result
    == (@saved == Typed {
      rules: @app.rules,
      borrows_rules: @app.borrows_rules,
      wages: @app.wages.list,
      entries: @app.grid.entries,
    })

  @saved is some(typed)
    and typed.rules == @app.rules
    and typed.borrows_rules == @app.borrows_rules
    and typed.wages == @app.wages.list
    and typed.entries == @app.grid.entries
}

// The sheet is saved even if only the holidays or the wages have changed, since a new folder's
// first sheet is what records the day on which its weeks start.
pub fn Office.save(edit self, folder: Path) {
  // Saving an older sheet drops its own list, which may be the only record of a holiday.
  claim before archive.save(_, _, _) { StoredHolidays.save returned _ }

  // A sheet never says that the shop has wages before their file does.
  claim before archive.save(_, _, _) { StoredWages.save returned _ }

  // What's saved is what's on the screen, and it only counts as saved once all the saves have
  // worked.
  claim before StoredWages.save(_, _, listed) { listed.list == (old @app.wages).list }
  claim before StoredHolidays.save(_, _, dates) { dates == old @app.rules.holidays }
  claim before archive.save(_, first_day, sheet) {
    first_day == old @app.days.first_day
      and sheet.entries == old @app.grid.entries
      and sheet.rules.with_holidays(old @app.rules.holidays) == old @app.rules
      and sheet.borrows_rules == old @app.borrows_rules
  }

  claim @is_saved() == succeeds
  claim if succeeds { (old self).is_saved() or archive.save returned _ }

  if @is_saved() { return }
  @saved = none
  @stored_holidays.save(folder, @app.rules.holidays)
  @stored_wages.save(folder, @app.wages)
  archive.save(folder, @app.days.first_day, @sheet())
  @saved = Typed.of(@app)
  @app.save_failure = none
}

// Returns false, and says why on the screen, if any of the files couldn't be saved.
fn Office.try_save(edit self, folder: Path) -> Bool {
  claim result == @is_saved()
  claim result or @app.save_failure is not none

  @save(folder) catch e {
    @app.save_failure = "{e}"
    return false
  }

  true
}

// The sheet is saved first, so that payroll never gets totals whose rows could still be lost.
fn Office.export(edit self, folder: Path) {
  claim before archive.save_payroll(_, written) {
    written == (old @app).report() and Office.save returned _
  }

  // The screen doesn't say that the totals were exported unless they were.
  claim @app.exported == old @app.exported or archive.save_payroll returned _

  // A week that's exported with a row stops borrowing its rules, and no other export ends that.
  claim @app.borrows_rules
    == (old @app.borrows_rules
      and not (archive.save_payroll returned _
        and any typed in @app.grid.entries { not typed.is_blank() }))

  report = @app.report() else return
  {
    @save(folder)
    archive.save_payroll(folder, report)
  } catch e {
    @app.export_failure = "{e}"
    return
  }

  @app.record_export(report)
}

// Moves on by so many weeks, unless that would lose this week's rows.
fn Office.turn(edit self, folder: Path, weeks: Int) {
  claim before Office.open(_, _, _, _, _) { last Office.try_save returned true }

  if not @try_save(folder) { return }
  first_day = week.weeks_after(@app.days.first_day, weeks) else return
  self = Office.open(
    folder,
    first_day,
    copy @stored_holidays,
    copy @stored_wages,
    copy @local,
  ) catch e {
    @app.dialog = :message("That week can't be opened: {e}")
    return
  }
}

// One pass of the screen.
pub fn Office.show(edit self, folder: Path) {
  claim before ui.quit() { last Office.try_save returned true }

  match view.show(edit @app) {
    none => {}
    some(:export) => @export(folder)
    some(:turn(weeks)) => @turn(folder, weeks)
    some(:quit) => if @try_save(folder) { ui.quit() }
  }

  if not @is_saved() and ui.every("save", save_interval) { _ = @try_save(folder) }
}
