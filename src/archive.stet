// The shop's folder, which has a sheet for each week and its export, named after its first day.
import io
import json { Json }
import time { Date }
import ./entry { Entry }
import ./payroll { Report }
import ./rules { Night, Rates, Rules }
import ./week { FirstDay }

// Each week has its own thresholds, night hours and rates, so that new ones don't change a week
// that's been paid. Only a sheet from before the shop had one list of holidays has `old_holidays`.
pub data WeekRules {
  daily_threshold: Size?,
  weekly_threshold: Size?,
  night: Night?,
  rates: Rates? = none,
  old_holidays: List<Date>? = none,
}

pub WeekRules is Json { old_holidays as "holidays" }

pub fn WeekRules.of(all: Rules) -> WeekRules {
  WeekRules {
    daily_threshold: all.daily_threshold,
    weekly_threshold: all.weekly_threshold,
    night: all.night,
    rates: all.rates,
  }
}

pub fn WeekRules.with_holidays(self, holidays: List<Date>) -> Rules {
  Rules {
    daily_threshold: @daily_threshold,
    weekly_threshold: @weekly_threshold,
    night: @night,
    holidays,
    rates: @rates,
  }
}

// The rules are borrowed until they're changed on this week, or it's opened or exported with a row.
// A sheet that's left with a row is settled by that row, until it's next opened.
pub data Sheet {
  rules: WeekRules,
  entries: List<Entry>,
  borrows_rules: Bool = false,
  // This tells a folder that has lost its file of wages from one that never had any.
  shop_has_wages: Bool = false,
}

pub Sheet is Json { is_saved = true }

pub data Damaged { first_day: FirstDay, problem: json.Error }

pub Damaged is Shown {
  fn text(self) -> LogLine { "{file_name(@first_day)} isn't a time sheet: {@problem}" }
}

pub fn file_name(first_day: FirstDay) -> Text { "{first_day}.json" }

fn sheet_path(folder: Path, first_day: FirstDay) -> Path { "{folder}/{file_name(first_day)}" }

// Returns the first day of each week that has a sheet, in order.
pub fn saved_weeks(folder: Path) -> List<FirstDay> {
  io.list_names(folder)
    .filter_map(name => FirstDay.of(try Date.parse(try name.strip_suffix(".json"))))
}

pub fn read_if_there(path: Path) -> List<u8>? {
  io.read(path) catch io.Error { reason: :missing, .. } { none }
}

pub fn load(folder: Path, first_day: FirstDay) -> Sheet? {
  contents = try read_if_there(sheet_path(folder, first_day))
  json.decode_saved<Sheet>(contents) catch problem { fail Damaged { first_day, problem } }
}

// A sheet may have been saved for no more than a holiday, a wage or a stray key, and the rules of
// that day mustn't then outlast a later change.
pub fn Sheet.is_settled(self) -> Bool {
  not @borrows_rules or @entries.any(typed => not typed.is_blank())
}

// Until a week is settled, it has the rules of the last settled one before it, or else the next.
pub fn load_or_start(folder: Path, first_day: FirstDay) -> Sheet {
  if load(folder, first_day) is some(sheet) and sheet.is_settled() { return sheet }
  Sheet { rules: borrow_rules(folder, first_day), entries: [], borrows_rules: true }
}

fn borrow_rules(folder: Path, first_day: FirstDay) -> WeekRules {
  weeks = saved_weeks(folder)
  earlier = weeks.filter(other => other < first_day).reversed()
  for other in earlier + weeks.filter(other => other > first_day) {
    if load(folder, other) is some(sheet) and sheet.is_settled() { return sheet.rules }
  }

  WeekRules.of(Rules.usual())
}

pub fn Sheet.to_json(self) -> Text { json.pretty(json.encode(self)) + "\n" }

pub fn save(folder: Path, first_day: FirstDay, sheet: Sheet) {
  claim if succeeds { io.save returned _ }

  io.save(sheet_path(folder, first_day), sheet.to_json())
}

pub fn payroll_name(first_day: FirstDay) -> Text { "{first_day}-payroll.csv" }

pub fn load_payroll(folder: Path, first_day: FirstDay) -> List<u8>? {
  read_if_there("{folder}/{payroll_name(first_day)}")
}

pub fn save_payroll(folder: Path, report: Report) {
  claim before io.save(_, contents, _) { contents == report.csv.bytes }
  claim if succeeds { io.save returned _ }

  io.save("{folder}/{payroll_name(report.first_day)}", report.csv)
}
