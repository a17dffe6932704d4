// The shop's folder, which has a sheet for each week and its export, named after its first day.
import io
import json { Json }
import time { Date }
import ./borrowing
import ./entry { Entry }
import ./payroll { Report }
import ./rules { Night, Rates, Rules }
import ./week { FirstDay }

// The rules that belong to a week. Only a sheet from before the shop had one list of holidays has
// `old_holidays`.
pub data WeekRules {
  daily_threshold: Size?,
  weekly_threshold: Size?,
  night: Night?,
  rates: Rates? = none,
  old_holidays: List<Date>? = none,
}

pub WeekRules is Json { old_holidays as "holidays" }

pub fn WeekRules.of(all: Rules) -> WeekRules {
  WeekRules {
    daily_threshold: all.daily_threshold,
    weekly_threshold: all.weekly_threshold,
    night: all.night,
    rates: all.rates,
  }
}

pub fn WeekRules.with_holidays(self, holidays: List<Date>) -> Rules {
  Rules {
    daily_threshold: @daily_threshold,
    weekly_threshold: @weekly_threshold,
    night: @night,
    holidays,
    rates: @rates,
  }
}

pub data Sheet {
  rules: WeekRules,
  entries: List<Entry>,
  // See src/borrowing.stet. A sheet from before there was borrowing has its own.
  borrows_rules: Bool = false,
  // This tells a folder that has lost its file of wages from one that never had any.
  shop_has_wages: Bool = false,
}

pub Sheet is Json { is_saved = true }

pub data Damaged { first_day: FirstDay, problem: json.Error }

pub Damaged is Shown {
  fn text(self) -> LogLine { "{file_name(@first_day)} isn't a time sheet: {@problem}" }
}

pub fn file_name(first_day: FirstDay) -> Text { "{first_day}.json" }

fn sheet_path(folder: Path, first_day: FirstDay) -> Path { "{folder}/{file_name(first_day)}" }

// Returns the first day of each week that has a sheet, in order.
pub fn saved_weeks(folder: Path) -> List<FirstDay> {
  io.list_names(folder)
    .filter_map(name => FirstDay.of(try Date.parse(try name.strip_suffix(".json"))))
}

pub fn read_if_there(path: Path) -> List<u8>? {
  io.read(path) catch io.Error { reason: :missing, .. } { none }
}

pub fn load(folder: Path, first_day: FirstDay) -> Sheet? {
  contents = try read_if_there(sheet_path(folder, first_day))
  var sheet = json.decode_saved<Sheet>(contents) catch problem {
    fail Damaged { first_day, problem }
  }

  if borrowing.is_ended_by_rows(sheet.entries) { sheet.borrows_rules = false }
  sheet
}

pub fn load_or_start(folder: Path, first_day: FirstDay) -> Sheet {
  if load(folder, first_day) is some(sheet) and not sheet.borrows_rules { return sheet }
  Sheet { rules: borrow_rules(folder, first_day), entries: [], borrows_rules: true }
}

fn borrow_rules(folder: Path, first_day: FirstDay) -> WeekRules {
  for lender in borrowing.lenders(first_day, saved_weeks(folder)) {
    if load(folder, lender) is some(sheet) and not sheet.borrows_rules { return sheet.rules }
  }

  WeekRules.of(Rules.usual())
}

pub fn Sheet.to_json(self) -> Text { json.pretty(json.encode(self)) + "\n" }

pub fn save(folder: Path, first_day: FirstDay, sheet: Sheet) {
  claim if succeeds { io.save returned _ }

  io.save(sheet_path(folder, first_day), sheet.to_json())
}

pub fn payroll_name(first_day: FirstDay) -> Text { "{first_day}-payroll.csv" }

pub fn load_payroll(folder: Path, first_day: FirstDay) -> List<u8>? {
  read_if_there("{folder}/{payroll_name(first_day)}")
}

pub fn save_payroll(folder: Path, report: Report) {
  claim before io.save(_, contents, _) { contents == report.csv.bytes }
  claim if succeeds { io.save returned _ }

  io.save("{folder}/{payroll_name(report.first_day)}", report.csv)
}
