// The file of the shop's holidays. They hold for every week, so it's beside the sheets.
import error
import io
import json { Json }
import time { Date }
import ./archive

const file_name = "holidays.json"

pub data HolidayFile { holidays: List<Date> }

pub HolidayFile is Json { is_saved = true }

// `is_in_file` is false after a failed save, which may or may not have replaced the file.
pub type StoredHolidays { pub readonly dates: List<Date>, is_in_file: Bool }

pub fn load(folder: Path) -> StoredHolidays {
  contents = archive.read_if_there("{folder}/{file_name}")
    else return StoredHolidays { dates: listed_on_sheets(folder), is_in_file: false }
  file = json.decode_saved<HolidayFile>(contents) catch problem {
    fail error.other("{file_name} isn't a list of holidays: {problem}")
  }

  StoredHolidays { dates: file.holidays, is_in_file: true }
}

// A folder from before there was a file has all the holidays that any of its sheets lists.
fn listed_on_sheets(folder: Path) -> List<Date> {
  var dates = Set<Date>()
  for first_day in archive.saved_weeks(folder) {
    sheet = archive.load(folder, first_day) else continue

    // A newer sheet is only saved after the file, so that's been lost. The lists that are left may
    // lack a holiday, or have one that was removed.
    listed = sheet.rules.old_holidays else fail error.other(
      "{file_name} is missing. Put it back, or to start with none, write \{\"holidays\": []} in it"
    )
    dates.extend(listed)
  }

  dates.keys().sorted()
}

fn to_json(dates: List<Date>) -> Text {
  json.pretty(json.encode(HolidayFile { holidays: dates })) + "\n"
}

// Returns what the file should hold for these holidays, if it may not.
pub fn StoredHolidays.unsaved(self, dates: List<Date>) -> Text? {
  if @is_in_file and @dates == dates { none } else { to_json(dates) }
}

// Makes these the shop's holidays, and writes the file unless it already has them.
pub fn StoredHolidays.save(edit self, folder: Path, dates: List<Date>) {
  claim @dates == dates and @is_in_file == succeeds
  claim if succeeds {
    (old @is_in_file and old @dates == dates) or io.save returned _
  }

  if @is_in_file and @dates == dates { return }
  (@dates, @is_in_file) = (dates, false)
  io.save("{folder}/{file_name}", to_json(dates))
  @is_in_file = true
}
