// The file of the shop's wages. They hold for every week, so it's beside the sheets.
import error
import io
import json { Json }
import time { Date }
import ./archive
import ./money { Hourly }
import ./names
import ./wages { Wage, Wages }

const file_name = "wages.json"

pub data WageFile { wages: List<Wage> }

pub WageFile is Json { is_saved = true }

// `is_in_file` is false after a failed save, which may or may not have replaced the file.
pub type StoredWages { pub readonly wages: Frozen<Wages>, is_in_file: Bool }

pub fn load(folder: Path) -> StoredWages {
  contents = archive.read_if_there("{folder}/{file_name}") else {
    if has_had_wages(folder) {
      fail error.other(
        "{file_name} is missing. Put it back, or to start with none, write \{\"wages\": []} in it"
      )
    }

    return StoredWages { wages: Frozen.of(Wages.empty()), is_in_file: false }
  }

  file = json.decode_saved<WageFile>(contents) catch problem {
    fail error.other("{file_name} isn't a list of wages: {problem}")
  }

  if file.wages.any(wage => wage.person_key().is_empty()) {
    fail error.other("{file_name} isn't a list of wages: one has no name")
  }

  listed = Wages.of(without_twins(file.wages)) catch duplicate {
    fail error.other("{file_name} isn't a list of wages: {duplicate}")
  }

  StoredWages { wages: Frozen.of(listed), is_in_file: true }
}

// An earlier version let her give the same wage to two spellings of a name, and that's now one
// wage. Any other second wage from a date is left in, to be refused.
fn without_twins(listed: [Wage]) -> List<Wage> {
  var kept = List<Wage>(), amounts = Set<(Text, Date, Hourly)>(), spellings = Set<(Text, Date)>()
  for wage in listed {
    is_new_amount = amounts.add((wage.person_key(), wage.from, wage.hourly))
    is_new_spelling = spellings.add((names.legacy_key(wage.name), wage.from))
    if is_new_amount or not is_new_spelling { kept.push(wage) }
  }

  kept
}

// A sheet that can't be read only holds back the weeks that need it, so it's passed over here.
fn has_had_wages(folder: Path) -> Bool {
  for first_day in archive.saved_weeks(folder) {
    sheet = archive.load(folder, first_day) catch _ { continue }
    if sheet?.shop_has_wages == true { return true }
  }

  false
}

fn to_json(listed: Wages) -> Text {
  json.pretty(json.encode(WageFile { wages: listed.list })) + "\n"
}

// Returns what the file should hold for these wages, if it may not. A shop that has none needs no
// file.
pub fn StoredWages.unsaved(self, listed: Wages) -> Text? {
  is_kept = @wages.list == listed.list and (@is_in_file or listed.list.is_empty())
  if is_kept { none } else { to_json(listed) }
}

// Makes these the shop's wages, and writes the file unless it already has them.
pub fn StoredWages.save(edit self, folder: Path, listed: Frozen<Wages>) {
  claim @wages.list == listed.list and @is_in_file == succeeds
  claim if succeeds {
    (old @is_in_file and (old @wages).list == listed.list) or io.save returned _
  }

  if @is_in_file and @wages.list == listed.list { return }
  (@wages, @is_in_file) = (listed, false)
  io.save("{folder}/{file_name}", to_json(listed))
  @is_in_file = true
}
