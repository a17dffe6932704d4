// Works out a whole sheet: what's wrong with each row or how it's paid, and each person's totals.
import unicode
import ./entry { Column, Entry, Incomplete }
import ./pay
import ./rules { Rules }
import ./share { PaidShift, Shares }
import ./shift { Shift, Span }
import ./week { Week }

// What a shift overlaps: a row of this sheet, or a shift on the sheet of the week before or after.
pub type Clash = row(Size) | other_week(Span)

// The shifts on the sheets next to this one, by `Entry.person_key`. The last night of a week can
// run into the next, where its minutes mustn't be paid again.
pub data Neighbors { spans: Map<Text, List<Span>> = Map() }

pub fn Neighbors.add(edit self, entries: [Entry], days: Week) {
  for typed in entries {
    // An incomplete row holds back its own week's export, and is compared once it's fixed.
    found = typed.shift(days) catch _ { continue }
    @spans.get_or_insert(typed.person_key(), []).push(found.span)
  }
}

pub type Outcome = blank | incomplete(Incomplete) | overlaps(Clash) | paid(PaidShift)

pub fn Outcome.is_problem(self) -> Bool {
  match self {
    :blank | :paid(_) => false
    :incomplete(_) | :overlaps(_) => true
  }
}

pub fn Outcome.column_to_fix(self) -> Column? {
  match self {
    :blank | :paid(_) => none
    :incomplete(problem) => problem.column
    :overlaps(_) => :start
  }
}

// Rows that have problems aren't in `paid_rows` or `shares`.
pub data Person {
  name: Text,
  // The row of each of the shares' shifts.
  paid_rows: List<Size>,
  problem_count: Size,
  shares: Shares,
}

// `outcomes` has an item for each row, and `people` goes by `Entry.person_key`.
pub type Review { pub readonly outcomes: List<Outcome>, pub readonly people: Map<Text, Person> }

pub fn Review.of(
  entries: [Entry],
  days: Week,
  rules: Rules,
  neighbors: Neighbors = Neighbors {},
) -> Review {
  var outcomes = List.filled(entries.size, Outcome.blank), people = Map<Text, Person>()
  var rows_by_person = Map<Text, List<Size>>()
  for row, typed in entries {
    if not typed.is_blank() {
      rows_by_person.get_or_insert(typed.person_key(), []).push(row)
    }
  }

  for key, rows in rows_by_person {
    complete = read_rows(entries, rows, days, edit outcomes)
    clear = without_overlaps(complete, neighbors.spans.get(key) else [], edit outcomes)
    shares = pay_rows(clear, days, rules, edit outcomes)
    if key.is_empty() { continue }

    people[key] = Person {
      name: unicode.words(entries[rows[0]].name).join(" "),
      paid_rows: clear.map(placed => placed.row),
      problem_count: rows.size - clear.size,
      shares,
    }
  }

  Review { outcomes, people }
}

pub fn Review.problem_count(self) -> Int { @outcomes.count(outcome => outcome.is_problem()) }

data RowShift { row: Size, shift: Shift }

spec fn start_in_order(shifts: [RowShift]) -> Bool {
  every later in 0..shifts.size {
    every earlier in 0..later {
      shifts[earlier].shift.span.start <= shifts[later].shift.span.start
    }
  }
}

spec fn have_sound_breaks(shifts: [RowShift]) -> Bool {
  every placed in shifts { shift.lie_apart_in(placed.shift.breaks, placed.shift.span) }
}

// Returns the shifts of those rows that are complete, and marks the others.
fn read_rows(
  entries: [Entry],
  rows: [Size],
  days: Week,
  edit outcomes: [Outcome],
) -> List<RowShift> {
  claim start_in_order(result)
  claim have_sound_breaks(result)

  var complete = List<RowShift>()
  for row in rows {
    found = entries[row].shift(days) catch problem {
      outcomes[row] = :incomplete(problem)
      continue
    }

    complete.push(RowShift { row, shift: found })
  }

  complete.sorted_by(placed => placed.shift.span.start)
}

// Returns the shifts that overlap no other, and marks the rest. Neither of two that overlap is
// paid, since there's no telling which is right.
fn without_overlaps(
  shifts: [RowShift],
  elsewhere: [Span],
  edit outcomes: [Outcome],
) -> List<RowShift> {
  proved require start_in_order(shifts)
  claim pay.follow_each_other(result.map(placed => placed.shift))
  claim every placed in result { shifts.has(placed) }

  var clear = List<RowShift>()
  for index, placed in shifts {
    // A shift that's kept overlaps none that starts later, so it ends before they all start.
    invariant every kept in clear {
      every later in index..shifts.size { kept.shift.span.end <= shifts[later].shift.span.start }
    }

    if first_overlap(shifts, index) is some(other) {
      outcomes[placed.row] = :overlaps(:row(shifts[other].row))
    } else if elsewhere.first_where(span => span.overlaps(placed.shift.span)) is some(span) {
      outcomes[placed.row] = :overlaps(:other_week(span))
    } else {
      clear.push(placed)
    }
  }

  clear
}

fn first_overlap(shifts: [RowShift], index: Size) -> Size? {
  require index < shifts.size
  claim (result is none) == every other in 0..shifts.size {
    other == index or not shifts[other].shift.span.overlaps(shifts[index].shift.span)
  }

  span = shifts[index].shift.span
  for other, placed in shifts {
    if other != index and placed.shift.span.overlaps(span) { return other }
  }

  none
}

// Divides one person's shifts, and stores each row's share.
fn pay_rows(clear: [RowShift], days: Week, rules: Rules, edit outcomes: [Outcome]) -> Shares {
  proved require pay.follow_each_other(clear.map(placed => placed.shift))
  proved require have_sound_breaks(clear)

  shares = Shares.of(clear.map(placed => placed.shift), days, rules)
  for index, placed in clear { outcomes[placed.row] = :paid(shares.shifts[index]) }
  shares
}
