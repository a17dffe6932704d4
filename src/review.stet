// Works out a whole sheet: what's wrong with each row or how it's paid, and each person's totals.
import unicode
import ./entry { Column, Entry, Incomplete }
import ./pay
import ./rules { Rules }
import ./share { PaidShift, Shares }
import ./shift { Shift, Span }
import ./week { Week }

// What a shift overlaps: a row of this sheet, or a shift on the sheet of the week before or after.
pub type Clash = row(Size) | other_week(Span)

// The shifts on the sheets next to this one, by `Entry.person_key`. The last night of a week can
// run into the next, where its minutes mustn't be paid again.
pub data Neighbors { spans: Map<Text, List<Span>> = Map() }

pub fn Neighbors.add(edit self, entries: [Entry], days: Week) {
  for typed in entries {
    // An incomplete row holds back its own week's export, and is compared once it's fixed.
    found = typed.shift(days) catch _ { continue }
    @spans.get_or_insert(typed.person_key(), []).push(found.span)
  }
}

pub type Outcome = blank | incomplete(Incomplete) | overlaps(Clash) | paid(PaidShift)

pub fn Outcome.is_problem(self) -> Bool {
  match self {
    :blank | :paid(_) => false
    :incomplete(_) | :overlaps(_) => true
  }
}

pub fn Outcome.column_to_fix(self) -> Column? {
  match self {
    :blank | :paid(_) => none
    :incomplete(problem) => problem.column
    :overlaps(_) => :start
  }
}

// Rows that have problems aren't in `paid_rows` or `shares`.
pub data Person {
  name: Text,
  // The row of each of the shares' shifts.
  paid_rows: List<Size>,
  problem_count: Size,
  shares: Shares,
}

// `outcomes` has an item for each row, and `people` goes by `Entry.person_key`.
pub type Review { pub readonly outcomes: List<Outcome>, pub readonly people: Map<Text, Person> }

spec fn is_of(typed: Entry, key: Str) -> Bool { not typed.is_blank() and typed.person_key() == key }

spec fn reads_as(typed: Entry, days: Week, worked: Shift) -> Bool {
  if typed.shift(days) returns found { found == worked } else { false }
}

// Whether this row is complete, and its shift shares a minute with the span.
spec fn meets(typed: Entry, days: Week, span: Span) -> Bool {
  if typed.shift(days) returns found { found.span.overlaps(span) } else { false }
}

// Whether a row of this person's has the outcome that it should. Only one kind can be right, so a
// complete row that overlaps nothing has to be paid.
spec fn is_right(
  outcome: Outcome,
  row: Size,
  key: Str,
  entries: [Entry],
  days: Week,
  elsewhere: [Span],
) -> Bool {
  if row >= entries.size { return false }
  match outcome {
    :blank => false
    :incomplete(problem) => entries[row].shift(days) fails found and found == problem
    :overlaps(:other_week(span)) => elsewhere.has(span) and meets(entries[row], days, span)
    :overlaps(:row(other)) => other != row
      and other < entries.size
      and is_of(entries[other], key)
      and if entries[row].shift(days) returns own {
        meets(entries[other], days, own.span)
      } else {
        false
      }
    :paid(paid) => reads_as(entries[row], days, paid.shift)
      and (every span in elsewhere { not span.overlaps(paid.shift.span) })
      and every other, typed in entries {
        other == row or not is_of(typed, key) or not meets(typed, days, paid.shift.span)
      }
  }
}

// Whether this person has the shift of each of their rows that's paid, and no other.
spec fn Person.has_paid_rows(self, key: Str, entries: [Entry], outcomes: [Outcome]) -> Bool {
  outcomes.size == entries.size
    and @paid_rows.size == @shares.shifts.size
    and (every row, typed in entries {
      if is_of(typed, key) and outcomes[row] is :paid(_) { @paid_rows.has(row) }
    })
    and every index, row in @paid_rows {
      row < entries.size
        and is_of(entries[row], key)
        and outcomes[row] is :paid(paid)
        and paid == @shares.shifts[index]
    }
}

pub fn Review.of(
  entries: [Entry],
  days: Week,
  rules: Rules,
  neighbors: Neighbors = Neighbors {},
) -> Review {
  claim result.outcomes.size == entries.size
  claim every row, typed in entries {
    key = typed.person_key()
    if typed.is_blank() {
      result.outcomes[row] is :blank
    } else {
      is_right(result.outcomes[row], row, key, entries, days, neighbors.spans.get(key) else [])
    }
  }

  // No row is paid on the screen and then left out of everyone's totals.
  claim every row, typed in entries {
    if result.outcomes[row] is :paid(_) { result.people.has(typed.person_key()) }
  }

  claim every key, person in result.people { unicode.name_key(person.name) == key }
  claim every key, person in result.people {
    person.has_paid_rows(key, entries, result.outcomes) and person.shares.follow(days, rules)
  }

  var outcomes = List.filled(entries.size, Outcome.blank), people = Map<Text, Person>()
  groups = rows_by_person(entries)
  for key, rows in groups {
    invariant every row, typed in entries {
      own = typed.person_key()
      if typed.is_blank() {
        outcomes[row] is :blank
      } else {
        _rest.has(own)
          or (is_right(outcomes[row], row, own, entries, days, neighbors.spans.get(own) else [])
            and (people.has(own) or outcomes[row] is not :paid(_)))
      }
    }

    invariant every done, person in people { unicode.name_key(person.name) == done }
    invariant every done, person in people {
      not _rest.has(done)
        and person.has_paid_rows(done, entries, outcomes)
        and person.shares.follow(days, rules)
    }

    person = review_person(
      key,
      rows,
      entries,
      days,
      rules,
      neighbors.spans.get(key) else [],
      edit outcomes,
    )
    if not key.is_empty() { people[key] = person }
  }

  Review { outcomes, people }
}

spec fn are_rows_of(rows: [Size], key: Str, entries: [Entry]) -> Bool {
  (every later in 0..rows.size {
    every earlier in 0..later { rows[earlier] < rows[later] }
  })
    and (every row in rows { row < entries.size and is_of(entries[row], key) })
    and every row, typed in entries {
      if is_of(typed, key) { rows.has(row) }
    }
}

fn rows_by_person(entries: [Entry]) -> Map<Text, List<Size>> {
  claim every typed in entries { typed.is_blank() or result.has(typed.person_key()) }
  claim every key, rows in result { are_rows_of(rows, key, entries) }

  var groups = Map<Text, List<Size>>()
  for row, typed in entries {
    invariant every done in entries[..row] { done.is_blank() or groups.has(done.person_key()) }
    invariant every key, rows in groups { are_rows_of(rows, key, entries[..row]) }

    if not typed.is_blank() { groups.get_or_insert(typed.person_key(), []).push(row) }
  }

  groups
}

// Stores the outcomes of one person's rows. `elsewhere` has their shifts in the neighboring weeks.
fn review_person(
  key: Str,
  rows: [Size],
  entries: [Entry],
  days: Week,
  rules: Rules,
  elsewhere: [Span],
  edit outcomes: [Outcome],
) -> Person {
  proved require outcomes.size == entries.size and are_rows_of(rows, key, entries)
  claim every row, typed in entries {
    if is_of(typed, key) {
      is_right(outcomes[row], row, key, entries, days, elsewhere)
    } else {
      identical(outcomes[row], (old outcomes)[row])
    }
  }

  claim result.has_paid_rows(key, entries, outcomes)
  claim result.shares.follow(days, rules)
  claim unicode.name_key(result.name) == key
  claim if key.is_empty() { result.paid_rows.is_empty() }

  complete = read_rows(entries, rows, days, edit outcomes)
  clear = without_overlaps(complete, elsewhere, edit outcomes)
  Person {
    name: entries[rows[0]].tidy_name(),
    paid_rows: clear.map(placed => placed.row),
    problem_count: rows.size - clear.size,
    shares: pay_rows(clear, days, rules, edit outcomes),
  }
}

pub fn Review.problem_count(self) -> Int { @outcomes.count(outcome => outcome.is_problem()) }

data RowShift { row: Size, shift: Shift }

spec fn start_in_order(shifts: [RowShift]) -> Bool {
  every later in 0..shifts.size {
    every earlier in 0..later {
      shifts[earlier].shift.span.start <= shifts[later].shift.span.start
    }
  }
}

spec fn have_sound_breaks(shifts: [RowShift]) -> Bool {
  every placed in shifts { shift.lie_apart_in(placed.shift.breaks, placed.shift.span) }
}

spec fn are_different_rows(shifts: [RowShift]) -> Bool {
  every later in 0..shifts.size {
    every earlier in 0..later { shifts[earlier].row != shifts[later].row }
  }
}

spec fn has_row(shifts: [RowShift], row: Int) -> Bool {
  any placed in shifts { placed.row == row }
}

// Returns the shifts of those rows that are complete, and marks the others.
fn read_rows(
  entries: [Entry],
  rows: [Size],
  days: Week,
  edit outcomes: [Outcome],
) -> List<RowShift> {
  proved require outcomes.size == entries.size and every row in rows { row < entries.size }
  proved require every later in 0..rows.size {
    every earlier in 0..later { rows[earlier] < rows[later] }
  }

  claim start_in_order(result) and are_different_rows(result)
  claim have_sound_breaks(result)
  claim every placed in result {
    placed.row < entries.size and not entries[placed.row].person_key().is_empty()
  }

  claim every placed in result {
    rows.has(placed.row) and reads_as(entries[placed.row], days, placed.shift)
  }

  claim every row in rows {
    has_row(result, row)
      or (outcomes[row] is :incomplete(problem)
        and entries[row].shift(days) fails found
        and found == problem)
  }

  claim every row in 0..entries.size {
    rows.has(row) or identical(outcomes[row], (old outcomes)[row])
  }

  var complete = List<RowShift>()
  for index, row in rows {
    invariant are_different_rows(complete)
    invariant every placed in complete {
      placed.row < entries.size and not entries[placed.row].person_key().is_empty()
    }

    invariant every placed in complete {
      rows[..index].has(placed.row) and reads_as(entries[placed.row], days, placed.shift)
    }

    found = entries[row].shift(days) catch problem {
      outcomes[row] = :incomplete(problem)
      continue
    }

    complete.push(RowShift { row, shift: found })
  }

  complete.sorted_by(placed => placed.shift.span.start)
}

spec fn is_clear(placed: RowShift, shifts: [RowShift], elsewhere: [Span]) -> Bool {
  (every span in elsewhere { not span.overlaps(placed.shift.span) }) and every other in shifts {
    other.row == placed.row or not other.shift.span.overlaps(placed.shift.span)
  }
}

spec fn names_a_clash(
  outcome: Outcome,
  placed: RowShift,
  shifts: [RowShift],
  elsewhere: [Span],
) -> Bool {
  match outcome {
    :overlaps(:other_week(span)) => elsewhere.has(span) and span.overlaps(placed.shift.span)
    :overlaps(:row(row)) => row != placed.row and any other in shifts {
      other.row == row and other.shift.span.overlaps(placed.shift.span)
    }
    else => false
  }
}

// Returns the shifts that overlap no other, and marks the rest. Neither of two that overlap is
// paid, since there's no telling which is right.
fn without_overlaps(
  shifts: [RowShift],
  elsewhere: [Span],
  edit outcomes: [Outcome],
) -> List<RowShift> {
  proved require start_in_order(shifts) and are_different_rows(shifts)
  proved require every placed in shifts { placed.row < outcomes.size }
  claim pay.follow_each_other(result.map(placed => placed.shift))
  claim are_different_rows(result)
  claim every placed in result { shifts.has(placed) and is_clear(placed, shifts, elsewhere) }
  claim every placed in shifts {
    result.has(placed) or names_a_clash(outcomes[placed.row], placed, shifts, elsewhere)
  }

  claim every row in 0..outcomes.size {
    has_row(shifts, row) or identical(outcomes[row], (old outcomes)[row])
  }

  var clear = List<RowShift>()
  for index, placed in shifts {
    // A shift that's kept overlaps none that starts later, so it ends before they all start.
    invariant every kept in clear {
      every later in index..shifts.size { kept.shift.span.end <= shifts[later].shift.span.start }
    }

    invariant every kept in clear {
      shifts[..index].has(kept) and is_clear(kept, shifts, elsewhere)
    }

    if first_overlap(shifts, index) is some(other) {
      outcomes[placed.row] = :overlaps(:row(shifts[other].row))
    } else if elsewhere.first_where(span => span.overlaps(placed.shift.span)) is some(span) {
      outcomes[placed.row] = :overlaps(:other_week(span))
    } else {
      clear.push(placed)
    }
  }

  clear
}

fn first_overlap(shifts: [RowShift], index: Size) -> Size? {
  require index < shifts.size
  claim (result is none) == every other in 0..shifts.size {
    other == index or not shifts[other].shift.span.overlaps(shifts[index].shift.span)
  }

  span = shifts[index].shift.span
  for other, placed in shifts {
    if other != index and placed.shift.span.overlaps(span) { return other }
  }

  none
}

// Divides one person's shifts, and stores each row's share.
fn pay_rows(clear: [RowShift], days: Week, rules: Rules, edit outcomes: [Outcome]) -> Shares {
  proved require pay.follow_each_other(clear.map(placed => placed.shift))
  proved require have_sound_breaks(clear) and are_different_rows(clear)
  proved require every placed in clear { placed.row < outcomes.size }
  claim result.follow(days, rules) and result.shifts.size == clear.size
  claim every index, placed in clear {
    outcomes[placed.row] is :paid(paid)
      and paid == result.shifts[index]
      and paid.shift == placed.shift
  }

  claim every row in 0..outcomes.size {
    has_row(clear, row) or identical(outcomes[row], (old outcomes)[row])
  }

  shares = Shares.of(clear.map(placed => placed.shift), days, rules)
  for index, placed in clear { outcomes[placed.row] = :paid(shares.shifts[index]) }
  shares
}
