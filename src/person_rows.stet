// The steps of a review for one person: reading their rows, finding overlaps, and paying the rest.
part of review

// Stores the outcomes of one person's rows. `elsewhere` has their shifts in the neighboring weeks.
fn review_person(
  key: Str,
  rows: [Size],
  entries: [Entry],
  days: Week,
  rules: Rules,
  own_wages: [Wage],
  elsewhere: [Span],
  edit outcomes: [Outcome],
) -> Person {
  proved require outcomes.size == entries.size and are_rows_of(rows, key, entries)
  claim every row, typed in entries {
    if is_of(typed, key) {
      is_right(outcomes[row], row, key, entries, days, elsewhere)
    } else {
      identical(outcomes[row], (old outcomes)[row])
    }
  }

  claim result.has_paid_rows(key, entries, outcomes)
  claim result.shares.follow(days, rules, own_wages)
  claim names.key_of_tidy(result.name) == key
  claim if key.is_empty() { result.paid_rows.is_empty() }

  complete = read_rows(entries, rows, days, edit outcomes)
  clear = without_overlaps(complete, elsewhere, edit outcomes)
  Person {
    name: entries[rows[0]].tidy_name(),
    paid_rows: clear.map(placed => placed.row),
    rows_left_out: rows.size - clear.size,
    shares: pay_rows(clear, days, rules, own_wages, edit outcomes),
  }
}

data RowShift { row: Size, shift: Shift }

spec fn start_in_order(shifts: [RowShift]) -> Bool {
  every later in 0..shifts.size {
    every earlier in 0..later {
      shifts[earlier].shift.span.start <= shifts[later].shift.span.start
    }
  }
}

spec fn have_sound_breaks(shifts: [RowShift]) -> Bool {
  every placed in shifts { shift.lie_apart_in(placed.shift.breaks, placed.shift.span) }
}

spec fn are_different_rows(shifts: [RowShift]) -> Bool {
  every later in 0..shifts.size {
    every earlier in 0..later { shifts[earlier].row != shifts[later].row }
  }
}

spec fn has_row(shifts: [RowShift], row: Int) -> Bool {
  any placed in shifts { placed.row == row }
}

// Returns the shifts of those rows that are complete, and marks the others.
fn read_rows(
  entries: [Entry],
  rows: [Size],
  days: Week,
  edit outcomes: [Outcome],
) -> List<RowShift> {
  proved require outcomes.size == entries.size and every row in rows { row < entries.size }
  proved require every later in 0..rows.size {
    every earlier in 0..later { rows[earlier] < rows[later] }
  }

  claim start_in_order(result) and are_different_rows(result)
  claim have_sound_breaks(result)
  claim every placed in result {
    placed.row < entries.size and not entries[placed.row].person_key().is_empty()
  }

  claim every placed in result {
    rows.has(placed.row) and reads_as(entries[placed.row], days, placed.shift)
  }

  claim every row in rows {
    has_row(result, row)
      or (outcomes[row] is :incomplete(problem)
        and entries[row].shift(days) fails found
        and found == problem)
  }

  claim every row in 0..entries.size {
    rows.has(row) or identical(outcomes[row], (old outcomes)[row])
  }

  var complete = List<RowShift>()
  for index, row in rows {
    invariant every placed in complete {
      placed.row < entries.size and not entries[placed.row].person_key().is_empty()
    }

    invariant every placed in complete {
      rows[..index].has(placed.row) and reads_as(entries[placed.row], days, placed.shift)
    }

    found = entries[row].shift(days) catch problem {
      outcomes[row] = :incomplete(problem)
      continue
    }

    complete.push(RowShift { row, shift: found })
  }

  complete.sorted_by(placed => placed.shift.span.start)
}

spec fn is_clear(placed: RowShift, shifts: [RowShift], elsewhere: [Span]) -> Bool {
  (every span in elsewhere { not span.overlaps(placed.shift.span) }) and every other in shifts {
    other.row == placed.row or not other.shift.span.overlaps(placed.shift.span)
  }
}

spec fn names_a_clash(
  outcome: Outcome,
  placed: RowShift,
  shifts: [RowShift],
  elsewhere: [Span],
) -> Bool {
  match outcome {
    :overlaps(:other_week(span)) => elsewhere.has(span) and span.overlaps(placed.shift.span)
    :overlaps(:row(row)) => row != placed.row and any other in shifts {
      other.row == row and other.shift.span.overlaps(placed.shift.span)
    }
    else => false
  }
}

// Returns the shifts that overlap no other, and marks the rest. Neither of two that overlap is
// paid, since there's no telling which is right.
fn without_overlaps(
  shifts: [RowShift],
  elsewhere: [Span],
  edit outcomes: [Outcome],
) -> List<RowShift> {
  proved require start_in_order(shifts) and are_different_rows(shifts)
  proved require every placed in shifts { placed.row < outcomes.size }
  claim pay.follow_each_other(result.map(placed => placed.shift))
  claim are_different_rows(result)
  claim every placed in result { shifts.has(placed) and is_clear(placed, shifts, elsewhere) }
  claim every placed in shifts {
    result.has(placed) or names_a_clash(outcomes[placed.row], placed, shifts, elsewhere)
  }

  claim every row in 0..outcomes.size {
    has_row(shifts, row) or identical(outcomes[row], (old outcomes)[row])
  }

  var clear = List<RowShift>()
  for index, placed in shifts {
    // A shift that's kept overlaps none that starts later, so it ends before they all start.
    invariant every kept in clear {
      every later in index..shifts.size { kept.shift.span.end <= shifts[later].shift.span.start }
    }

    invariant every kept in clear {
      shifts[..index].has(kept) and is_clear(kept, shifts, elsewhere)
    }

    if first_overlap(shifts, index) is some(other) {
      outcomes[placed.row] = :overlaps(:row(shifts[other].row))
    } else if elsewhere.first_where(span => span.overlaps(placed.shift.span)) is some(span) {
      outcomes[placed.row] = :overlaps(:other_week(span))
    } else {
      clear.push(placed)
    }
  }

  clear
}

fn first_overlap(shifts: [RowShift], index: Size) -> Size? {
  require index < shifts.size
  claim (result is none) == every other in 0..shifts.size {
    other == index or not shifts[other].shift.span.overlaps(shifts[index].shift.span)
  }

  span = shifts[index].shift.span
  for other, placed in shifts {
    if other != index and placed.shift.span.overlaps(span) { return other }
  }

  none
}

// Divides one person's shifts, and stores each row's share.
fn pay_rows(
  clear: [RowShift],
  days: Week,
  rules: Rules,
  own_wages: [Wage],
  edit outcomes: [Outcome],
) -> Shares {
  proved require pay.follow_each_other(clear.map(placed => placed.shift))
  proved require have_sound_breaks(clear) and are_different_rows(clear)
  proved require every placed in clear { placed.row < outcomes.size }
  claim result.follow(days, rules, own_wages) and result.shifts.size == clear.size
  claim every index, placed in clear {
    outcomes[placed.row] is :paid(paid)
      and paid == result.shifts[index]
      and paid.shift == placed.shift
  }

  claim every row in 0..outcomes.size {
    has_row(clear, row) or identical(outcomes[row], (old outcomes)[row])
  }

  shares = Shares.of(clear.map(placed => placed.shift), days, rules, own_wages)
  for index, placed in clear { outcomes[placed.row] = :paid(shares.shifts[index]) }
  shares
}
