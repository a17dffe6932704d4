// Works out a whole sheet: what's wrong with each row or how it's paid, and each person's totals.
part person_rows

import ./entry { Column, Entry, Incomplete }
import ./names
import ./pay
import ./rules { Rules }
import ./share { PaidShift, Shares }
import ./shift { Shift, Span }
import ./wages { Wage, Wages }
import ./week { Week }

// What a shift overlaps: a row of this sheet, or a shift on the sheet of the week before or after.
pub type Clash = row(Size) | other_week(Span)

// The shifts on the sheets next to this one, by `Entry.person_key`. The last night of a week can
// run into the next, where its minutes mustn't be paid again.
pub data Neighbors { spans: Map<Text, List<Span>> = Map() }

pub spec fn Neighbors.has(self, key: Str, span: Span) -> Bool {
  @spans.get(key) is some(spans) and spans.has(span)
}

spec fn gives(typed: Entry, days: Week, key: Str, span: Span) -> Bool {
  if typed.shift(days) returns found {
    found.span == span and typed.person_key() == key
  } else {
    false
  }
}

pub fn Neighbors.add(edit self, entries: [Entry], days: Week) {
  claim every key: Text {
    every span: Span {
      @has(key, span)
        == ((old self).has(key, span) or any typed in entries { gives(typed, days, key, span) })
    }
  }

  for row, typed in entries {
    invariant every key: Text {
      every span: Span {
        @has(key, span)
          == ((old self).has(key, span)
            or any done in entries[..row] { gives(done, days, key, span) })
      }
    }

    // An incomplete row holds back its own week's export, and is compared once it's fixed.
    found = typed.shift(days) catch _ { continue }
    @spans.get_or_insert(typed.person_key(), []).push(found.span)
  }
}

// A row that's incomplete or overlaps is *left out*: none of its minutes are counted.
pub type Outcome = blank | incomplete(Incomplete) | overlaps(Clash) | paid(PaidShift)

// A row *needs fixing*, and holds back the export, if it's left out or lacks a wage.
pub fn Outcome.column_to_fix(self) -> Column? {
  match self {
    :blank => none
    :paid(paid) => if paid.lacks_wage() { :person } else { none }
    :incomplete(found) => found.column
    :overlaps(_) => :start
  }
}

pub fn Outcome.needs_fixing(self) -> Bool { @column_to_fix() is not none }

pub data Person {
  name: Text,
  // The row of each of the shares' shifts.
  paid_rows: List<Size>,
  rows_left_out: Size,
  shares: Shares,
}

pub fn Person.rows_to_fix(self) -> Int {
  @rows_left_out + @shares.shifts.count(paid => paid.lacks_wage())
}

// `outcomes` has an item for each row, and `people` goes by `Entry.person_key`.
pub type Review {
  pub readonly outcomes: List<Outcome>,
  pub readonly people: Map<Text, Person>,
  pub readonly has_rates: Bool,
}

spec fn is_of(typed: Entry, key: Str) -> Bool { not typed.is_blank() and typed.person_key() == key }

spec fn reads_as(typed: Entry, days: Week, worked: Shift) -> Bool {
  if typed.shift(days) returns found { found == worked } else { false }
}

// Whether this row is complete, and its shift shares a minute with the span.
spec fn meets(typed: Entry, days: Week, span: Span) -> Bool {
  if typed.shift(days) returns found { found.span.overlaps(span) } else { false }
}

// Whether a row of this person's has the outcome that it should. Only one kind can be right, so a
// complete row that overlaps nothing has to be paid.
spec fn is_right(
  outcome: Outcome,
  row: Size,
  key: Str,
  entries: [Entry],
  days: Week,
  elsewhere: [Span],
) -> Bool {
  if row >= entries.size { return false }
  match outcome {
    :blank => false
    :incomplete(problem) => entries[row].shift(days) fails found and found == problem
    :overlaps(:other_week(span)) => elsewhere.has(span) and meets(entries[row], days, span)
    :overlaps(:row(other)) => other != row
      and other < entries.size
      and is_of(entries[other], key)
      and if entries[row].shift(days) returns own {
        meets(entries[other], days, own.span)
      } else {
        false
      }
    :paid(paid) => reads_as(entries[row], days, paid.shift)
      and (every span in elsewhere { not span.overlaps(paid.shift.span) })
      and every other, typed in entries {
        other == row or not is_of(typed, key) or not meets(typed, days, paid.shift.span)
      }
  }
}

// Whether this person has the shift of each of their rows that's paid, and no other.
spec fn Person.has_paid_rows(self, key: Str, entries: [Entry], outcomes: [Outcome]) -> Bool {
  outcomes.size == entries.size
    and @paid_rows.size == @shares.shifts.size
    and (every row, typed in entries {
      if is_of(typed, key) and outcomes[row] is :paid(_) { @paid_rows.has(row) }
    })
    and every index, row in @paid_rows {
      row < entries.size
        and is_of(entries[row], key)
        and outcomes[row] is :paid(paid)
        and paid == @shares.shifts[index]
    }
}

pub fn Review.of(
  entries: [Entry],
  days: Week,
  rules: Rules,
  neighbors: Neighbors = Neighbors {},
  shop_wages: Wages = Wages.empty(),
) -> Review {
  claim result.outcomes.size == entries.size and result.has_rates == (rules.rates is not none)
  claim every row, typed in entries {
    key = typed.person_key()
    if typed.is_blank() {
      result.outcomes[row] is :blank
    } else {
      is_right(result.outcomes[row], row, key, entries, days, neighbors.spans.get(key) else [])
    }
  }

  // No row is paid on the screen and then left out of everyone's totals.
  claim every row, typed in entries {
    if result.outcomes[row] is :paid(_) { result.people.has(typed.person_key()) }
  }

  claim every key, person in result.people { names.key_of_tidy(person.name) == key }
  claim every key, person in result.people {
    person.has_paid_rows(key, entries, result.outcomes)
      and person.shares.follow(days, rules, shop_wages.of_person(key))
  }

  var outcomes = List.filled(entries.size, Outcome.blank), people = Map<Text, Person>()
  groups = rows_by_person(entries)
  for key, rows in groups {
    invariant every row, typed in entries {
      own = typed.person_key()
      if typed.is_blank() {
        outcomes[row] is :blank
      } else {
        _rest.has(own)
          or (is_right(outcomes[row], row, own, entries, days, neighbors.spans.get(own) else [])
            and (people.has(own) or outcomes[row] is not :paid(_)))
      }
    }

    invariant every done, person in people { names.key_of_tidy(person.name) == done }
    invariant every done, person in people {
      not _rest.has(done)
        and person.has_paid_rows(done, entries, outcomes)
        and person.shares.follow(days, rules, shop_wages.of_person(done))
    }

    person = review_person(
      key,
      rows,
      entries,
      days,
      rules,
      shop_wages.of_person(key),
      neighbors.spans.get(key) else [],
      edit outcomes,
    )
    if not key.is_empty() { people[key] = person }
  }

  Review { outcomes, people, has_rates: rules.rates is not none }
}

spec fn are_rows_of(rows: [Size], key: Str, entries: [Entry]) -> Bool {
  (every later in 0..rows.size {
    every earlier in 0..later { rows[earlier] < rows[later] }
  })
    and (every row in rows { row < entries.size and is_of(entries[row], key) })
    and every row, typed in entries {
      if is_of(typed, key) { rows.has(row) }
    }
}

fn rows_by_person(entries: [Entry]) -> Map<Text, List<Size>> {
  claim every typed in entries { typed.is_blank() or result.has(typed.person_key()) }
  claim every key, rows in result { are_rows_of(rows, key, entries) }

  var groups = Map<Text, List<Size>>()
  for row, typed in entries {
    invariant every done in entries[..row] { done.is_blank() or groups.has(done.person_key()) }
    invariant every key, rows in groups { are_rows_of(rows, key, entries[..row]) }

    if not typed.is_blank() { groups.get_or_insert(typed.person_key(), []).push(row) }
  }

  groups
}

pub fn Review.rows_to_fix(self) -> Int { @outcomes.count(outcome => outcome.needs_fixing()) }
