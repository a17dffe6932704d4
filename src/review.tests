import ./samples { date, january, new_york, rows }

fn reviewed(lines: [Str]) -> Review { Review.of(rows(lines), january(), Rules.usual()) }

test "rows may be in any order, and each person has thresholds of their own" {
  sheet = reviewed(["Ann|Mon|14|20", "Bob|Mon|9|17", "", " ann |Mon|7|12"])
  expect sheet.problem_count() == 0 and sheet.outcomes[2] is :blank
  expect sheet.outcomes[0] is :paid(late) and late.totals == Totals { ordinary: 180, overtime: 180 }
  expect sheet.people["ann"].paid_rows == [3, 0]
  expect sheet.people["bob"].totals == Totals { ordinary: 480 }
}

test "both rows of an overlap are marked, and neither is paid" {
  sheet = reviewed(["Ann|Mon|22|6", "Ann|Tue|559|9", "Ann|Wed|9|10"])
  expect sheet.outcomes[..2] == [:overlaps(:row(1)), :overlaps(:row(0))]
  expect sheet.people["ann"].problem_count == 2 and sheet.people["ann"].totals.worked() == 60
}

test "a long shift overlaps every shift inside it" {
  expect reviewed(["Ann|Mon|8|20", "Ann|Mon|9|10", "Ann|Mon|11|12"]).problem_count() == 3
}

test "a shift may start as another finishes" {
  expect reviewed(["Ann|Mon|9|12", "Ann|Mon|12|15"]).problem_count() == 0
}

test "a row without a name is a problem, and nobody's" {
  sheet = reviewed(["|Mon|9|12"])
  expect sheet.problem_count() == 1 and sheet.people.size == 0
}

test "a shift that's all break pays nothing" {
  sheet = reviewed(["Ann|Mon|9|10|9-10", "Ann|Tue|9|10"])
  expect sheet.outcomes[0] is :paid(idle) and idle.totals.worked() == 0
  expect sheet.outcomes[1] is :paid(busy) and busy.totals.worked() == 60
}

test "a night that runs into the next week can't be on both sheets" {
  var neighbors = Neighbors {}
  neighbors.add(
    rows(["Ann|Sun|22|6", "Bob|Sun|22|5", "Bob|Sun"]),
    Week.new(date("2026-12-28"), new_york()),
  )
  neighbors.add(rows(["bob|Mon|1|9"]), Week.new(date("2027-01-11"), new_york()))
  entries = rows(["Ann|Mon|5|9", "Bob|Mon|5|9", "Ann|Sun|22|2", "Bob|Sun|22|2"])
  expect Review.of(entries, january(), Rules.usual(), neighbors).outcomes
      .map(outcome => outcome is :overlaps(:other_week(_)))
    == [true, false, false, true]
}

// The model works in minutes from Monday's midnight, and shares no code with the program.

type Hour = Int where 0 <= it < 24
type Minutes = Int where 0 <= it < 60
type Day = Int where 0 <= it < 7
type Hours = Int where 1 <= it <= 14

data Drawn {
  is_ann: Bool,
  day: Day,
  hour: Hour,
  minute: Minutes,
  hours: Hours,
  break_minutes: Minutes,
  has_finish: Bool?,
}

data DrawnRules {
  daily: Hours?,
  weekly: Hours?,
  night_from: Hour,
  night_hours: Hours,
  holiday: Day,
}

fn Drawn.start(self) -> Int { @day * 1440 + @hour * 60 + @minute }

fn Drawn.end(self) -> Int { @start() + @hours * 60 }

fn Drawn.break_start(self) -> Int { @start() + @hours * 30 - 30 }

fn Drawn.is_complete(self) -> Bool { @has_finish != false }

fn typed_time(at: Int) -> Text { "{at / 60 % 24}:{(at % 60).zero_pad(2)}" }

fn Drawn.typed(self) -> Entry {
  rest = "{typed_time(@break_start())}-{typed_time(@break_start() + @break_minutes)}"
  Entry {
    name: if @is_ann { "Ann" } else { "Bob" },
    day: ["Mon", "Tue", "Wed", "Thu", "Fri", "Sat", "Sun"][@day],
    start: typed_time(@start()),
    finish: if @is_complete() { typed_time(@end()) } else { "" },
    breaks: if @break_minutes > 0 { rest } else { "" },
  }
}

fn DrawnRules.rules(self) -> Rules {
  Rules {
    daily_threshold: @daily.map(hours => hours * 60),
    weekly_threshold: @weekly.map(hours => hours * 150),
    night: rules.Night { from: @night_from * 60, to: (@night_from + @night_hours) % 24 * 60 },
    holidays: [date("2027-01-{(5 + @holiday).zero_pad(2)}")],
  }
}

fn model_is_problem(drawn: [Drawn], row: Size) -> Bool {
  own = drawn[row]
  sharing = drawn.count(
    other => other.is_complete()
      and other.is_ann == own.is_ann
      and other.start() < own.end()
      and own.start() < other.end()
  )
  not own.is_complete() or sharing > 1
}

// Walks through the week by the clock, and returns each row's totals.
fn model_totals(drawn: [Drawn], set: DrawnRules, is_ann: Bool) -> List<Totals> {
  var totals = List.filled(drawn.size, Totals {}), by_day = [0; 7], by_week = 0
  is_paid = List.filled_by(
    drawn.size,
    row => drawn[row].is_ann == is_ann and not model_is_problem(drawn, row),
  )
  for at in 0..8 * 1440 {
    for row, own in drawn {
      if not is_paid[row] or at < own.start() or at >= own.end() { continue }
      if own.break_start() <= at < own.break_start() + own.break_minutes { continue }

      by_day[own.day] += 1
      is_daily = set.daily is some(hours) and by_day[own.day] > hours * 60
      if not is_daily { by_week += 1 }
      is_weekly = set.weekly is some(hours) and by_week > hours * 150
      if at / 1440 == set.holiday + 1 or (at / 60 + 24 - set.night_from) % 24 < set.night_hours {
        totals[row].premium += 1
      } else if is_daily or is_weekly {
        totals[row].overtime += 1
      } else {
        totals[row].ordinary += 1
      }
    }
  }

  totals
}

test "a sheet agrees with a model that walks through the week" (
  drawn: List<Drawn>,
  set: DrawnRules,
) {
  sheet = Review.of(drawn.map(own => own.typed()), january(), set.rules())
  for (key, is_ann) in [("ann", true), ("bob", false)] {
    expected = model_totals(drawn, set, is_ann)
    for row, own in drawn {
      if own.is_ann != is_ann { continue }
      expect sheet.outcomes[row].is_problem() == model_is_problem(drawn, row)
      if sheet.outcomes[row] is :paid(paid) {
        expect paid.totals == expected[row]
        expect paid.stretches.sum(stretch => stretch.span.minutes()) == expected[row].worked()
      }
    }

    expect (sheet.people.get(key)?.totals else Totals {}) == Totals {
      ordinary: expected.sum(part => part.ordinary),
      overtime: expected.sum(part => part.overtime),
      premium: expected.sum(part => part.premium),
    }
  }
}
