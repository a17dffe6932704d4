import ./model { Calendar, Period, Shop }
import ./pay { Totals }
import ./samples { date, january, new_york, rows, wage }

fn reviewed(lines: [Str]) -> Review { Review.of(rows(lines), january(), Rules.usual()) }

test "rows may be in any order, and each person has thresholds of their own" {
  sheet = reviewed(["Ann|Mon|14|20", "Bob|Mon|9|17", "", " ann |Mon|7|12"])
  expect sheet.rows_to_fix() == 0 and sheet.outcomes[2] is :blank
  expect sheet.outcomes[0] is :paid(late) and late.totals == Totals { ordinary: 180, overtime: 180 }
  expect sheet.people["ann"].paid_rows == [3, 0]
  expect sheet.people["bob"].shares.totals == Totals { ordinary: 480 }
}

test "both rows of an overlap are marked, and neither is paid" {
  sheet = reviewed(["Ann|Mon|22|6", "Ann|Tue|559|9", "Ann|Wed|9|10"])
  expect sheet.outcomes[..2] == [:overlaps(:row(1)), :overlaps(:row(0))]
  expect sheet.people["ann"].rows_left_out == 2 and sheet.people["ann"].shares.totals.worked() == 60
}

test "a long shift overlaps every shift inside it" {
  expect reviewed(["Ann|Mon|8|20", "Ann|Mon|9|10", "Ann|Mon|11|12"]).rows_to_fix() == 3
}

test "a shift may start as another finishes" {
  expect reviewed(["Ann|Mon|9|12", "Ann|Mon|12|15"]).rows_to_fix() == 0
}

test "a row without a name needs fixing, and is nobody's" {
  sheet = reviewed(["|Mon|9|12"])
  expect sheet.rows_to_fix() == 1 and sheet.people.size == 0
}

test "a shift that's all break pays nothing" {
  sheet = reviewed(["Ann|Mon|9|10|9-10", "Ann|Tue|9|10"])
  expect sheet.outcomes[0] is :paid(idle) and idle.totals.worked() == 0
  expect sheet.outcomes[1] is :paid(busy) and busy.totals.worked() == 60
}

test "a night that runs into the next week can't be on both sheets" {
  var neighbors = Neighbors {}
  neighbors.add(
    rows(["Ann|Sun|22|6", "Bob|Sun|22|5", "Bob|Sun"]),
    Week.new(date("2026-12-28"), new_york()),
  )
  neighbors.add(rows(["bob|Mon|1|9"]), Week.new(date("2027-01-11"), new_york()))
  entries = rows(["Ann|Mon|5|9", "Bob|Mon|5|9", "Ann|Sun|22|2", "Bob|Sun|22|2"])
  expect Review.of(entries, january(), Rules.usual(), neighbors).outcomes
      .map(outcome => outcome is :overlaps(:other_week(_)))
    == [true, false, false, true]
}

// Ann's first wage is from the Tuesday.
fn with_rates(lines: [Str]) -> Review {
  rules = samples.rules_with_rates()
  Review.of(rows(lines), january(), rules, shop_wages: Wages.of([wage("Ann|2027-01-05|20")]))
}

test "one worked minute without a wage is enough for a row to need fixing, but a break isn't" {
  (cells, count) = each(("Mon|2359|8", 1), ("Mon|24|8", 0), ("Mon|23|8|23-0", 0), ("Tue|0|8", 0))
  expect with_rates(["Ann|{cells}"]).rows_to_fix() == count
}

test "minutes that have no wage still count toward the thresholds" {
  sheet = with_rates([
    "Ann|Mon|9|17", "Ann|Mon|24|1", "Ann|Tue|9|17", "Ann|Wed|9|17", "Ann|Thu|9|17", "Ann|Fri|9|17",
    "Ann|Sat|9|10",
  ])
  expect sheet.rows_to_fix() == 1
  for row in [1, 6] {
    expect sheet.outcomes[row] is :paid(paid) and paid.totals == Totals { overtime: 60 }
  }
}

fn period(span: Span, calendar: Calendar) -> Period {
  Period { from: span.start - calendar.origin(), to: span.end - calendar.origin() }
}

fn rates(totals: Totals) -> List<Int> { [totals.ordinary, totals.overtime, totals.premium()] }

fn expect_outcome(shop: Shop, row: Size, outcome: Outcome) {
  own = shop.rows[row]
  expect outcome.needs_fixing() == shop.needs_fixing(row)
    and (outcome is :paid(_)) == shop.is_paid(row)
  match outcome {
    :blank => panic("the model has no blank rows")
    :incomplete(_) => expect not own.is_complete()
    :overlaps(:row(other)) => {
      expect own.is_complete() and other != row and shop.clashes(own, shop.rows[other])
    }
    :overlaps(:other_week(span)) => {
      clashing = shop.elsewhere.filter(other => shop.clashes(own, other)).map(other => other.whole)
      expect own.is_complete() and clashing.has(period(span, shop.calendar))
    }
    :paid(paid) => {
      expect period(paid.shift.span, shop.calendar) == own.whole
      expect paid.shift.breaks.map(rest => period(rest, shop.calendar))
        == own.breaks.sorted_by(rest => rest.from)
    }
  }
}

test "a sheet agrees with a model that walks through the week" (seed: u64, calendar: Calendar) {
  shop = model.draw_shop(seed, calendar)
  sheet = copy shop.opened().review
  for row, outcome in sheet.outcomes { expect_outcome(shop, row, outcome) }
  for key in model.people {
    worked = shop.worked(key)
    expect rates(sheet.people.get(key)?.shares.totals else Totals {}) == model.split(worked)
    var rows_left_out = 0
    for row, own in shop.rows {
      if own.person() != key { continue }
      if not shop.is_paid(row) { rows_left_out += 1 }
      :paid(paid) = sheet.outcomes[row] else continue
      share = worked.filter(minute => minute.row == row)
      expect rates(paid.totals) == model.split(share)
      expect paid.stretches.sum(stretch => stretch.span.minutes()) == share.size
    }

    expect (sheet.people.get(key)?.rows_left_out else 0) == rows_left_out
  }
}
