import ./money
import ./review { Review }
import ./rules { Rates }
import ./samples { date, january, rows }

// The rows have to be in the order of time.
fn paid_shifts(lines: [Str], rules: Rules) -> List<PaidShift> {
  Review.of(rows(lines), january(), rules).outcomes.map(outcome => {
    :paid(paid) = outcome else panic("the row is left out")
    paid
  })
}

fn sentences(lines: [Str], rules: Rules = Rules.usual()) -> List<Text> {
  find(paid_shifts(lines, rules)).map(onset => onset.sentence(january(), rules))
}

test "working exactly to the threshold begins no overtime" {
  expect sentences(["Ann|Mon|9|17"]) == []
}

test "overtime begins once, with the first minute that's worked past the threshold" {
  expect sentences(["Ann|Mon|9|19|17-1730", "Ann|Mon|20|21"])
    == ["Daily overtime began Mon 17:30, after 8h of work for Monday."]
}

test "a night's overtime names the day that it counts toward" {
  expect sentences(["Ann|Mon|20|5"])
    == ["Daily overtime began Tue 04:00, after 8h of work for Monday."]
}

test "weekly overtime says what it left out" {
  rules = Rules { ..Rules.usual(), weekly_threshold: 600 }
  expect sentences(["Ann|Mon|9|1830", "Ann|Tue|9|18", "Ann|Wed|9|10"], rules) == [
    "Daily overtime began Mon 17:00, after 8h of work for Monday.",
    "Weekly overtime began Tue 11:00, after 10h plus 1h 30m of daily overtime.",
    "Daily overtime began Tue 17:00, after 8h of work for Tuesday.",
  ]
}

test "the rates don't move the moment at which overtime began" {
  rates = Rates { ..samples.rates, holiday: each(money.Percent(200), 110) }
  expect sentences(["Bob|Tue|20|6|1-1:30"], Rules {
    ..Rules.usual(),
    holidays: [date("2027-01-06")],
    rates,
  }) == ["Daily overtime began Wed 04:30, after 8h of work for Tuesday."]

  fay = [
    "Fay|Mon|8|17", "Fay|Tue|8|17", "Fay|Wed|8|17", "Fay|Thu|8|17", "Fay|Fri|8|17", "Fay|Sat|4|8",
  ]
  expect sentences(fay, Rules { ..Rules.usual(), rates }).last()
    == "Weekly overtime began Sat 04:00, after 40h plus 5h of daily overtime."
}
