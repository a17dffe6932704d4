import ./review { Review }
import ./samples { autumn, date, january, row, rows, spring }

// The rows have to be in the order of time.
fn paid_shifts(lines: [Str], rules: Rules) -> List<PaidShift> {
  Review.of(rows(lines), january(), rules).outcomes.map(outcome => {
    :paid(paid) = outcome else panic("the row has a problem")
    paid
  })
}

fn sentences(lines: [Str], rules: Rules = Rules.usual()) -> List<Text> {
  onsets(paid_shifts(lines, rules)).map(onset => onset.sentence(january(), rules))
}

fn lines_of(cells: Str, rules: Rules) -> List<Text> {
  parts(paid_shifts([cells], rules)[0], rules.rates).map(part => part.line(january(), rules.rates))
}

test "with rates, each part has its percentage, and names what it outranked" {
  rates = Rates { ..samples.rates, holiday: 140 }
  rules = Rules { ..Rules.usual(), holidays: [date("2027-01-05")], rates }
  expect lines_of("Ann|Mon|15|7|16-1630", rules) == [
    "Mon 15:00–16:00   60 min  ordinary 100%  within the thresholds",
    "Mon 16:00–16:30   30 min  break          unpaid",
    "Mon 16:30–22:00  330 min  ordinary 100%  within the thresholds",
    "Mon 22:00–23:30   90 min  night 125%     night hours",
    "Mon 23:30–00:00   30 min  overtime 150%  daily, outranks night",
    "Tue 00:00–06:00  360 min  overtime 150%  daily, outranks holiday, night",
    "Tue 06:00–07:00   60 min  overtime 150%  daily, outranks holiday",
  ]
}

test "every division of a shift has its reason" {
  rules = Rules { ..Rules.usual(), holidays: [date("2027-01-05")] }
  expect lines_of("Ann|Mon|12|7|16-1630", rules) == [
    "Mon 12:00–16:00  240 min  ordinary  within the thresholds",
    "Mon 16:00–16:30   30 min  break     unpaid",
    "Mon 16:30–20:30  240 min  ordinary  within the thresholds",
    "Mon 20:30–22:00   90 min  overtime  past the daily threshold",
    "Mon 22:00–00:00  120 min  premium   night hours, outranks daily overtime",
    "Tue 00:00–06:00  360 min  premium   holiday night, outranks daily overtime",
    "Tue 06:00–07:00   60 min  premium   holiday, outranks daily overtime",
  ]
}

test "working exactly to the threshold begins no overtime" {
  expect sentences(["Ann|Mon|9|17"]) == []
}

test "overtime begins once, with the first minute that's worked past the threshold" {
  expect sentences(["Ann|Mon|9|19|17-1730", "Ann|Mon|20|21"])
    == ["Daily overtime began Mon 17:30, after 8h of work for Monday."]
}

test "a night's overtime names the day that it counts toward" {
  expect sentences(["Ann|Mon|20|5"])
    == ["Daily overtime began Tue 04:00, after 8h of work for Monday."]
}

test "weekly overtime says what it left out" {
  rules = Rules { ..Rules.usual(), weekly_threshold: 600 }
  expect sentences(["Ann|Mon|9|1830", "Ann|Tue|9|18", "Ann|Wed|9|10"], rules) == [
    "Daily overtime began Mon 17:00, after 8h of work for Monday.",
    "Weekly overtime began Tue 11:00, after 10h plus 1h 30m of daily overtime.",
    "Daily overtime began Tue 17:00, after 8h of work for Tuesday.",
  ]
}

test "the rates don't move the moment at which overtime began" {
  rates = Rates { ..samples.rates, holiday: each(money.Percent(200), 110) }
  expect sentences(["Bob|Tue|20|6|1-1:30"], Rules {
    ..Rules.usual(),
    holidays: [date("2027-01-06")],
    rates,
  }) == ["Daily overtime began Wed 04:30, after 8h of work for Tuesday."]

  fay = [
    "Fay|Mon|8|17", "Fay|Tue|8|17", "Fay|Wed|8|17", "Fay|Thu|8|17", "Fay|Fri|8|17", "Fay|Sat|4|8",
  ]
  expect sentences(fay, Rules { ..Rules.usual(), rates }).last()
    == "Weekly overtime began Sat 04:00, after 40h plus 5h of daily overtime."
}

fn remarks_on(cells: Str, days: Week) -> List<Text> { remarks(row(cells).shift(days).span, days) }

test "a very long shift and a change of the clocks are pointed out" {
  expect remarks_on("Ann|Sat|22|6", january()) == []
  expect remarks_on("Ann|Mon|9|5", january())
    == ["This shift lasts 20h. For the afternoon, write 17 or 5pm."]
  expect remarks_on("Ann|Sat|22|6", spring()) == ["The clocks went forward 1h at Sun 02:00."]
  expect remarks_on("Ann|Sat|22|6", autumn()) == ["The clocks went back 1h at Sun 02:00."]
}
