import ./review { Review }
import ./rules { Rules }
import ./samples { autumn, date, january, row, rows, spring }

fn lines_of(cells: Str, rules: Rules) -> List<Text> {
  :paid(paid) =
    Review.of(rows([cells]), january(), rules).outcomes[0] else panic("the row is left out")
  parts(paid, rules.rates).map(part => part.line(january(), rules.rates))
}

test "with rates, each part has its percentage, and names what it outranked" {
  rates = Rates { ..samples.rates, holiday: 140 }
  rules = Rules { ..Rules.usual(), holidays: [date("2027-01-05")], rates }
  expect lines_of("Ann|Mon|15|7|16-1630", rules) == [
    "Mon 15:00–16:00   60 min  ordinary 100%  within the thresholds",
    "Mon 16:00–16:30   30 min  break          unpaid",
    "Mon 16:30–22:00  330 min  ordinary 100%  within the thresholds",
    "Mon 22:00–23:30   90 min  night 125%     night hours",
    "Mon 23:30–00:00   30 min  overtime 150%  daily, outranks night",
    "Tue 00:00–06:00  360 min  overtime 150%  daily, outranks holiday, night",
    "Tue 06:00–07:00   60 min  overtime 150%  daily, outranks holiday",
  ]
}

test "every division of a shift has its reason" {
  rules = Rules { ..Rules.usual(), holidays: [date("2027-01-05")] }
  expect lines_of("Ann|Mon|12|7|16-1630", rules) == [
    "Mon 12:00–16:00  240 min  ordinary  within the thresholds",
    "Mon 16:00–16:30   30 min  break     unpaid",
    "Mon 16:30–20:30  240 min  ordinary  within the thresholds",
    "Mon 20:30–22:00   90 min  overtime  past the daily threshold",
    "Mon 22:00–00:00  120 min  premium   night hours, outranks daily overtime",
    "Tue 00:00–06:00  360 min  premium   holiday night, outranks daily overtime",
    "Tue 06:00–07:00   60 min  premium   holiday, outranks daily overtime",
  ]
}

fn changes_in(cells: Str, days: Week) -> List<Text> {
  clock_changes(row(cells).shift(days).span, days)
}

test "a change of the clocks is pointed out" {
  expect changes_in("Ann|Sat|22|6", january()) == []
  expect changes_in("Ann|Sat|22|6", spring()) == ["The clocks went forward 1h at Sun 02:00."]
  expect changes_in("Ann|Sat|22|6", autumn()) == ["The clocks went back 1h at Sun 02:00."]
}
