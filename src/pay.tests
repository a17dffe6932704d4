import ./samples { autumn, date, january, row }

// Divides rows such as "Mon|9|17", and returns the ordinary, overtime and premium minutes of each.
fn split(
  rows: [Str],
  rules: Rules = Rules.usual(),
  days: Week = january(),
) -> List<(Int, Int, Int)> {
  shifts = rows.map(cells => row("Ann|{cells}").shift(days))
  minutes = divide(shifts, days, rules, [])
  List.filled_by(shifts.size, index => {
    totals = Totals.of(minutes.filter(paid => paid.minute.shift == index))
    (totals.ordinary, totals.overtime, totals.premium())
  })
}

fn without_nights() -> Rules { Rules { ..Rules.usual(), night: none } }

test "overtime begins with the first minute past the daily threshold" {
  expect split(["Mon|9|17", "Tue|9|1701"]) == [(480, 0, 0), (480, 1, 0)]
}

test "a break isn't paid, and doesn't count toward a threshold" {
  expect split(["Mon|9|18|12-1230"]) == [(480, 30, 0)]
}

test "two shifts on one day share its threshold" {
  expect split(["Mon|7|12", "Mon|14|20"]) == [(300, 0, 0), (180, 180, 0)]
}

test "daily overtime doesn't count toward the week" {
  long_days = ["Mon|8|18", "Tue|8|18", "Wed|8|18", "Thu|8|18", "Fri|8|16", "Sat|8|9"]
  expect split(long_days)[3..] == [(480, 120, 0), (480, 0, 0), (0, 60, 0)]
}

test "daily overtime that's paid as premium doesn't count toward the week either" {
  rules = Rules { ..Rules.usual(), weekly_threshold: 600 }
  expect split(["Mon|14|24", "Tue|9|12"], rules) == [(480, 0, 120), (120, 60, 0)]
}

test "premium minutes count toward both thresholds" {
  rules = Rules { ..Rules.usual(), weekly_threshold: 540 }
  expect split(["Mon|4|13", "Tue|9|11"], rules) == [(360, 60, 120), (60, 60, 0)]
}

test "a shift is split at the midnights that begin and end a holiday" {
  rules = Rules { ..without_nights(), holidays: [date("2027-01-06")] }
  expect split(["Tue|20|3", "Wed|23|5"], rules) == [(240, 0, 180), (300, 0, 60)]
}

test "the last night of the week can run into a holiday" {
  rules = Rules { ..without_nights(), holidays: [date("2027-01-11")] }
  expect split(["Sun|22|1"], rules) == [(120, 0, 60)]
}

test "a night shift counts toward the day on which it starts" {
  expect split(["Mon|18|6", "Tue|12|20"], without_nights()) == [(480, 240, 0), (480, 0, 0)]
}

test "night hours needn't cross midnight" {
  rules = Rules { ..Rules.usual(), night: rules.Night { from: 0, to: 300 } }
  expect split(["Mon|23|6"], rules) == [(120, 0, 300)]
}

test "the hour that the clocks repeat is paid" {
  expect split(["Sat|22|7"], days: autumn()) == [(0, 60, 540)]
}

test "a threshold can be off, or zero" {
  rules = Rules { ..without_nights(), daily_threshold: none, weekly_threshold: none }
  expect split(["Mon|0|24", "Tue|0|24"], rules) == [(1440, 0, 0), (1440, 0, 0)]
  expect split(["Mon|9|10"], Rules { ..rules, weekly_threshold: 0 }) == [(0, 60, 0)]
}

test "a minute that's overtime on a holiday night has the highest percentage, and ties are ranked" {
  (overtime, night, holiday, expected) = each(
    (Percent(150), Percent(125), Percent(200), Rate.holiday),
    (150, 125, 110, :overtime),
    (150, 150.01, 110, :night),
    (150, 150, 110, :night),
    (150, 125, 150, :holiday),
    (110, 125, 125, :holiday),
    (100, 100, 100, :holiday),
  )
  expect Basis.of(:missing, :daily, true, true, Rates { overtime, night, holiday }).rate == expected
}

test "a rate of 100 still outranks ordinary time" {
  rules = Rules { ..Rules.usual(), rates: Rates { overtime: 100, night: 100, holiday: 100 } }
  expect split(["Mon|13|23"], rules) == [(480, 60, 60)]
}
