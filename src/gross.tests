import ./rules { Rules }
import ./samples { january, row, wage }

const rates = Rates { overtime: 150, night: 125, holiday: 200 }

// Returns the gross pay for rows such as "Mon|9|17", at a wage from the Monday.
fn pay_for(rows: [Str], hourly: Str, offered: Rates = rates) -> Amount? {
  shifts = rows.map(cells => row("Ann|{cells}").shift(january()))
  own = [wage("Ann|2027-01-04|{hourly}")]
  minutes = pay.divide(shifts, january(), Rules { ..Rules.usual(), rates: offered }, own)
  Gross.of(minutes, offered)?.pay
}

test "a half cent goes up, and anything less goes down" {
  expect pay_for(["Mon|9|930"], "0.01") == 0.01 and pay_for(["Mon|9|929"], "0.01") == 0
}

test "the week is rounded once, and not each shift or rate" {
  expect pay_for(["Mon|9|930", "Tue|9|930"], "10.01") == 10.01
  expect pay_for(["Mon|2130|2224"], "10.01") == 10.01
}

test "no minutes are worth nothing" { expect pay_for([], "20") == 0 }

test "the highest wage and percentages can be paid around the clock" {
  days = ["Mon|0|24", "Tue|0|24", "Wed|0|24", "Thu|0|24", "Fri|0|24", "Sat|0|24", "Sun|0|24"]
  highest = Rates { overtime: 1000, night: 1000, holiday: 1000 }

  // Only 06:00 to 08:00 on the first five days is ordinary: 10 + 158 * 10 hours' wages.
  expect pay_for(days, "9999.99", highest) == 15_899_984.10
}
