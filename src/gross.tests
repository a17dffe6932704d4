import ./rules { Rules }
import ./samples { date, january, rates, row, wage }

// Works out rows such as "Mon|9|17", at a wage from the Monday.
fn earned_for(rows: [Str], hourly: Str, offered: Rates, holidays: [Str] = []) -> Gross? {
  shifts = rows.map(cells => row("Ann|{cells}").shift(january()))
  own = [wage("Ann|2027-01-04|{hourly}")]
  rules = Rules { ..Rules.usual(), rates: offered, holidays: holidays.map(text => date(text)) }
  Gross.of(pay.divide(shifts, january(), rules, own), offered)
}

fn pay_for(rows: [Str], hourly: Str, offered: Rates = rates) -> Amount? {
  earned_for(rows, hourly, offered)?.pay
}

// Returns the pay at each rate, and the gross pay. Wednesday is a holiday.
fn slip(rows: [Str], hourly: Str) -> Text {
  earned = earned_for(rows, hourly, rates, ["2027-01-06"]) else panic("there's a wage")
  "{Rate.all.map(rate => earned.pay_at(rate).text()).join(" + ")} = {earned.pay}"
}

test "a half cent goes up, and anything less goes down" {
  expect pay_for(["Mon|9|930"], "0.01") == 0.01 and pay_for(["Mon|9|929"], "0.01") == 0
}

test "the week is rounded once, and not each shift or rate" {
  expect pay_for(["Mon|9|930", "Tue|9|930"], "10.01") == 10.01
  expect pay_for(["Mon|2130|2224"], "10.01") == 10.01
}

test "no minutes are worth nothing" { expect pay_for([], "20") == 0 }

test "the highest wage and percentages can be paid around the clock" {
  days = ["Mon|0|24", "Tue|0|24", "Wed|0|24", "Thu|0|24", "Fri|0|24", "Sat|0|24", "Sun|0|24"]
  highest = Rates { overtime: 1000, night: 1000, holiday: 1000 }

  // Only 06:00 to 08:00 on the first five days is ordinary: 10 + 158 * 10 hours' wages.
  expect pay_for(days, "9999.99", highest) == 15_899_984.10
}

test "each rate has the whole pay for its minutes" {
  expect slip(["Mon|8|18", "Tue|20|2"], "12") == "120.00 + 36.00 + 30.00 + 48.00 = 234.00"
  expect slip([], "12") == "0.00 + 0.00 + 0.00 + 0.00 = 0.00"
}

test "where the nearest cents would come to too much, the later rates keep theirs" {
  // Each of these rates is worth 5.005.
  expect slip(["Mon|2130|2224"], "10.01") == "5.00 + 0.00 + 5.01 + 0.00 = 10.01"

  // Each is worth half a cent more than a whole number of them.
  expect slip(["Mon|9|1720", "Tue|2130|2224", "Wed|9|915"], "10.01")
    == "85.08 + 5.00 + 5.01 + 5.01 = 100.10"
}

test "where they would come to too little, the rate that lost the most gets the cent" {
  // These are worth 0.45 and 0.25 of a cent.
  expect slip(["Mon|2133|2212"], "0.01") == "0.01 + 0.00 + 0.00 + 0.00 = 0.01"
}

test "a rate that's worth whole cents gets just those" {
  // Overtime is worth 5.005, and the holiday 0.667333….
  expect slip(["Mon|9|1720", "Wed|9|902"], "10.01") == "80.08 + 5.00 + 0.00 + 0.67 = 85.75"
}

test "a rate is rounded once, and not at each wage" {
  own = [wage("Ann|2027-01-04|10.01"), wage("Ann|2027-01-05|10.03")]
  shifts = ["Ann|Mon|9|930", "Ann|Tue|9|930"].map(cells => row(cells).shift(january()))
  minutes = pay.divide(shifts, january(), samples.rules_with_rates(), own)
  expect Gross.of(minutes, rates)?.pay_at(:ordinary) == 10.02
}
