import ./model { Calendar }
import ./money
import ./rules { Rates, Rules }
import ./samples { date, january, rows, wage }

pub fn exported(lines: [Str]) -> Text? {
  Report.of(Review.of(rows(lines), january(), Rules.usual()), january().first_day)?.csv
}

test "each person has one line, in the order of their names" {
  expect exported(["Zoe|Mon|9|10", "Élan, Jo|Mon|12|23", "", "zoe|Tue|9|10"])
    == "week_start,name,ordinary_minutes,overtime_minutes,premium_minutes,total_minutes\r\n"
      + "2027-01-04,\"Élan, Jo\",480,120,60,660\r\n"
      + "2027-01-04,Zoe,120,0,0,120\r\n"
}

test "one row that needs fixing holds back everyone's totals" {
  expect exported(["Ann|Mon|9|17", each("Bob|Mon|9", "|Mon|9|17", "Ann|Mon|16|18")]) is none
}

test "a spreadsheet won't run a name as a formula" {
  expect exported(["=1+1|Mon|9|10"]) is some(text) and text.contains(`,"'=1+1",`)
}

test "the export agrees with the model's, or is refused when that is" (
  seed: u64,
  calendar: Calendar,
) {
  shop = model.draw_shop(seed, calendar)
  expect shop.opened().report()?.csv == shop.payroll()
}

const six_columns =
  "week_start,name,ordinary_minutes,overtime_minutes,premium_minutes,total_minutes"

const nine_columns = "{six_columns},night_minutes,holiday_minutes,gross_pay"

const thirteen_columns = "{nine_columns},ordinary_pay,overtime_pay,night_pay,holiday_pay"

fn report_of(typed: [Str], listed: [Str], rates: Rates?, holidays: [Str] = []) -> Report? {
  rules = Rules { ..Rules.usual(), rates, holidays: holidays.map(text => date(text)) }
  shop_wages = Wages.of(listed.map(cells => wage(cells)))
  sheet = Review.of(rows(typed), january(), rules, shop_wages: shop_wages)
  Report.of(sheet, january().first_day)
}

fn paid(typed: [Str], listed: [Str], rates: Rates?, holidays: [Str] = []) -> Text? {
  report_of(typed, listed, rates, holidays)?.csv
}

fn file(titles: Str, people: [Str]) -> Text {
  "{titles}\r\n" + people.map(cells => "2027-01-04,{cells}\r\n").join("")
}

test "overtime at night is exported as whichever pays more, and a tie as night" {
  (night, expected) = each(
    (money.Percent(125), "Ann,480,240,0,720,0,0,280.00,160.00,120.00,0.00,0.00"),
    (150, "Ann,480,0,240,720,240,0,280.00,160.00,0.00,120.00,0.00"),
    (162.5, "Ann,480,0,240,720,240,0,290.00,160.00,0.00,130.00,0.00"),
  )
  expect paid(["Ann|Mon|14|2"], ["Ann|2027-01-01|20.00"], Rates { ..samples.rates, night })
    == file(thirteen_columns, [expected])
}

test "a week without rates has six columns, and needs no wages" {
  listed = ["Ann|2027-01-01|20", "Gus|2027-01-06|20"]
  expect paid(["Ann|Mon|14|2"], listed, none) == file(six_columns, ["Ann,480,0,240,720"])

  typed = ["ANN|Mon|9|17", "Anne|Tue|9|17", "Gus|Tue|22|6"]
  expect paid(typed, listed, samples.rates) is none
  expect paid(typed, listed, none)
    == file(six_columns, ["ANN,480,0,0,480", "Anne,480,0,0,480", "Gus,0,0,480,480"])
}

test "a holiday is outranked by a night or overtime that pays more" {
  (holiday, expected) = each(
    (money.Percent(200), "Bob,120,0,450,570,120,330,279.00,36.00,0.00,45.00,198.00"),
    (110, "Bob,120,90,360,570,360,0,211.50,36.00,40.50,135.00,0.00"),
  )
  rates = Rates { ..samples.rates, holiday }
  expect paid(["Bob|Tue|20|6|1-1:30"], ["Bob|2027-01-01|18"], rates, ["2027-01-06"])
    == file(thirteen_columns, [expected])
}

test "weekly overtime outranks the night" {
  typed = [
    "Fay|Mon|8|17", "Fay|Tue|8|17", "Fay|Wed|8|17", "Fay|Thu|8|17", "Fay|Fri|8|17", "Fay|Sat|4|8",
  ]
  expect paid(typed, ["Fay|2027-01-01|12.00"], samples.rates)
    == file(thirteen_columns, ["Fay,2400,540,0,2940,0,0,642.00,480.00,162.00,0.00,0.00"])
}

test "a week with rates has thirteen columns, even with nobody or no minutes on it" {
  expect paid([], [], samples.rates) == file(thirteen_columns, [])
  expect paid(["Ann|Mon|9|10|9-10"], [], samples.rates)
    == file(thirteen_columns, ["Ann,0,0,0,0,0,0,0.00,0.00,0.00,0.00,0.00"])
}

test "pay of over a thousand has no comma" {
  expect paid(["Ann|Mon|9|10"], ["Ann|2027-01-01|1234.5"], samples.rates)
    == file(thirteen_columns, ["Ann,60,0,0,60,0,0,1234.50,1234.50,0.00,0.00,0.00"])
}

test "someone who worked at all four rates has an amount for each" {
  expect paid(["Fay|Mon|8|18", "Fay|Tue|20|2"], ["Fay|2027-01-01|12"], samples.rates, [
    "2027-01-06",
  ]) == file(thirteen_columns, ["Fay,600,120,240,960,120,120,234.00,120.00,36.00,30.00,48.00"])
}

test "two half cents don't make the amounts come to more than the gross pay" {
  expect paid(["Di|Mon|2130|2224"], ["Di|2027-01-01|10.01"], samples.rates)
    == file(thirteen_columns, ["Di,30,0,24,54,24,0,10.01,5.00,0.00,5.01,0.00"])
}

test "a file of nine columns is the report only while all nine are right, for everyone" {
  typed = ["Ann|Mon|14|2", "=Élan, Jo|Mon|9|10"]
  listed = ["Ann|2027-01-01|20", "=Élan, Jo|2027-01-01|10"]
  jo = `"'=Élan, Jo","60","0","0","60","0","0","10.00"`
  ann = "Ann,480,240,0,720,0,0,280.00"
  earlier = file(nine_columns, [jo, ann])
  report = report_of(typed, listed, samples.rates) else panic("no row needs fixing")
  expect report.is_in(earlier)
  for at in 0..earlier.size {
    var changed = copy earlier.bytes
    changed[at] ^= 1
    expect not report.is_in(changed) and not report.is_in(earlier.bytes[..at])
  }

  expect not report.is_in(file(nine_columns, [jo, ann, "Bob,60,0,0,60,0,0,10.00"]))

  // Nor does an export outlast the week's getting rates, or losing them.
  plain = report_of(typed, listed, none) else panic("no row needs fixing")
  expect plain.is_in(plain.csv) and not plain.is_in(earlier) and not report.is_in(plain.csv)
}

test "a file of thirteen columns is out of date even if just the last four have changed" {
  (typed, listed) = (["Ann|Mon|9|18", "Ann|Tue|22|23"], ["Ann|2027-01-01|20"])
  before = report_of(typed, listed, samples.rates) else panic("no row needs fixing")
  swapped = Rates { ..samples.rates, overtime: 125, night: 150 }
  after = report_of(typed, listed, swapped) else panic("no row needs fixing")

  earlier = file(nine_columns, ["Ann,480,60,60,600,60,0,215.00"])
  expect before.is_in(earlier) and after.is_in(earlier)
  expect before.is_in(before.csv) and not after.is_in(before.csv)
}
