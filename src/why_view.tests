import time
import /test/keyboard { ctrl, down, end, escape }
import ./desk { Desk, expect_only }
import ./model { Calendar, Shop }
import ./rules { Rates, Rules }
import ./samples { january }

const long_week = [
  "Ann|Mon|8|18",
  "Ann|Tue|9|17",
  "Ann|Wed|9|17",
  "Ann|Thu|9|17",
  "Ann|Fri|9|13",
  "Ann|Sat|16|23|19-1930",
]

test "the panel says when overtime began and why, as the row is typed" {
  var desk = Desk.new()
  expect desk.press("Ann\rmo\r9\r").contains("Finish: it has to be filled in.")
  expect desk.press("17").contains("No overtime in this shift.")
  screen = desk.press("30")
  expect screen.contains("Daily overtime began Mon 17:00, after 8h of work for Monday.")
  expect screen.contains("Mon 17:00–17:30 30 min overtime past the daily threshold")
  expect screen.contains("Ann's week: 480 ordinary, 30 overtime, 0 premium")
}

test "the panel shows weekly overtime, and not another day's" {
  var desk = Desk.new(long_week)
  screen = desk.press(down.repeat(5))
  expect screen.contains("Weekly overtime began Sat 20:30") and not screen.contains("began Mon")
  expect screen.contains("Sat 22:00–23:00 60 min premium night hours, outranks weekly overtime")
}

test "the panel warns that a person's other rows need fixing" {
  var desk = Desk.new(["Ann|Mon|9|17", "Ann|Tue|9|12", "Ann|Tue|11|13"])
  expect desk.press("").contains("it leaves out 2 rows to fix")
  expect desk.press(down).contains("This shift overlaps row 3, Tue 11–13.")
}

test "the whole week can be read, and keys don't reach the sheet meanwhile" {
  var desk = Desk.new(long_week)
  screen = desk.press("{ctrl('w')}x")
  expect screen.contains("Daily overtime began Mon 16:00") and screen.contains("Monday, row 1: 10h")
  expect desk.press(end).contains("Saturday, row 6: 6h 30m")
  expect desk.press(escape).contains("1 Ann Mon 8 18")
}

test "the whole week shows the longest reason in full, even beside a scrollbar" {
  var desk = Desk.new(["Ann|Mon|1|9", "Ann|Tue|1|23", "Ann|Wed|1|23", "Ann|Thu|1|23"])
  desk.state.set_rules(Rules {
    ..Rules.usual(),
    weekly_threshold: 60,
    holidays: [january().date(0)],
  })

  expect desk.press(ctrl('w')).contains("240 min premium holiday night, outranks weekly overtime")
}

test "with rates, the longest reasons still fit in the panel and the whole week" {
  (rates, expected) = each(
    (
      Rates { overtime: 999.99, night: 100, holiday: 100 },
      "overtime 999.99% weekly, outranks holiday, night",
    ),
    (
      Rates { overtime: 100, night: 999.99, holiday: 100 },
      "night 999.99% outranks holiday, weekly overtime",
    ),
    (
      Rates { overtime: 100, night: 100, holiday: 999.99 },
      "holiday 999.99% outranks night, weekly overtime",
    ),
  )
  var desk = Desk.new(["Ann|Mon|1|9", "Ann|Tue|1|23", "Ann|Wed|1|23", "Ann|Thu|1|23"])
  holidays: List<time.Date> = [january().date(0)]
  desk.state.set_rules(Rules { ..Rules.usual(), weekly_threshold: 60, holidays, rates })
  expect desk.press("").contains(expected) and desk.press(ctrl('w')).contains(expected)
}

test "a raise splits a shift at midnight, and the panel says so" {
  var desk = Desk.with_wages(["Cy|2027-01-01|15", "Cy|2027-01-11|16"], ["Cy|Sun|20|4"])
  screen = desk.press("")
  expect screen.contains("From 2027-01-11, the wage is 16.00.")
  expect screen.contains("Sun 22:00–00:00 120 min night 125% night hours")
  expect screen.contains("Mon 00:00–04:00 240 min night 125% night hours")

  desk.state.set_rules(Rules.usual())
  expect desk.press("").contains("Sun 22:00–04:00 360 min premium night hours")
}

test "the whole week begins with the minutes for each rate and wage, and what they earned" {
  var desk = Desk.with_wages(["Cy|2027-01-01|15", "Cy|2027-01-11|16"], ["Cy|Sun|20|4"])
  expect desk.pay_lines() == [
    "120 ordinary minutes at 15.00 × 100%",
    "120 night minutes at 15.00 × 125%",
    "240 night minutes at 16.00 × 125%",
    "Ordinary pay: 30.00",
    "Night pay: 117.50",
    "Gross pay: 147.50",
  ]
}

test "the whole week leaves out the pay of a rate that has no minutes" {
  var desk = Desk.with_wages(["Ann|2027-01-01|20"], ["Ann|Mon|14|2"])
  expect desk.pay_lines()[2..]
    == ["Ordinary pay: 160.00", "Overtime pay: 120.00", "Gross pay: 280.00"]
}

test "the whole week gives a rate that has minutes, even if they come to nothing" {
  var desk = Desk.with_wages(["Ann|2027-01-01|0.01"], ["Ann|Mon|21|2201"])
  expect desk.pay_lines()[2..] == ["Ordinary pay: 0.01", "Night pay: 0.00", "Gross pay: 0.01"]
}

test "the whole week gives the pay at all four rates, in order" {
  var desk = Desk.with_wages(["Fay|2027-01-01|12"], ["Fay|Mon|8|18", "Fay|Tue|20|2"])
  desk.state.set_rules(Rules { ..desk.state.rules, holidays: [samples.date("2027-01-06")] })
  expect desk.pay_lines()[4..] == [
    "Ordinary pay: 120.00",
    "Overtime pay: 36.00",
    "Night pay: 30.00",
    "Holiday pay: 48.00",
    "Gross pay: 234.00",
  ]
}

fn expect_panel(shop: Shop, row: Size, screen: Str) {
  own = shop.rows[row]
  if not shop.is_paid(row) {
    expect not screen.contains(" min ") and not screen.contains("overtime began")
    return
  }

  worked = shop.worked(own.person())
  onsets = shop.onsets(worked, shop.calendar.day(own.whole.from))
  expect_only(screen, " min ", shop.parts(row, worked))
  expect_only(screen, "overtime began", onsets)
  expect screen.contains("No overtime in this shift.") == onsets.is_empty()

  missing = shop.day_without_wage(row).map(day => "has no wage for {shop.calendar.date(day)}.")
  expect_only(screen, "has no wage", if missing is some(text) { [text] } else { [] })

  rates = model.split(worked)
  expect screen.contains("'s week: {rates[0]} ordinary, {rates[1]} overtime, {rates[2]} premium")
}

test "the panel explains each row as the model does" (seed: u64, calendar: Calendar) {
  shop = model.draw_shop(seed, calendar)
  var desk = Desk.with_shop(shop)
  for row in 0..shop.rows.size {
    expect_panel(shop, row, desk.press(if row == 0 { "" } else { down }))
  }
}

test "a person's whole week is explained as the model does" (seed: u64, calendar: Calendar) {
  shop = model.draw_shop(seed, calendar)
  first = shop.rows.first() else return
  worked = shop.worked(first.person())
  var headings = List<Text>(), parts = List<Text>()
  for row in List
      .filled_by(shop.rows.size, row => row)
      .sorted_by(row => shop.rows[row].whole.from) {
    own = shop.rows[row]
    if own.person() != first.person() or not shop.is_paid(row) { continue }
    length = model.length(worked.count(minute => minute.row == row))
    headings.push("{calendar.day_name(calendar.day(own.whole.from))}, row {row + 1}: {length}")
    parts.append(shop.parts(row, worked))
  }

  var desk = Desk.with_shop(shop)
  screen = desk.press(ctrl('w'))
  expect_only(screen, "overtime began", shop.onsets(worked))
  expect_only(screen, "day, row ", headings)
  expect_only(screen, " × ", shop.working(worked))
  gross = shop.gross(worked).map(cents => "Gross pay: {model.two_decimals(cents)}")
  expect_only(screen, "Gross pay", if gross is some(text) { [text] } else { [] })
  expect_only(screen, " pay: ", shop.slip(worked))
  expect_only(screen, " min ", parts)
}

test "an exported line's amounts add up to its gross pay, and are those of the whole week" (
  seed: u64,
  calendar: Calendar,
) {
  shop = model.draw_shop(seed, calendar)
  first = shop.rows.first() else return
  var desk = Desk.with_shop(shop)
  report = desk.state.report() else return
  if shop.settings.percentages is none { return }

  screen = desk.press(ctrl('w'))
  for line in report.csv.lines()[1..] {
    cells = line.split(',').list()
    cents = cells[8..].map(cell => cell.replace(".", "").to_int() else panic("it's an amount"))
    expect cents.size == 5 and cents[1..].sum() == cents[0]
    if cells[1].lower_ascii() != first.person() { continue }

    for at, title in ["Gross", "Ordinary", "Overtime", "Night", "Holiday"] {
      shown = screen.cut_text("{title} pay: ").1?.words().first() else "0.00"
      expect shown == cells[8 + at]
    }
  }
}
