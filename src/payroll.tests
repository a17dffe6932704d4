import ./model { Calendar }
import ./rules { Rules }
import ./samples { january, rows }

fn exported(lines: [Str]) -> Text? {
  Report.of(Review.of(rows(lines), january(), Rules.usual()), january().first_day)?.csv
}

test "each person has one line, in the order of their names" {
  expect exported(["Zoe|Mon|9|10", "Élan, Jo|Mon|12|23", "", "zoe|Tue|9|10"])
    == "week_start,name,ordinary_minutes,overtime_minutes,premium_minutes,total_minutes\r\n"
      + "2027-01-04,\"Élan, Jo\",480,120,60,660\r\n"
      + "2027-01-04,Zoe,120,0,0,120\r\n"
}

test "a name that's typed on one row and pasted on another gets one line, with its overtime" {
  (typed, pasted) = each(
    ("O'Brien", "O’Brien"),
    ("Mary-Jo", "Mary\u{2011}Jo"),
    ("Ann", "Ann\u{61c}"),
    ("Ann", "Ann\u{200d}"),
    ("Ann", "Ann\u{fe0f}"),
    ("Işık", "IŞIK"),
    ("Ali", "ALİ"),
  )
  text = exported(["{typed}|Mon|7|15", "{pasted}|Mon|16|18"]) else panic("both rows are complete")
  expect text.lines()[1..] == ["2027-01-04,{typed},480,120,0,600"]
}

test "one row that needs fixing holds back everyone's totals" {
  expect exported(["Ann|Mon|9|17", each("Bob|Mon|9", "|Mon|9|17", "Ann|Mon|16|18")]) is none
}

test "a spreadsheet won't run a name as a formula" {
  expect exported(["=1+1|Mon|9|10"]) is some(text) and text.contains(`,"'=1+1",`)
}

test "the export agrees with the model's, or is refused when that is" (
  seed: u64,
  calendar: Calendar,
) {
  shop = model.draw_shop(seed, calendar)
  expect shop.opened().report()?.csv == shop.payroll()
}
