import /test/keyboard { ctrl }
import ./desk { Desk }
import ./model { Calendar, Period, Settings, Shop, Work }
import ./rules { Rules }
import ./samples { rows }
import ./week { Week }

test "a row splits as it's typed" {
  var desk = Desk.new()
  expect desk.press("Ann\rmo\r9\r").contains("1 Ann Mon 09:00 ? ! needs a finish")
  expect desk.press("18").contains("1 Ann Mon 09:00 18_ 480 60 0")
  expect desk.press("\r12-1230\r").contains("1 Ann Mon 09:00 18:00 12:00-12:30 480 30 0")
  expect desk.press("\r\r20\r4\r").contains("2 Ann Tue 20:00 04:00+1 120 0 360")
}

test "a break needs am or pm at only one end" {
  (keys, breaks, minutes) = each(
    ("9am\r5pm\r1-1:30pm", "13:00-13:30", "450 0 0"),
    ("9am\r5pm\r11:30-12:15pm, 3pm-3:15", "11:30-12:15, 15:00-15:15", "420 0 0"),
    ("8pm\r4am\r11:45-12:15am", "23:45-00:15", "120 0 330"),
  )
  var desk = Desk.new(size: (120, 24))
  expect desk.press("Bob\rMon\r{keys}").contains("_ {minutes}")
  expect desk.press("\r").contains("{breaks} {minutes}")
}

test "a break that has no length, or runs into the night, holds back the export" {
  (typed, shown) = each(("5-5pm", "17:00-17:00"), ("12-1", "12:00-01:00"))
  var desk = Desk.new()
  expect desk.press("Ann\rMon\r5am\r6pm\r{typed}").contains("{typed}_ ! check the breaks")
  expect desk.press("\r").contains("{shown} ! check the breaks")
  expect desk.press(ctrl('e')).contains("Fix 1 row before exporting.")
}

test "on the night when the clocks go back, the table says which time a row has" {
  (second, days) = (each("2nd", "2ND"), Week.new(samples.date("2026-10-26"), samples.new_york()))
  var desk = Desk.of(App.new(days, Rules.usual(), []))
  screen = desk.press("Ed\rSat\r18\r1:30 1st\r\rFay\rSat\r18\r1:30 {second}\r\r")
  expect screen.contains("1 Ed Sat 18:00 01:30 1st+1 240 0 210")
  expect screen.contains("2 Fay Sat 18:00 01:30 2nd+1 240 0 270")
}

test "1st and 2nd show even in a cell that was saved in the middle of typing" {
  entries = rows(["Ed|Sun|1:15:00 AM 1ST|1:30:00 AM 2ND"])
  var desk = Desk.of(App.new(samples.autumn(), Rules.usual(), entries))
  expect desk.press("").contains("1 Ed Sun 01:15 1st 01:30 2nd 0 0 75")
}

test "a sheet without 1st or 2nd has that room for its names" {
  entries = rows(["Christopher L|Sat|22:00|06:00"])
  var desk = Desk.of(App.new(samples.autumn(), Rules.usual(), entries))
  expect desk.press("").contains("1 Christopher L Sat 22:00 06:00+1 0 0 540")
}

test "at 80 columns, a row around a clock change shows all its times and figures" {
  calendar = each(Calendar.all)
  offsets = [-400, -61, -60, -30, -1, 0, 29, 59, 60]
  (from, to) = (calendar.change + each(offsets), calendar.change + each(offsets))
  if from >= to { return }

  // Bob has a break, and a start that may be a repeated time.
  (first, rest) = (calendar.change - each(30, 120), calendar.change + 180)
  works: List<Work> = [
    Work { name: "Ann", whole: Period { from, to }, breaks: [] },
    Work {
      name: "Bob",
      whole: Period { from: first, to: rest + 60 },
      breaks: [Period { from: rest, to: rest + 30 }],
    },
  ]
  settings = Settings { daily: 60, weekly: none, night: Period { from: 0, to: 90 }, holidays: [] }
  in_week = works.filter(work => 0 <= calendar.day(work.whole.from) < 7)
  shop = Shop { calendar, settings, rows: in_week, elsewhere: [] }
  var desk = Desk.with_shop(shop)
  screen = desk.press("")
  for row, work in in_week {
    typed = work.typed(calendar)
    mark = if calendar.day(work.whole.to - 1) > calendar.day(work.whole.from) { "+1" } else { "" }
    times = "{typed.start} {typed.finish}{mark} {typed.breaks}".trim()
    expect screen.lines()[2 + row].ends_with(" {times} {model.figures(shop.worked(work.person()))}")
  }
}
