import ./explain
import ./model { Calendar }
import ./samples { autumn, january, row, spring }

fn shown(days: Week, span: Span) -> Text {
  "{week.format_reading(days.reading(span.start))} for {span.minutes()}"
}

// Returns the shift's span and then its breaks.
fn spans(cells: Str, days: Week = january()) -> List<Text> {
  found = row(cells).shift(days)
  ([found.span] + found.breaks).map(span => shown(days, span))
}

test "a day shift with two breaks" {
  expect spans("Ann|Tue|9|5:30pm|15-15:15; 12-1230")
    == ["Tue 09:00 for 510", "Tue 12:00 for 30", "Tue 15:00 for 15"]
}

test "a finish that's before the start is on the next day" {
  expect spans("Ann|Sun|22|6|2345-0015, 3-330")
    == ["Sun 22:00 for 480", "Sun 23:45 for 30", "Mon 03:00 for 30"]
  expect row("Ann|Sun|22|6").shift(january()).workday == 6
}

test "midnight can be written either way" {
  expect spans(each("Ann|Mon|16|24", "Ann|Mon|16|0")) == ["Mon 16:00 for 480"]
  expect spans("Ann|Mon|0|24") == ["Mon 00:00 for 1440"]
  expect spans("Ann|Mon|24|8") == ["Tue 00:00 for 480"]
}

test "each mistake is reported with its cell" {
  (cells, column, mistake) = each(
    (" |Mon|9|17", Column.person, Mistake.missing),
    ("\u{200b}|Mon|9|17", :person, :missing),
    ("Ann||9|17", :day, :missing),
    ("Ann|Mon||17", :start, :missing),
    ("Ann|Mon|9", :finish, :missing),
    ("Ann|T|9|17", :day, :not_a_day),
    ("Ann|Mon|9:7|17", :start, :not_a_time),
    ("Ann|Mon|9|late", :finish, :not_a_time),
    ("Ann|Mon|9|9", :finish, :no_length),
    ("Ann|Mon|24|0", :finish, :no_length),
    ("Ann|Mon|9|17|30", :breaks, :not_a_break),
    ("Ann|Mon|9|17|12-", :breaks, :not_a_time),
    ("Ann|Mon|9|17|12-12", :breaks, :no_length),
    ("Ann|Mon|9|17|8-10", :breaks, :outside_shift),
    ("Ann|Mon|9|17|1230-1", :breaks, :outside_shift),
    ("Ann|Mon|9|17|16-1701", :breaks, :outside_shift),
    ("Ann|Mon|9|17|12-13, 1259-14", :breaks, :breaks_overlap),
  )
  expect row(cells).shift(january()) fails Incomplete { column, mistake }
}

test "a night on which the clocks change is as long as it really was" {
  expect spans("Ann|Sat|22|6", spring()) == ["Sat 22:00 for 420"]
  expect spans("Ann|Sat|22|6", autumn()) == ["Sat 22:00 for 540"]
}

test "a time that the clocks skipped is refused" {
  expect spans(each("Ann|Sat|22|230", "Ann|Sun|230|9"), spring()) fails Incomplete {
    mistake: :skipped_time,
    ..,
  }

  expect spans("Ann|Sun|22|230", spring()) == ["Sun 22:00 for 270"]
}

test "1st and 2nd can be in either case" {
  expect spans("Ann|Sat|22|130 {each("1ST", "1St")}", autumn()) == ["Sat 22:00 for 210"]
  expect spans("Ann|Sat|22|130 {each("2ND", "2nD")}", autumn()) == ["Sat 22:00 for 270"]
}

test "a time that the clocks showed twice has to say which" {
  expect spans(each("Ann|Sat|22|130", "Ann|Sun|130|9"), autumn()) fails Incomplete {
    mistake: :repeated_time,
    ..,
  }

  expect spans("Ann|Sat|22|130 1st", autumn()) == ["Sat 22:00 for 210"]
  expect spans("Ann|Sat|22|130 2nd", autumn()) == ["Sat 22:00 for 270"]
  expect spans("Ann|Sat|22|6|145 1st-115", autumn()) == ["Sat 22:00 for 540", "Sun 01:45 for 30"]
}

fn on_clock(minutes: Int) -> Text { model.hours_and_minutes(minutes.floor_mod(1440)) }

// Rewrites a time such as 17:30 or 01:30 2nd on the 12-hour clock.
fn on_dial(text: Str, has_am_or_pm: Bool) -> Text {
  hour = text[..2].to_int() else panic("it begins with the hour")
  half = if not has_am_or_pm { "" } else if hour < 12 { "am" } else { "pm" }
  "{(hour + 11) % 12 + 1}{text[2..5]}{half}{text[5..]}"
}

// Expects the row to be read like one whose break is `meant`, and its cell then to show that.
fn expect_break(cells: Str, typed: Str, meant: Str, days: Week) {
  var found = row("{cells}|{typed}")
  expected = row("{cells}|{meant}")
  expect shift_or_none(found, days) == shift_or_none(expected, days)
  found.tidy(:breaks, days)
  expect found == expected
}

test "a break's end without am or pm is the nearest time that the dial shows, if it's 1 to 12" {
  days = january()
  times = List.filled_by(24 * 3, index => index / 3 * 60 + [0, 1, 59][index % 3])
  for marked in times {
    for other in times {
      var later = marked, earlier = marked
      period = if 60 <= other < 13 * 60 { 720 } else { 1440 }
      while (later - other).floor_mod(period) != 0 { later += 1 }
      while (earlier - other).floor_mod(period) != 0 { earlier -= 1 }

      // Each shift is a minute short of a day, so that a break which is misread would fit in it.
      (at, bare) = (on_clock(marked), on_clock(other))
      expect_break(
        "Ann|Mon|{at}|{on_clock(marked - 1)}",
        "{on_dial(at, true)}-{bare}",
        "{at}-{on_clock(later)}",
        days,
      )
      expect_break(
        "Ann|Mon|{on_clock(marked + 1)}|{at}",
        "{bare}-{on_dial(at, true)}",
        "{on_clock(earlier)}-{at}",
        days,
      )
    }
  }
}

test "am or pm can be left off either end of a short break, even as the clocks change" {
  calendar = each(Calendar.all)
  days = calendar.week()
  for from in calendar.change - 135..=calendar.change + 135 by 15 {
    for length in [1, 15, 30, 59, 60, 61, 659] {
      start = from - 12 * 60
      if not 0 <= calendar.day(start) < 7 { continue }
      (first, last) = (calendar.typed_time(from), calendar.typed_time(from + length))
      cells = "Ann|{calendar.day_name(calendar.day(start))}|{calendar.typed_time(start)}|{last}"
      expect shift_or_none(row("{cells}|{first}-{last}"), days) is not none
      for is_first in [true, false] {
        typed = "{on_dial(first, is_first)}-{on_dial(last, not is_first)}"
        expect_break(cells, typed, "{first}-{last}", days)
      }
    }
  }
}

test "a break that's typed before its day and start is tidied to the shorter length too" {
  expect_break("Ann|||", "5-5:30pm, 11:45pm-12:15", "17:00-17:30, 23:45-00:15", january())
}

test "a short break that only lacks its 1st is refused, and not begun in the afternoon" {
  expect_break("Ann|Sat|13|3", "1:45-1:15am 2nd", "01:45-01:15 2nd", autumn())
  expect spans("Ann|Sat|13|3|1:45-1:15am 2nd", autumn()) fails Incomplete {
    column: :breaks,
    mistake: :repeated_time,
  }

  expect spans("Ann|Sun|0|15|1:30-2pm", autumn()) == ["Sun 00:00 for 960", "Sun 13:30 for 30"]
}

test "a break with am at one end doesn't run round the clock to a 1st that has passed" {
  typed = each("1:15am 2nd-1:45 1st", "1:45am 2nd-1:45 1st")
  expect_break("Ann|Sun|1 2nd|150 1st", typed, typed, autumn())
  expect spans("Ann|Sun|1 2nd|150 1st|{typed}", autumn()) fails Incomplete {
    column: :breaks,
    mistake: :not_a_break,
  }
}

fn advice_on(typed: Entry) -> Text {
  _ = typed.shift(autumn()) catch problem { return explain.advice(problem) }
  ""
}

test "in every cell and on either clock, seconds of :00 change nothing, and others are refused" {
  (cells, column) = each(
    ("Ann|Mon|9:00#|17", Column.start),
    ("Ann|Mon|12:00# AM|17", :start),
    ("Ann|Sun|1:30#am 2nd|9", :start),
    ("Ann|Mon|9|24:00#", :finish),
    ("Ann|Mon|9|5:59#p", :finish),
    ("Ann|Mon|9|17|1:00#-1:30 PM", :breaks),
    ("Ann|Mon|9|17|10-11, 12-12:30#", :breaks),
  )
  var plain = row(cells.replace("#", "")), whole = row(cells.replace("#", ":00"))
  expect whole.shift(autumn()) == plain.shift(autumn())
  plain.tidy(column, autumn())
  whole.tidy(column, autumn())
  expect whole == plain

  for seconds in List.filled_by(60, index => (index + 1).zero_pad(2)) + ["0", "000", "00.5"] {
    var typed = row(cells.replace("#", ":{seconds}"))
    typed.tidy(column, autumn())
    expect typed.cell(column).contains(":{seconds}")
    expect advice_on(typed).starts_with("{column.title}: times are in whole minutes")
  }
}

test "any of Unicode's spaces is read as an ordinary one, anywhere in a time or a break" {
  (column, text) = each(
    (Column.start, "1:30:00 AM 2nd"),
    (:start, "930"),
    (:start, "9:00:30 AM"),
    (:finish, "5:30p"),
    (:breaks, "1-1:30 PM, 3pm – 3:15;"),
  )
  days = autumn()
  for at in 0..=text.char_count() {
    for space in samples.spaces.chars {
      var plain = row("Ann|Sun|9|18"), found = copy plain
      plain.cell(column) = samples.with_space(text, at, ' ')
      found.cell(column) = samples.with_space(text, at, space)
      expect shift_or_none(found, days) == shift_or_none(plain, days)
      expect advice_on(found) == advice_on(plain)

      plain.tidy(column, days)
      found.tidy(column, days)
      expect found.cell(column).replace("{space}", " ") == plain.cell(column)
    }
  }
}

test "no space joins the hours to the minutes" {
  for space in samples.spaces.chars {
    expect spans("Ann|Mon|9{space}30|17") fails Incomplete { column: :start, mistake: :not_a_time }
  }
}

test "no row makes the reader panic" (typed: Entry) {
  _ = typed.shift(january()) catch _ {}
}

test "tidying keeps a row's meaning, and leaves what can't be read" {
  (cells, expected) = each(
    (
      " Ann  Lee|2027-11-06|10pm|130 2nd|23 - 2330;0-015",
      "Ann Lee|Sat|22:00|01:30 2nd|23:00-23:30, 00:00-00:15",
    ),
    ("Ann|someday|9:7||12-13, 30", "Ann|someday|9:7||12:00-13:00, 30"),
  )
  var typed = row(cells)
  for column in Column.all { typed.tidy(column, autumn()) }
  expect typed == row(expected)
  expect shift_or_none(typed) == shift_or_none(row(cells))
}

test "tidying changes no drawn row's shift or person" (seed: u64, calendar: Calendar) {
  days = calendar.week()
  for work in model.draw_shop(seed, calendar).rows {
    typed = work.typed(calendar)
    var tidied = copy typed
    for column in Column.all { tidied.tidy(column, days) }
    expect shift_or_none(tidied, days) == shift_or_none(typed, days)
    expect tidied.person_key() == typed.person_key()
  }
}

fn shift_or_none(typed: Entry, days: Week = autumn()) -> Shift? {
  typed.shift(days) catch _ { none }
}
