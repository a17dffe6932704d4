import random { Rng }
import /test/keyboard { ctrl, down, escape, pasted, up }
import ./desk { Desk, expect_only }
import ./model { Calendar, Period }
import ./review { Review }
import ./rules { Rules }
import ./samples { autumn, january, spring }

fn warnings_on(cells: Str, days: Week) -> List<Text> {
  typed = samples.row(cells)
  for_row(typed, Review.of([typed], days, Rules.usual()).outcomes[0], days)
}

test "a very long shift is pointed out, and a usual night isn't" {
  expect warnings_on("Ann|Sat|22|6", each(january(), spring(), autumn())) == []
  expect warnings_on("Ann|Mon|9|5", january())
    == ["This shift lasts 20h. For the afternoon, write 17 or 5pm."]
}

test "the panel points out a shift that may have been meant to end in the afternoon" {
  var desk = Desk.new(["Ann|Mon|9|5"])
  expect desk.press("").contains("This shift lasts 20h.")
}

test "a pasted shift of over 16 hours is pointed out before it's exported" {
  var desk = Desk.new()
  _ = desk.press(pasted(["Bob|Mon|9|17", "Ann|Mon|9|5"]))
  screen = desk.press(ctrl('e'))
  expect screen.contains("Over 16h: row 2. For the afternoon, write 17 or 5pm.")
  expect screen.contains("Ready to export")
}

type MinutesOver = Int where -2 <= it <= 2
type Lengths = List<MinutesOver> where it.size <= 8

test "wherever the cursor is, the totals point out just the shifts of over 16 hours" (
  lengths: Lengths,
  cursor_row: u8,
) {
  var lines = List<Text>(), long = List<Text>()
  for row, over in lengths {
    finish = model.hours_and_minutes(60 + over)
    lines.push("Clerk {row % 3}|2027-01-0{4 + row / 3}|9|{finish}|12-13")
    if over > 0 { long.push("{row + 1}") }
  }

  var desk = Desk.new(lines.map(line => line[..]))
  screen = desk.press(down.repeat(cursor_row % 9) + ctrl('e'))
  match long.size {
    0 => expect not screen.contains("Over 16h")
    1 => expect screen.contains("Over 16h: row {long[0]}.")
    2 | 3 => expect screen.contains("Over 16h: rows {long.join(", ")}.")
    else => expect screen.contains("rows {long[..3].join(", ")} and {long.size - 3} more.")
  }
}

// Returns up to three breaks. Most often they take half of the shift, or miss that by a minute.
fn draw_long_breaks(edit rng: Rng, whole: Period) -> List<Period> {
  length = whole.to - whole.from
  total = [length / 2, length / 2 + 1, rng.below(length + 1)][rng.below(3)]
  var breaks = List<Period>(), from = whole.from, resting = total, working = length - total
  for to_come in reverse 0..3 {
    gap = rng.below(working + 1)
    minutes = if to_come == 0 { resting } else { rng.below(resting + 1) }
    if minutes > 0 {
      breaks.push(Period { from: from + gap, to: from + gap + minutes })
    }

    (from, resting, working) = (from + gap + minutes, resting - minutes, working - gap)
  }

  breaks
}

test "just the complete rows with more break than work are warned of, in the panel and the totals" (
  seed: u64,
  calendar: Calendar,
) {
  var rng = random.new(seed), shop = model.draw_shop(seed, calendar)
  for edit work in shop.rows { work.breaks = draw_long_breaks(edit rng, work.whole) }

  var desk = Desk.of(shop.opened()), warned = List<Text>()
  for row, work in shop.rows {
    (resting, working) = work.break_and_work()
    is_warned = work.is_complete() and resting > working
    warning = "More break ({model.length(resting)}) than work ({model.length(working)})."
    panel = desk.press(if row == 0 { "" } else { down })
    expect_only(panel, "More break", if is_warned { [warning] } else { [] })
    if is_warned { warned.push("{row + 1}") }
  }

  totals = desk.press(ctrl('e'))
  match warned.size {
    0 => expect not totals.contains("More break")
    1 => expect totals.contains("More break than work: row {warned[0]}.")
    2 | 3 => expect totals.contains("More break than work: rows {warned.join(", ")}.")
    else =>
      expect totals.contains("work: rows {warned[..3].join(", ")} and {warned.size - 3} more.")
  }
}

test "a row may get both warnings, and keeps just the one about its break while it overlaps" {
  afternoon = "For the afternoon, write 17 or 5pm."
  in_panel: List<Text> = [
    "More break (13h) than work (7h). {afternoon}",
    "This shift lasts 20h. {afternoon}",
  ]
  with_totals: List<Text> = [
    "More break than work: row 1. {afternoon}",
    "Over 16h: row 1. {afternoon}",
  ]
  var desk = Desk.new(["Ann|Mon|9|5|10-23"])
  expect desk.press("").contains("1 Ann Mon 9 5+1 10-23 60 0 360")
  expect_only(desk.press(""), afternoon, in_panel)
  expect_only(desk.press(ctrl('e')), afternoon, with_totals)
  _ = desk.press(escape)
  expect_only(desk.press(ctrl('w')), afternoon, in_panel)
  _ = desk.press(escape)

  screen = desk.press("{down}Ann\rMon\r12\r13{up}")
  expect screen.contains("This shift overlaps row 2")
  expect_only(screen, afternoon, in_panel[..1])
  expect_only(desk.press(ctrl('e')), afternoon, with_totals[..1])
}

test "night hours that end at noon, and a shift of exactly 16 hours, get no warning" {
  var desk = Desk.new(["Ann|Mon|8am|4pm", "Bob|Mon|1|5pm"])
  expect desk.press("{ctrl('o')}\t\t8pm-12\r").contains("1 Ann Mon 8am 4pm 240 0 240")
  expect desk.press(ctrl('o')).contains("Night hours 20:00-12:00")
  _ = desk.press(escape)
  panel = desk.press(down)
  expect panel.contains("Bob's week: 0 ordinary, 300 overtime, 660 premium")
  expect not panel.contains("For the afternoon")
  totals = desk.press(ctrl('e'))
  expect totals.contains("Ready to export") and not totals.contains("For the afternoon")
}
