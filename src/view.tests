import random { Rng }
import /test/keyboard { backspace, ctrl, delete, down, end, escape, home, left, pasted, up }
import ./desk { Desk }
import ./entry { Column }
import ./model { Calendar, Settings, Shop, Work }
import ./review
import ./samples { january }

test "overlapping rows name each other, until one is deleted" {
  var desk = Desk.new(["Ann|Mon|9|17", "Ann|Mon|16|20"])
  screen = desk.press("")
  expect screen.contains("2 rows to fix") and screen.contains("1 Ann Mon 9 17 ! overlaps row 2")
  expect not desk.press(ctrl('d')).contains("to fix")
  expect desk.press(ctrl('z')).contains("2 Ann Mon 16 20 ! overlaps row 1")
}

test "the cursor goes round the cells that need fixing" {
  var desk = Desk.new(["Ann|Mon|9|17", "Ann|Tue|9|late", "Bob|Moon|9|17"])
  for expected in ["late", "Mo…", "late"] {
    _ = desk.press(ctrl('g'))
    expect desk.selection() == expected
  }
}

test "an arrow ends the typing, and Escape cancels it" {
  var desk = Desk.new(["Ann|Mon|9|17"])
  expect desk.press("\t\t830{down}").contains("1 Ann Mon 08:30 17 480 30 0")
  expect desk.press("{up}7{escape}").contains("1 Ann Mon 08:30 17 480 30 0")
}

test "a row without a wage is marked, explained and found, until the wage is added" {
  var desk = Desk.with_wages(
    ["Ann|2027-01-01|20", "Gus|2027-01-06|20"],
    ["ANN|Mon|9|17", "Anne|Tue|9|17", "Gus|Tue|22|6"],
  )
  var screen = desk.press("")
  expect screen.contains("2 rows to fix") and screen.contains("1 ANN Mon 9 17 480 0 0")
  expect screen.contains("2 Anne Tue 9 17 ! needs a wage\n3 Gus Tue 22 6+1 ! needs a wage")
  for name in ["Anne", "Gus", "Anne"] {
    expect desk.press(ctrl('g')).contains("{name} has no wage for 2027-01-05.")
    expect desk.selection() == name
  }

  expect desk.press(ctrl('e')).contains("Fix 2 rows before exporting.")
  _ = desk.press("\r{ctrl('p')}Gus\r2027-01-05\r19\r")
  screen = desk.press(escape)
  expect screen.contains("1 row to fix") and screen.contains("3 Gus Tue 22 6+1 0 0 480")
}

test "pasted rows are divided at once" {
  var desk = Desk.new()
  expect desk.press(pasted(["Ann|Mon|9|18"])).contains("1 Ann Mon 09:00 18:00 480 60 0")
}

test "a spreadsheet's times can be pasted with their seconds, if those are :00" {
  var desk = Desk.new()
  screen = desk.press(pasted(["Di|Tue|9:00:00 AM|17:30:00|12:00:00-12:30:00"]))
  expect screen.contains("1 Di Tue 09:00 17:30 12:00-12:30 480 0 0")
}

test "times can be pasted with a no-break space before AM or PM" {
  (before_half, by_dash) = each(("\u{202f}", "\u{2009}"), ("\u{a0}", "\u{a0}"))
  cells = "Di|Tue|9:00:00_AM|5:30:00_PM|12:00_PM~–~12:30_PM"
  var desk = Desk.new()
  screen = desk.press(pasted([cells.replace("_", before_half).replace("~", by_dash)]))
  expect screen.contains("1 Di Tue 09:00 17:30 12:00-12:30 480 0 0")
}

test "other seconds are refused, and the panel says that times are in whole minutes" {
  var desk = Desk.new()
  screen = desk.press("{pasted(["Di|Tue|9:00:30|17:30:00|12:00:00-12:30:00"])}{up}")
  expect screen.contains("! check the start")
  expect screen.contains("Start: times are in whole minutes")
}

// Whole cells and rows are among the keys, so that a random run reaches shifts that can be paid.
const some_keys: List<Text> = [
  "Ann\r",
  "mon\r",
  "9",
  "17\r",
  "12-13",
  "é",
  "\r",
  "\t",
  backspace,
  delete,
  left,
  end,
  up,
  down,
  escape,
  pasted(["Ann|Mon|16|3"]),
  ctrl('d'),
  ctrl('e'),
  ctrl('g'),
  ctrl('n'),
  ctrl('o'),
  ctrl('p'),
  ctrl('u'),
  ctrl('w'),
  ctrl('z'),
]

type Side = Int where 1 <= it <= 130

test "after any keys on any screen, what's shown is worked out from the rows as they are" (
  choices: List<u8>,
  size: (Side, Side),
) {
  var desk = Desk.new(["Ann|Mon|9|18|12-13", "Bob|Sun|22|7"], (size.0, size.1 / 3 + 1))
  for choice in choices.first_items(40) {
    _ = desk.press(some_keys[choice % some_keys.size])
    fresh = review.Review.of(
      desk.state.grid.entries,
      january(),
      desk.state.rules,
      shop_wages: desk.state.wages,
    )
    expect desk.state.review.outcomes == fresh.outcomes and desk.state.review.people == fresh.people
  }
}

// The rest makes drawn changes to a drawn shop, both by keys and in the model.

type Change =
  | paste
  | rename
  | move_finish
  | clear_finish
  | erase_breaks
  | cancel
  | insert
  | delete
  | undo
  | settings
  | add_wage
  | change_wage
  | remove_wage

type Changes = List<Change> where it.size <= 12

// The model's rows while they're edited. A blank row is none.
data Draft { shop: Shop, rows: List<Work?>, history: List<List<Work?>> = [] }

fn Draft.current(self) -> Shop { Shop { ..@shop, rows: @rows.filter_map(work => copy work) } }

fn go_to(edit desk: Desk, row: Size, column: Column) -> Text {
  moves = Int(column) - Int(desk.state.grid.cursor.column)
  sideways = (if moves > 0 { "\t" } else { left }).repeat(moves.abs())
  desk.press("{sideways}{home}{down.repeat(row)}")
}

fn type_settings(edit desk: Desk, settings: Settings, calendar: Calendar) -> Text {
  night = settings.night.map(
    hours => [hours.from, hours.to % 1440].map(at => model.hours_and_minutes(at)).join("-")
  )
  fields: List<Text> = [
    settings.daily.map(limit => model.length(limit)) else "",
    settings.weekly.map(limit => model.length(limit)) else "",
    night else "",
    settings.holidays.map(day => "{calendar.date(day)}").join(", "),
    settings.percentages.map(all => model.two_decimals(all.overtime)) else "",
    settings.percentages.map(all => model.two_decimals(all.night)) else "",
    settings.percentages.map(all => model.two_decimals(all.holiday)) else "",
  ]
  desk.press("{ctrl('o')}{fields.map(text => "{ctrl('u')}{text}").join("\t")}\r")
}

// Makes the change on a drawn row, both by keys and in the model.
fn Draft.change(edit self, edit desk: Desk, change: Change, edit rng: Rng) {
  calendar = @shop.calendar
  row = rng.below(@rows.size + 1)
  before = copy @rows
  _ = go_to(edit desk, row, :person)
  match change {
    :settings => {
      var drawn = model.draw_settings(edit rng)
      var screen = type_settings(edit desk, drawn, calendar)
      if drawn.has_noon_in_night() and drawn.night != @shop.settings.night {
        // She gives up those night hours, and keeps her other changes.
        expect screen.contains("can't include noon")
        _ = desk.press(escape)
        drawn.night = @shop.settings.night
        screen = type_settings(edit desk, drawn, calendar)
      }

      is_removing = @shop.settings.holidays.any(day => not drawn.holidays.has(day))
      expect screen.contains("This changes every week.") == is_removing
      if is_removing { _ = desk.press("y") }
      @shop.settings = drawn
      return
    }
    :add_wage | :change_wage | :remove_wage => return @change_wages(edit desk, change, edit rng)
    :undo => {
      @rows = @history.pop() else before
      _ = desk.press(ctrl('z'))
      return
    }
    :cancel => {
      _ = desk.press("Cy{escape}")
      return
    }
    :paste => {
      works = List.filled_by(2, _ => model.draw_work(edit rng, 1440 * (1 + rng.below(6))))
      lines = works.map(
        work => Column.all.map(column => copy work.typed(calendar).cell(column)).join("\t")
      )
      _ = desk.press(pasted(lines.map(line => line[..])))
      for work in reverse works { @rows.insert(row, work) }
    }
    :insert | :delete => {
      _ = desk.press(ctrl(if change is :insert { 'n' } else { 'd' }))
      if row == @rows.size { return }
      if change is :insert { @rows.insert(row, none) } else { _ = @rows.remove(row) }
    }
    :rename | :move_finish | :clear_finish | :erase_breaks => {
      var work = (@rows.get(row) else return) else return
      (column, keys) = retype(edit work, change, calendar, edit rng) else return
      _ = go_to(edit desk, row, column)
      _ = desk.press(keys)
      @rows[row] = work
    }
  }

  @history.push(before)
}

fn Draft.change_wages(edit self, edit desk: Desk, change: Change, edit rng: Rng) {
  drawn = model.draw_raise(edit rng)
  amount = model.two_decimals(drawn.cents)
  _ = desk.press(ctrl('p'))
  if change is :add_wage {
    screen = desk.press("{drawn.name}\r{@shop.calendar.date(drawn.day)}\r{amount}\r")
    expect screen.contains("already has a wage") == @shop.has_raise_like(drawn)
    if @shop.has_raise_like(drawn) { _ = desk.press(escape) } else { @shop.raises.push(drawn) }
  } else if not @shop.raises.is_empty() {
    @shop.raises.sort_by(raise => (raise.person(), raise.day))
    index = rng.below(@shop.raises.size)
    _ = desk.press(down.repeat(index))
    if change is :remove_wage {
      _ = desk.press("{ctrl('d')}y")
      _ = @shop.raises.remove(index)
    } else if @shop.raises[index].cents != drawn.cents {
      _ = desk.press("{ctrl('r')}{ctrl('u')}{amount}\ry")
      @shop.raises[index].cents = drawn.cents
    }
  }

  _ = desk.press(escape)
}

// Changes one cell in the model, and returns the keys for it, or none if it's already empty.
fn retype(edit work: Work, change: Change, calendar: Calendar, edit rng: Rng) -> (Column, Text)? {
  match change {
    :rename => {
      work.name = if work.person() == "ann" { "Bob" } else { "ann" }
      (:person, work.name)
    }
    :move_finish => {
      (work.whole, work.has_finish) = (model.draw_period(edit rng, work.whole.from, 21), true)
      (:finish, calendar.typed_time(work.whole.to))
    }
    :clear_finish if work.has_finish => {
      work.has_finish = false
      (:finish, delete)
    }
    :erase_breaks if not work.breaks.is_empty() => {
      keys = backspace.repeat(work.typed(calendar).breaks.size)
      work.breaks = []
      (:breaks, keys)
    }
    else => none
  }
}

// Expects the rows, the totals and the report to have the model's figures.
fn Draft.expect_shown(self, edit desk: Desk) {
  shop = @current()
  screen = desk.press("")
  lines = screen.lines()[2..]
  var row = 0
  for position, drawn in @rows {
    if drawn is not some(work) {
      // A blank row shows nothing, apart from what Enter would put under the cursor.
      cells = desk.state.grid
      hint = if cells.cursor.row == position { cells.suggestion(desk.state.days) } else { none }
      expect lines[position] == "{position + 1} {hint?.trim() else ""}".trim()
      continue
    }

    share = shop.worked(work.person()).filter(minute => minute.row == row)
    expect lines[position].contains(" ! ") == shop.needs_fixing(row)
    if not shop.needs_fixing(row) { expect lines[position].ends_with(" {model.figures(share)}") }
    row += 1
  }

  expect desk.state.report()?.csv == shop.payroll()
  totals = desk.press(ctrl('e')).lower_ascii()
  expect totals.contains("ready to export") == (shop.payroll() is not none)
  has_rates = shop.settings.percentages is not none
  var sum = 0
  for person in model.people {
    worked = shop.worked(person)
    gross = shop.gross(worked)
    sum += gross else 0
    pay = if has_rates { gross.map(cents => model.two_decimals(cents)) else "no wage" } else { "" }
    expect totals.contains("│ {person} {model.figures(worked)} {worked.size} {pay}")
      == shop.rows.any(work => work.person() == person)
  }

  expect totals.contains("gross pay") == has_rates
  expect totals.contains("sum of gross pay: {model.two_decimals(sum)}") == has_rates

  _ = desk.press(escape)
}

test "the figures follow each edit, paste, undo and change of settings or wages" (
  changes: Changes,
  seed: u64,
  calendar: Calendar,
) {
  var rng = random.new(seed)
  shop = model.draw_shop(seed, calendar)
  var desk = Desk.with_shop(shop), draft = Draft { shop, rows: shop.rows.map(work => some(work)) }
  for change in changes {
    draft.change(edit desk, change, edit rng)
    draft.expect_shown(edit desk)
  }
}
