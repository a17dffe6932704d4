// A model of a shop over three weeks, which has one set of holidays. Days are those of January
// 2027, and shifts and holidays lie on either side of the weeks' ends.
import server/scenarios { HostProcess }
import /test/keyboard { ctrl, down, escape }
import ../main { on_machine }
import ./folder { old_sheet }
import ./manager {
  screen, press, open, quit, close_dialog, set_holidays, remove_holidays, listed_holidays,
}

type WeekNumber = Int where 0 <= it < 3
type Hour = Int where 0 <= it < 24
type Hours = Int where 1 <= it <= 14

data Work { is_sunday: Bool, start: Hour, hours: Hours }
data EdgeDay { after_week: WeekNumber, is_monday: Bool }

type Step = work(Work) | add_or_remove(EdgeDay) | turn_to(WeekNumber) | restart_on(WeekNumber)

data ModelShop {
  week: WeekNumber = 0,
  holidays: Set<Int> = Set(),
  shifts: [List<Work>; 3] = [[], [], []],
}

fn january(day: Int) -> Text { "2027-01-{day.zero_pad(2)}" }

fn monday_of(week: WeekNumber) -> Int { 4 + 7 * week }

fn EdgeDay.day(self) -> Int {
  monday_of(@after_week) + (if @is_monday { 7 } else { 6 })
}

fn Work.cells(self) -> List<Text> {
  times = [@start, (@start + @hours) % 24].map(hour => "{hour.zero_pad(2)}:00")
  [if @is_sunday { "Sun" } else { "Mon" }, times[0], times[1]]
}

fn ModelShop.listed(self) -> Text {
  @holidays.keys().sorted().map(day => january(day)).join(", ")
}

// Returns the ordinary, overtime and premium minutes, by the usual settings.
fn ModelShop.split(self, work: Work) -> Text {
  first_day = monday_of(@week) + (if work.is_sunday { 6 } else { 0 })
  var ordinary = 0, overtime = 0, premium = 0
  for worked in 0..work.hours {
    hour = work.start + worked
    if @holidays.has(first_day + hour / 24) or hour % 24 >= 22 or hour % 24 < 6 {
      premium += 60
    } else if worked >= 8 {
      overtime += 60
    } else {
      ordinary += 60
    }
  }

  "{ordinary} {overtime} {premium}"
}

fn ModelShop.expect_shown(self, program: HostProcess) {
  expect listed_holidays(program) == if @holidays.is_empty() { "none" } else { @listed() }
  shown = screen(program)
  for row, work in @shifts[@week] {
    mark = if work.start + work.hours > 24 { "+1" } else { "" }
    expect shown.contains("P{@week}-{row} {work.cells().join(" ")}{mark} {@split(work)}")
  }
}

fn open_model_week(week: WeekNumber) -> HostProcess {
  program = open("--week {january(monday_of(week))}")
  if screen(program).contains("Daily threshold") { close_dialog(program, escape) }
  program
}

fn ModelShop.follow(edit self, edit program: HostProcess, step: Step) {
  match step {
    :work(work) => {
      // Each shift is another person's, and goes below the others.
      row = @shifts[@week].size
      name = "P{@week}-{row}"
      press(program, "{down.repeat(row)}{name}\r{work.cells().join("\r")}\r\r", name)
      @shifts[@week].push(work)
    }
    :add_or_remove(edge) => {
      day = edge.day()
      if @holidays.has(day) {
        _ = @holidays.swap_remove(day)
        remove_holidays(program, kept: @listed())
      } else {
        @holidays.add(day)
        set_holidays(program, @listed())
      }
    }
    :turn_to(week) => {
      keys = (if week > @week { ctrl('f') } else { ctrl('b') }).repeat((week - @week).abs())
      press(program, keys, "Week of Mon {january(monday_of(week))}")
      @week = week
    }
    :restart_on(week) => {
      quit(program)
      program = open_model_week(week)
      @week = week
    }
  }
}

test "every week lists and pays the shop's holidays, whatever was done on whichever week" (
  steps: List<Step>,
  older_sheets: [List<EdgeDay>?; 3],
) with scenarios {
  set_time_limit(120s)
  on_machine(() => {
    var shop = ModelShop {}
    for week, older in older_sheets {
      days = (older else continue).first_items(2).map(edge => edge.day())
      sheet = old_sheet(days.map(day => january(day)))
      scenarios.write_file("shop/{january(monday_of(week))}.json", sheet)
      shop.holidays.extend(days)
    }

    var program = open_model_week(0)
    tour: List<Step> = [:turn_to(0), :turn_to(1), :turn_to(2), :restart_on(1)]
    for step in steps.first_items(8) + tour {
      shop.follow(edit program, step)
      shop.expect_shown(program)
    }
  })
}
