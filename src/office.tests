import io
import system { FakeDisk }
import ./grid { Grid }
import ./money
import ./rules { Night, Rates }
import ./samples { date, new_york, wage }

with Fs, Disk, FileInfo, FileControl = FakeDisk.new()

const folder: Path = "shop"

type WeekNumber = Int where 0 <= it < 4

type Step =
  | change_threshold
  | change_weekly_threshold
  | change_night
  | change_rates
  | clear_rates
  | change_and_change_back
  | accept_settings
  | add_holiday
  | add_wage
  | add_row
  | delete_row
  | export
  | try_a_row(is_exported: Bool)
  | cancel_a_key
  | erase_a_key
  | turn_to(WeekNumber)
  | restart_on(WeekNumber)

type Steps = List<Step> where it.size <= 24

// A model of which thresholds, night hours and rates each week has. A week borrows them until it's
// opened, left or exported with a row, or one of them is changed on it. Nothing else counts.
data ModelWeek { rules: Rules, borrows_rules: Bool = true, row_count: Size = 0 }

data ModelShop { weeks: List<ModelWeek>, current: WeekNumber = 0, wage_count: Size = 0 }

fn ModelShop.open(edit self, number: WeekNumber) {
  if @weeks[@current].row_count > 0 { @weeks[@current].borrows_rules = false }
  earlier = @weeks[..number + 1].reversed()
  lenders = (earlier + @weeks[number..]).filter(other => not other.borrows_rules)
  @weeks[number].rules = lenders.first()?.rules else Rules.usual()
  @current = number
}

fn open_week(number: WeekNumber) -> Office {
  first_day = week.weeks_after(date("2027-01-04"), number) else panic("it's in January")
  Office.open(folder, first_day, holiday_file.load(folder), wage_file.load(folder), new_york())
}

// Makes an edit on the first row, and saves it as the timer would.
fn Office.edit_and_save(edit self, change: fn(edit Grid, Week)) {
  @app.edit_grid((edit cells, days) => {
    cells.move_to(0, :person, days)
    change(edit cells, days)
  })

  @save(folder)
}

// `fresh` is a number that no earlier step has had.
fn ModelShop.follow(edit self, edit office: Office, step: Step, fresh: Size) {
  edit current = @weeks[@current]
  before = copy current.rules
  var holidays = copy office.app.rules.holidays
  match step {
    :change_threshold => current.rules.daily_threshold = fresh
    :change_weekly_threshold => current.rules.weekly_threshold = fresh
    :change_night => current.rules.night = Night { from: 1320, to: fresh }
    :change_rates => {
      overtime = money.parse_percent("{100 + fresh}") else panic("there are few steps")
      current.rules.rates = Rates { overtime, night: 125, holiday: 200.25 }
    }
    :clear_rates => current.rules.rates = none
    :change_and_change_back => {
      office.app.set_rules(Rules { ..office.app.rules, daily_threshold: fresh })
      current.borrows_rules = false
    }
    :accept_settings => {}
    :add_holiday => holidays.push(date("{2027 + fresh}-12-25"))
    :add_wage => {
      office.app.add_wages([wage("Ann|{2027 + fresh}-01-01|20")])
      @wage_count += 1
    }
    :add_row => {
      office.edit_and_save((edit cells, days) => cells.paste("Ann\tMon", days))
      current.row_count += 1
    }
    :delete_row => {
      office.edit_and_save((edit cells, days) => cells.delete_row(days))
      current.row_count = max(current.row_count - 1, 0)
    }

    // The rows of `add_row` are incomplete, so this is refused unless the week is empty.
    :export => office.export(folder)
    :try_a_row(is_exported) => {
      office.edit_and_save((edit cells, days) => cells.paste("Bob\tMon\t9\t10", days))
      if is_exported { office.export(folder) }

      // Bob has no wage.
      if is_exported and current.row_count == 0 and before.rates is none {
        current.borrows_rules = false
      }

      office.edit_and_save((edit cells, days) => cells.delete_row(days))
    }
    :cancel_a_key | :erase_a_key => {
      office.edit_and_save((edit cells, _) => cells.type_text("x"))
      office.app.edit_grid((edit cells, _) => {
        if step is :cancel_a_key { cells.cancel_typing() } else { cells.backspace() }
      })
    }
    :turn_to(number) => {
      office.turn(folder, number - @current)
      return @open(number)
    }
    :restart_on(number) => {
      office = open_week(number)
      return @open(number)
    }
  }

  if current.rules != before { current.borrows_rules = false }
  office.app.set_rules(Rules { ..current.rules, holidays })
  office.save(folder)
}

test "a week borrows its settings until it has its own, and then keeps those for good" (
  steps: Steps,
) {
  io.make_folders(folder)
  var shop = ModelShop { weeks: List.filled(4, ModelWeek { rules: Rules.usual() }) }
  var office = open_week(0)

  // At the end, each week in turn loses a row and is opened again, after the one before has
  // changed.
  var tour: List<Step> = [:turn_to(0), :turn_to(1), :turn_to(2), :turn_to(3)]
  for number in 0..4 {
    tour.append([:turn_to(number), :delete_row, :restart_on(number), :change_threshold])
  }

  for index, step in steps + tour {
    shop.follow(edit office, step, index)
    expect Rules { ..office.app.rules, holidays: [] } == shop.weeks[shop.current].rules
    expect office.app.wages.list.size == shop.wage_count
  }
}
