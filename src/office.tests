import io
import system { FakeDisk }
import ./grid { Grid }
import ./money
import ./rules { Rates }
import ./samples { date, new_york, wage }

with Fs, Disk, FileInfo, FileControl = FakeDisk.new()

const folder: Path = "shop"

type WeekNumber = Int where 0 <= it < 4

type Step =
  | change_threshold
  | change_rates
  | clear_rates
  | accept_settings
  | add_holiday
  | add_wage
  | add_row
  | delete_row
  | cancel_a_key
  | erase_a_key
  | turn_to(WeekNumber)
  | restart_on(WeekNumber)

type Steps = List<Step> where it.size <= 24

// A model of which daily threshold and rates each week has. A week is settled by its rows, or by a
// change of its settings, and nothing else that's done on it counts.
data ModelWeek {
  threshold: Size = 480,
  rates: Rates? = none,
  is_chosen: Bool = false,
  row_count: Size = 0,
}

data ModelShop { weeks: List<ModelWeek>, current: WeekNumber = 0, wage_count: Size = 0 }

fn ModelWeek.is_settled(self) -> Bool { @is_chosen or @row_count > 0 }

fn ModelShop.open(edit self, number: WeekNumber) {
  earlier = @weeks[..number + 1].reversed()
  lenders = (earlier + @weeks[number..]).filter(other => other.is_settled())
  @weeks[number].threshold = lenders.first()?.threshold else 480
  @weeks[number].rates = lenders.first()?.rates
  @current = number
}

fn open_week(number: WeekNumber) -> Office {
  first_day = week.weeks_after(date("2027-01-04"), number) else panic("it's in January")
  Office.open(folder, first_day, holidays.load(folder), wage_file.load(folder), new_york())
}

// Makes an edit on the first row, and saves it as the timer would.
fn Office.edit_and_save(edit self, change: fn(edit Grid, Week)) {
  @app.edit_grid((edit cells, days) => {
    cells.move_to(0, :person, days)
    change(edit cells, days)
  })

  @save(folder)
}

// `fresh` is a number that no earlier step has had.
fn ModelShop.follow(edit self, edit office: Office, step: Step, fresh: Size) {
  edit current = @weeks[@current]
  var rules = copy office.app.rules
  match step {
    :change_threshold => {
      (current.threshold, current.is_chosen) = (fresh, true)
      rules.daily_threshold = fresh
    }
    :change_rates => {
      overtime = money.parse_percent("{100 + fresh}") else panic("there are few steps")
      rules.rates = Rates { overtime, night: 125, holiday: 200.25 }
      (current.rates, current.is_chosen) = (rules.rates, true)
    }
    :clear_rates => {
      // A new threshold makes this a change, even if the week was opened without rates.
      (current.threshold, current.rates, current.is_chosen) = (fresh, none, true)
      (rules.daily_threshold, rules.rates) = (fresh, none)
    }
    :accept_settings => {}
    :add_holiday => rules.holidays.push(date("{2027 + fresh}-12-25"))
    :add_wage => {
      office.app.add_wages([wage("Ann|{2027 + fresh}-01-01|20")])
      @wage_count += 1
    }
    :add_row => {
      office.edit_and_save((edit cells, days) => cells.paste("Ann\tMon", days))
      current.row_count += 1
    }
    :delete_row => {
      office.edit_and_save((edit cells, days) => cells.delete_row(days))
      current.row_count = max(current.row_count - 1, 0)
    }
    :cancel_a_key | :erase_a_key => {
      office.edit_and_save((edit cells, _) => cells.type_text("x"))
      office.app.edit_grid((edit cells, _) => {
        if step is :cancel_a_key { cells.cancel_typing() } else { cells.backspace() }
      })
    }
    :turn_to(number) => {
      office.turn(folder, number - @current)
      return @open(number)
    }
    :restart_on(number) => {
      office = open_week(number)
      return @open(number)
    }
  }

  office.app.set_rules(rules)
  office.save(folder)
}

test "only its rows or a change of its settings stop a week from following the others" (
  steps: Steps,
) {
  io.make_folders(folder)
  var shop = ModelShop { weeks: List.filled(4, ModelWeek {}) }, office = open_week(0)
  tour: List<Step> = [:turn_to(0), :turn_to(1), :turn_to(2), :turn_to(3)]
  for index, step in steps + tour {
    shop.follow(edit office, step, index)
    expect office.app.rules.daily_threshold == shop.weeks[shop.current].threshold
    expect office.app.rules.rates == shop.weeks[shop.current].rates
    expect office.app.wages.list.size == shop.wage_count
  }
}
