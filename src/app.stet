// The state of the program, and what the manager can do to it. It knows nothing about the screen.
import time { Date }
import ./borrowing
import ./entry { Entry }
import ./grid { Grid }
import ./payroll { Report }
import ./review { Neighbors, Outcome, Person, Review }
import ./rules { Rules }
import ./rules_form
import ./wage_form
import ./wages { Change, Wage, Wages }
import ./week { Week }

// `removal` asks whether to apply these settings, which lack some of the holidays, and
// `wage_change` whether to change or remove a wage.
pub type Dialog =
  | whole_week
  | settings
  | removal(Rules)
  | wages
  | wage_change(Change)
  | totals
  | message(Text)

pub type App {
  pub readonly days: Week,
  pub readonly rules: Rules,
  // See src/borrowing.stet.
  pub readonly borrows_rules: Bool,
  pub readonly wages: Frozen<Wages>,
  pub readonly grid: Grid,
  neighbors: Frozen<Neighbors>,
  pub readonly review: Frozen<Review>,
  pub dialog: Dialog? = none,
  pub rules_editor: rules_form.Editor,
  pub wage_editor: wage_form.Editor = wage_form.Editor {},
  // Why the last save failed, until one succeeds.
  pub save_failure: Text? = none,
  // What this week's payroll file holds, if there is one.
  pub exported: List<u8>? = none,
  pub export_failure: Text? = none,
}
  // Every figure that's shown or exported comes from `review`, which is never out of date.
  claim identical(@review, Review.of(@grid.entries, @days, @rules, @neighbors, @wages))

  // A week that has its own rules never borrows again.
  claim every method { old @borrows_rules or not @borrows_rules }

pub fn App.new(
  take days: Week,
  take rules: Rules,
  take entries: List<Entry>,
  take neighbors: Neighbors = Neighbors {},
  take wages: Frozen<Wages> = Frozen.of(Wages.empty()),
  borrows_rules: Bool = true,
) -> App {
  current = Frozen.of(Review.of(entries, days, rules, neighbors, wages))
  App {
    days,
    rules_editor: rules_form.Editor.of(rules),
    rules,
    borrows_rules,
    wages,
    grid: Grid.new(entries),
    neighbors: Frozen.of(neighbors),
    review: current,
  }
}

pub fn App.edit_grid(edit self, change: fn(edit Grid, Week)) {
  before = copy @grid.entries
  change(edit @grid, @days)
  if @grid.entries != before {
    @review = Frozen.of(Review.of(@grid.entries, @days, @rules, @neighbors, @wages))
  }
}

pub fn App.set_rules(edit self, take rules: Rules) {
  claim @rules == old rules

  // Any change but to the holidays ends the borrowing.
  claim @borrows_rules
    == (old @borrows_rules
      and @rules.daily_threshold == old @rules.daily_threshold
      and @rules.weekly_threshold == old @rules.weekly_threshold
      and @rules.night == old @rules.night
      and @rules.rates == old @rules.rates)

  if borrowing.is_ended_by_change(@rules, rules) { @borrows_rules = false }
  @rules = rules
  @review = Frozen.of(Review.of(@grid.entries, @days, @rules, @neighbors, @wages))
}

// Returns the holidays that these settings would remove, earliest first.
pub fn App.holidays_removed_by(self, typed: Rules) -> List<Date> {
  claim every date: Date {
    result.has(date) == (@rules.holidays.has(date) and not typed.holidays.has(date))
  }

  Set.of(@rules.holidays).difference(Set.of(typed.holidays)).keys().sorted()
}

// Applies the settings, unless they'd remove a holiday. Then it only asks.
pub fn App.submit_settings(edit self, typed: Rules) {
  claim if every date in old @rules.holidays { typed.holidays.has(date) } {
    @rules == typed and @dialog is none
  } else {
    @rules == old @rules and @dialog == :removal(typed)
  }

  if @holidays_removed_by(typed).is_empty() {
    @set_rules(typed)
    @dialog = none
  } else {
    @dialog = :removal(typed)
  }
}

pub fn App.confirm_removal(edit self) {
  claim if old @dialog is some(:removal(typed)) { @rules == typed } else { @rules == old @rules }

  some(:removal(typed)) = @dialog else return
  @set_rules(typed)
  @dialog = none
}

pub fn App.set_wages(edit self, take changed: Wages) {
  claim @wages.list == old changed.list

  @wages = Frozen.of(changed)
  @review = Frozen.of(Review.of(@grid.entries, @days, @rules, @neighbors, @wages))
}

// Adds all of these, or fails with one that's a `Duplicate`, counting from the list's first wage.
pub fn App.add_wages(edit self, added: [Wage]) {
  // No wage that she had is changed or removed.
  claim every wage: Wage {
    @wages.list.has(wage) == ((old @wages).list.has(wage) or (succeeds and added.has(wage)))
  }

  @set_wages(Wages.of(@wages.list + added))
}

// Only asks, or fails if the change would give someone two wages from one date.
pub fn App.propose_wage_change(edit self, change: Change) {
  claim @wages.list == (old @wages).list
  claim if succeeds { @dialog == :wage_change(change) }

  _ = @wages.changed(change)
  @dialog = :wage_change(change)
}

pub fn App.confirm_wage_change(edit self) {
  claim if old @dialog is some(:wage_change(change)) {
    change.leads((old @wages).list, @wages.list)
  } else {
    @wages.list == (old @wages).list
  }

  some(:wage_change(change)) = @dialog else return
  @set_wages(@wages.changed(change) catch _ { panic("it was tried before she was asked") })
  @dialog = :wages
}

pub fn App.outcome(self, row: Size) -> Outcome {
  if row == @grid.entries.size { :blank } else { @review.outcomes[row] }
}

// Returns the person whose row the cursor is on.
pub fn App.person(self) -> read Person? {
  @review.people.get(@grid.entry_at(@grid.cursor.row).person_key())
}

pub fn App.open(edit self, take dialog: Dialog) {
  @edit_grid((edit cells, days) => cells.finish_typing(days))
  @rules_editor = rules_form.Editor.of(@rules)
  @wage_editor = wage_form.Editor {}
  @export_failure = none
  @dialog = dialog
}

pub fn App.report(self) -> Report? { Report.of(@review, @days.first_day) }

// The report has been written to the payroll file.
pub fn App.record_export(edit self, written: Report) {
  (@exported, @export_failure) = (copy written.csv.bytes, none)
  if borrowing.is_ended_by_rows(@grid.entries) { @borrows_rules = false }
}

// Returns whether the payroll file has the totals as they are now.
pub fn App.is_exported(self) -> Bool {
  @exported is some(contents) and @report() is some(current) and current.is_in(contents)
}

// Goes to the next row that needs fixing, and from the last of them to the first.
pub fn App.go_to_next_fix(edit self) {
  count = @review.outcomes.size
  for distance in 1..=count {
    row = (min(@grid.cursor.row, count - 1) + distance) % count
    column = @review.outcomes[row].column_to_fix() else continue
    return @edit_grid((edit cells, days) => cells.move_to(row, column, days))
  }
}
