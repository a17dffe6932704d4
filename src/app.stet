// The state of the program, and what the manager can do to it. It knows nothing about the screen.
import ./entry { Entry }
import ./grid { Grid }
import ./payroll { Report }
import ./review { Neighbors, Outcome, Person, Review }
import ./rules { Rules }
import ./rules_form { Form }
import ./week { Week }

pub type Dialog = whole_week | settings | totals | message(Text)

pub type App {
  pub readonly days: Week,
  pub readonly rules: Rules,
  pub readonly grid: Grid,
  neighbors: Frozen<Neighbors>,
  pub readonly review: Frozen<Review>,
  pub dialog: Dialog? = none,
  // What the settings dialog holds.
  pub form: Form,
  // Why the last save failed, until one succeeds.
  pub save_failure: Text? = none,
  // What this week's payroll file holds, if there is one.
  pub exported: List<u8>? = none,
  pub export_failure: Text? = none,
}
  // Every figure that's shown or exported comes from `review`, which is never out of date.
  claim identical(@review, Review.of(@grid.entries, @days, @rules, @neighbors))

pub fn App.new(
  take days: Week,
  take rules: Rules,
  take entries: List<Entry>,
  take neighbors: Neighbors = Neighbors {},
) -> App {
  current = Frozen.of(Review.of(entries, days, rules, neighbors))
  App {
    days,
    form: Form.of(rules),
    rules,
    grid: Grid.new(entries),
    neighbors: Frozen.of(neighbors),
    review: current,
  }
}

pub fn App.edit_grid(edit self, change: fn(edit Grid, Week)) {
  before = copy @grid.entries
  change(edit @grid, @days)
  if @grid.entries != before {
    @review = Frozen.of(Review.of(@grid.entries, @days, @rules, @neighbors))
  }
}

pub fn App.set_rules(edit self, take rules: Rules) {
  claim @rules == old rules

  @rules = rules
  @review = Frozen.of(Review.of(@grid.entries, @days, @rules, @neighbors))
}

pub fn App.outcome(self, row: Size) -> Outcome {
  if row == @grid.entries.size { :blank } else { @review.outcomes[row] }
}

// Returns the person whose row the cursor is on.
pub fn App.person(self) -> read Person? {
  @review.people.get(@grid.entry_at(@grid.cursor.row).person_key())
}

pub fn App.open(edit self, take dialog: Dialog) {
  @edit_grid((edit cells, days) => cells.finish_typing(days))
  @form = Form.of(@rules)
  @export_failure = none
  @dialog = dialog
}

pub fn App.report(self) -> Report? { Report.of(@review, @days.first_day) }

// Returns whether the payroll file has the totals as they are now.
pub fn App.is_exported(self) -> Bool {
  @exported is some(contents) and @report() is some(current) and contents == current.csv.bytes
}

// Goes to the next row that has a problem, and from the last of them to the first.
pub fn App.go_to_problem(edit self) {
  count = @review.outcomes.size
  for distance in 1..=count {
    row = (min(@grid.cursor.row, count - 1) + distance) % count
    column = @review.outcomes[row].column_to_fix() else continue
    return @edit_grid((edit cells, days) => cells.move_to(row, column, days))
  }
}
