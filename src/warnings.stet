// Points out a row that's complete, but may have a time that was meant for the afternoon. A warning
// doesn't hold back the export.
import ./clock { format_length }
import ./entry { Entry }
import ./review { Outcome }
import ./shift { Shift }
import ./week { Week }

// They're shown in this order. A row that overlaps another only gets those that cover overlaps.
table Warning | covers_overlaps: Bool {
  long_break  | true
  long_shift  | false
}

const suspicious_length = 16 * 60
const advice = "For the afternoon, write 17 or 5pm."

data CompleteRow { shift: Shift, is_overlapping: Bool }

fn CompleteRow.of(typed: Entry, outcome: Outcome, days: Week) -> CompleteRow? {
  match outcome {
    :blank | :incomplete(_) => none
    :paid(paid) => CompleteRow { shift: paid.shift, is_overlapping: false }
    :overlaps(_) => {
      worked = typed.shift(days) catch _ { panic("only a shift can overlap") }
      CompleteRow { shift: worked, is_overlapping: true }
    }
  }
}

fn Warning.applies_to(self, row: CompleteRow) -> Bool {
  if row.is_overlapping and not @covers_overlaps { return false }
  match self {
    // In a shift that ends after midnight, a lunch of 12:30-1 is valid, but swallows the work.
    :long_break => row.shift.break_minutes() > row.shift.worked_minutes()

    // Typing 5 for 5pm makes a shift that's valid, but twelve hours too long.
    :long_shift => row.shift.span.minutes() > suspicious_length
  }
}

fn Warning.sentence(self, worked: Shift) -> Text {
  match self {
    :long_break => {
      (rest, work) = (format_length(worked.break_minutes()), format_length(worked.worked_minutes()))
      "More break ({rest}) than work ({work})."
    }
    :long_shift => "This shift lasts {format_length(worked.span.minutes())}."
  }
}

fn Warning.title(self) -> Text {
  match self {
    :long_break => "More break than work"
    :long_shift => "Over {format_length(suspicious_length)}"
  }
}

pub fn for_row(typed: Entry, outcome: Outcome, days: Week) -> List<Text> {
  row = CompleteRow.of(typed, outcome, days) else return []
  Warning.all
    .filter(warning => warning.applies_to(row))
    .map(warning => "{warning.sentence(row.shift)} {advice}")
}

// Names the rows that have each warning, since the cursor may never have been on them.
pub fn for_sheet(entries: [Entry], outcomes: [Outcome], days: Week) -> List<Text> {
  rows = List.filled_by(entries.size, row => CompleteRow.of(entries[row], outcomes[row], days))
  Warning.all.filter_map(warning => {
    var numbers = List<Text>()
    for index, found in rows {
      if found is some(row) and warning.applies_to(row) { numbers.push("{index + 1}") }
    }

    "{warning.title()}: {try list_rows(numbers)}. {advice}"
  })
}

fn list_rows(numbers: [Text]) -> Text? {
  match numbers {
    [] => none
    [only] => "row {only}"
    _ if numbers.size <= 3 => "rows {numbers.join(", ")}"
    else => "rows {numbers[..3].join(", ")} and {numbers.size - 3} more"
  }
}
