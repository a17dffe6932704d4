// Puts into words why each minute has its rate, and when overtime began.
import ./clock { format_length, format_time }
import ./entry { Incomplete }
import ./pay { Basis, Rate, Threshold }
import ./share { PaidShift }
import ./rules { Rules }
import ./shift { Span }
import ./week { Instant, Week, Workday }

// A part of a shift. A break has no rate.
pub data Part { span: Span, rate: Rate?, reason: Text }

// Returns the parts that make up all of the shift, in order.
pub fn parts(paid: PaidShift) -> List<Part> {
  worked = paid.stretches.map(stretch => Part {
    span: stretch.span,
    rate: stretch.basis.rate(),
    reason: reason(stretch.basis),
  })

  breaks = paid.shift.breaks.map(span => Part { span, rate: none, reason: "unpaid" })
  (worked + breaks).sorted_by(part => part.span.start)
}

fn reason(basis: Basis) -> Text {
  premium = match (basis.is_holiday, basis.is_night) {
    (true, true) => "holiday night"
    (true, false) => "holiday"
    (false, true) => "night hours"
    (false, false) => return match basis.past {
      some(threshold) => "past the {threshold.name} threshold"
      none => "within the thresholds"
    }
  }

  match basis.past {
    some(threshold) => "{premium}, outranks {threshold.name} overtime"
    none => copy premium
  }
}

// Returns a line such as "Mon 17:00–18:00   60 min  overtime  past the daily threshold".
pub fn Part.line(self, days: Week) -> Text {
  from = week.format_reading(days.reading(@span.start))
  to = format_time(week.time_of(days.reading(@span.end)))
  minutes = "{@span.minutes()}".pad_start(4)
  label = if @rate is some(rate) { rate.name } else { "break" }
  "{from}–{to} {minutes} min  {label.pad_end(8)}  {@reason}"
}

// The first minute past a threshold. `left_out` is the daily overtime that came before it.
pub data Onset { threshold: Threshold, at: Instant, workday: Workday, left_out: Int }

// Returns each moment at which overtime began. `shifts` are one person's, in the order of time.
pub fn onsets(shifts: [PaidShift]) -> List<Onset> {
  var found = List<Onset>(), left_out = 0
  for paid in shifts {
    workday = paid.shift.workday
    for stretch in paid.stretches {
      threshold = stretch.basis.past else continue
      if not found.any(onset => onset.threshold == threshold and onset.bears_on(workday)) {
        found.push(Onset { threshold, at: stretch.span.start, workday, left_out })
      }

      if threshold is :daily { left_out += stretch.span.minutes() }
    }
  }

  found
}

// Returns whether this is an onset of one of the two thresholds that this day counts toward.
pub fn Onset.bears_on(self, workday: Workday) -> Bool {
  @threshold is :weekly or @workday == workday
}

pub fn Onset.sentence(self, days: Week, rules: Rules) -> Text {
  moment = week.format_reading(days.reading(@at))
  match @threshold {
    :daily => {
      limit = format_length(rules.daily_threshold else panic("it was passed, so it's set"))
      day = week.day_name(days.date(@workday))
      "Daily overtime began {moment}, after {limit} of work for {day}."
    }
    :weekly => {
      limit = format_length(rules.weekly_threshold else panic("it was passed, so it's set"))
      rest = if @left_out == 0 {
        "of work in the week"
      } else {
        "plus {format_length(@left_out)} of daily overtime"
      }

      "Weekly overtime began {moment}, after {limit} {rest}."
    }
  }
}

// Typing 5 for 5pm makes a shift that's valid, but twelve hours too long.
const suspicious_length = 16 * 60

// Returns what's worth knowing about a shift, beyond its parts.
pub fn remarks(span: Span, days: Week) -> List<Text> {
  var found = List<Text>()
  if span.minutes() > suspicious_length {
    found.push(
      "This shift lasts {format_length(span.minutes())}. For the afternoon, write 17 or 5pm."
    )
  }

  for change in days.changes {
    if span.start < change.at <= span.end {
      direction = if change.minutes > 0 { "forward" } else { "back" }
      moment = week.format_reading(days.reading(change.at) - change.minutes)
      found.push("The clocks went {direction} {format_length(change.minutes.abs())} at {moment}.")
    }
  }

  found
}

pub fn advice(problem: Incomplete) -> Text { "{problem.column.title}: {problem.mistake.advice}" }
