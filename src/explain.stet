// Puts a row into words: the parts of its shift and why each has its rate, or what it needs.
import ./clock { format_length, format_time }
import ./entry { Incomplete }
import ./money
import ./pay { Basis, Rate }
import ./share { PaidShift }
import ./rules { Rates }
import ./shift { Span }
import ./week { Instant, Week }

// A part of a shift. A break has no rate.
pub data Part { span: Span, rate: Rate?, reason: Text }

spec fn are_apart(found: [Part]) -> Bool {
  every later in 0..found.size {
    every earlier in 0..later {
      found[earlier].span.end <= found[later].span.start
        or found[later].span.end <= found[earlier].span.start
    }
  }
}

// Returns the parts that make up all of the shift, in order.
pub fn parts(paid: PaidShift, rates: Rates?) -> List<Part> {
  claim shift.lie_apart(result.map(part => part.span))
  claim every at: Instant {
    paid.shift.span.has(at) == any part in result { part.span.has(at) }
  }

  claim every part in result {
    if part.rate is none {
      paid.shift.breaks.has(part.span)
    } else {
      any stretch in paid.stretches {
        stretch.span == part.span
          and part.rate == stretch.basis.rate
          and part.reason == reason(stretch.basis, rates)
      }
    }
  }

  worked = paid.stretches.map(stretch => Part {
    span: stretch.span,
    rate: stretch.basis.rate,
    reason: reason(stretch.basis, rates),
  })

  breaks = paid.shift.breaks.map(span => Part { span, rate: none, reason: "unpaid" })
  all = worked + breaks
  proof share.stretches_fit(paid)
  prove are_apart(all)
  all.sorted_by(part => part.span.start)
}

fn reason(basis: Basis, rates: Rates?) -> Text {
  if rates is not none and outranked(basis) is some(others) {
    return match (basis.rate, basis.past) {
      (:overtime, some(threshold)) => "{threshold.name}, outranks {others}"
      else => "outranks {others}"
    }
  }

  premium = match (basis.is_holiday, basis.is_night) {
    (true, true) => "holiday night"
    (true, false) => "holiday"
    (false, true) => "night hours"
    (false, false) => return match basis.past {
      some(threshold) => "past the {threshold.name} threshold"
      none => "within the thresholds"
    }
  }

  match basis.past {
    some(threshold) => "{premium}, outranks {threshold.name} overtime"
    none => copy premium
  }
}

// Names what else applied to a minute, if anything did. The longest list just fits in 80 columns.
fn outranked(basis: Basis) -> Text? {
  var others = List<Text>()
  if basis.is_holiday and basis.rate != :holiday { others.push("holiday") }
  if basis.is_night and basis.rate != :night { others.push("night") }
  if basis.past is some(threshold) and basis.rate != :overtime {
    others.push("{threshold.name} overtime")
  }

  if others.is_empty() { none } else { others.join(", ") }
}

// Returns a line such as "Mon 17:00–18:00   60 min  overtime  past the daily threshold".
pub fn Part.line(self, days: Week, rates: Rates?) -> Text {
  from = week.format_reading(days.reading(@span.start))
  to = format_time(week.time_of(days.reading(@span.end)))
  minutes = "{@span.minutes()}".pad_start(4)
  "{from}–{to} {minutes} min  {@label(rates)}  {@reason}"
}

fn Part.label(self, rates: Rates?) -> Text {
  offered = rates else return (@rate?.category.name else "break").pad_end("overtime".size)
  label = @rate.map(rate => "{rate.name} {money.format_percent(rate.percent(offered))}")
  (label else "break").pad_end("overtime 150%".size)
}

// Says why a shift is longer or shorter than its clock times.
pub fn clock_changes(span: Span, days: Week) -> List<Text> {
  var found = List<Text>()
  for change in days.changes {
    if span.start < change.at <= span.end {
      direction = if change.minutes > 0 { "forward" } else { "back" }
      moment = week.format_reading(days.reading(change.at) - change.minutes)
      found.push("The clocks went {direction} {format_length(change.minutes.abs())} at {moment}.")
    }
  }

  found
}

// Says why a shift is split where nothing but the wage changes.
pub fn wage_changes(paid: PaidShift, days: Week) -> List<Text> {
  var found = List<Text>()
  for index, stretch in paid.stretches {
    :hourly(wage) = stretch.basis.wage else continue
    if index > 0 and paid.stretches[index - 1].basis.wage != stretch.basis.wage {
      found.push("From {week.date_of(days.reading(stretch.span.start))}, the wage is {wage}.")
    }
  }

  found
}

pub fn missing_wage(name: Str, paid: PaidShift, days: Week) -> Text? {
  date = week.date_of(days.reading(try paid.first_without_wage()))
  "{name} has no wage for {date}. Check the name, or add one with ctrl+p."
}

pub fn advice(problem: Incomplete) -> Text { "{problem.column.title}: {problem.mistake.advice}" }
