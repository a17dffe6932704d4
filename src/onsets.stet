// Finds the moments at which a person's overtime began, and says why it began then.
part proofs/onsets

import ./clock { format_length }
import ./pay { PaidMinute, Stretch, Threshold }
import ./rules { Rules }
import ./share { PaidShift, Shares }
import ./wages { Wage }
import ./week { Instant, Week, Workday }

// The first minute past a threshold. `left_out` is the daily overtime that came before it.
pub data Onset { threshold: Threshold, at: Instant, workday: Workday, left_out: Int }

// Whether the minute `at` was worked past this threshold: the week's, or else this day's.
spec fn is_past(shifts: [PaidShift], threshold: Threshold, day: Workday, at: Instant) -> Bool {
  any paid in shifts {
    (threshold is :weekly or paid.shift.workday == day) and has_past(paid.stretches, threshold, at)
  }
}

spec fn has_past(stretches: [Stretch], threshold: Threshold, at: Instant) -> Bool {
  any stretch in stretches { stretch.span.has(at) and stretch.basis.past == threshold }
}

spec fn Onset.is_first(self, shifts: [PaidShift]) -> Bool {
  is_past(shifts, @threshold, @workday, @at) and every earlier: Instant {
    earlier >= @at or not is_past(shifts, @threshold, @workday, earlier)
  }
}

spec fn mention(found: [Onset], stretches: [Stretch], day: Workday) -> Bool {
  every stretch in stretches {
    if stretch.basis.past is some(threshold) {
      any onset in found {
        onset.threshold == threshold and (threshold is :weekly or onset.workday == day)
      }
    }
  }
}

// Returns each moment at which overtime began. `shifts` are one person's, in the order of time.
pub fn find(shifts: [PaidShift]) -> List<Onset> {
  spec are_in_order = pay.follow_each_other(shifts.map(paid => paid.shift))
  claim if are_in_order {
    every onset in result { onset.is_first(shifts) }
  }

  // No overtime goes unexplained.
  claim every paid in shifts { mention(result, paid.stretches, paid.shift.workday) }

  var found = List<Onset>(), left_out = 0
  for index, paid in shifts {
    invariant if are_in_order {
      every onset in found { onset.is_first(shifts) }
    }

    invariant every done in shifts[..index] { mention(found, done.stretches, done.shift.workday) }

    workday = paid.shift.workday
    for position, stretch in paid.stretches {
      threshold = stretch.basis.past else continue
      if not found.any(onset => onset.threshold == threshold and onset.bears_on(workday)) {
        prove if are_in_order {
          Onset { threshold, at: stretch.span.start, workday, left_out }.is_first(shifts)
        } by {
          first_stretch(shifts, index, position, found, Onset {
            threshold,
            at: stretch.span.start,
            workday,
            left_out,
          })
        }

        found.push(Onset { threshold, at: stretch.span.start, workday, left_out })
      }

      if threshold is :daily { left_out += stretch.span.minutes() }
    }
  }

  found
}

// Returns whether this is an onset of one of the two thresholds that this day counts toward.
pub fn Onset.bears_on(self, workday: Workday) -> Bool {
  @threshold is :weekly or @workday == workday
}

// The stated moment is a minute of overtime, with exactly the threshold's minutes before it.
pub proof fn begins_at_the_threshold(
  shares: Shares,
  days: Week,
  rules: Rules,
  own_wages: [Wage],
  onset: Onset,
) {
  require shares.follow(days, rules, own_wages) and find(shares.shifts).has(onset)

  spec worked = shares.shifts.map(paid => paid.shift)
  spec minutes = pay.divide(worked, days, rules, own_wages)
  claim any index, paid in minutes {
    paid.minute.at == onset.at
      and pay.is_past(paid, onset.threshold, onset.workday)
      and pay.fill(minutes[..index], onset.threshold, onset.workday, rules)
  }

  prove onset.is_first(shares.shifts)
  same_overtime(shares, minutes, onset.threshold, onset.workday)
  index = minutes.find_where(
    paid => paid.minute.at == onset.at and pay.is_past(paid, onset.threshold, onset.workday)
  ) else return

  pay.first_past(minutes, index, onset.threshold, onset.workday, rules)
}

pub fn Onset.sentence(self, days: Week, rules: Rules) -> Text {
  moment = week.format_reading(days.reading(@at))
  match @threshold {
    :daily => {
      limit = format_length(rules.daily_threshold else panic("it was passed, so it's set"))
      day = week.day_name(days.date(@workday))
      "Daily overtime began {moment}, after {limit} of work for {day}."
    }
    :weekly => {
      limit = format_length(rules.weekly_threshold else panic("it was passed, so it's set"))
      rest = if @left_out == 0 {
        "of work in the week"
      } else {
        "plus {format_length(@left_out)} of daily overtime"
      }

      "Weekly overtime began {moment}, after {limit} {rest}."
    }
  }
}
