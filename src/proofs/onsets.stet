// Lemmas for the claims about when overtime began.
part of onsets

// A stretch of overtime that no earlier onset accounts for has that threshold's first minute.
proof fn first_stretch(
  shifts: [PaidShift],
  index: Size,
  position: Size,
  found: [Onset],
  onset: Onset,
) {
  require pay.follow_each_other(shifts.map(paid => paid.shift))
  require index < shifts.size and position < shifts[index].stretches.size

  spec own = shifts[index]

  require onset.at == own.stretches[position].span.start and onset.workday == own.shift.workday
  require own.stretches[position].basis.past == onset.threshold
  require every done in shifts[..index] { mention(found, done.stretches, done.shift.workday) }
  require mention(found, own.stretches[..position], onset.workday)
  require every other in found {
    not (other.threshold == onset.threshold and other.bears_on(onset.workday))
  }

  claim onset.is_first(shifts)

  share.stretches_fit(own)
}

// The shifts' stretches have the same overtime as the minutes that they're made from.
proof fn same_overtime(shares: Shares, minutes: [PaidMinute], threshold: Threshold, day: Workday) {
  spec worked = shares.shifts.map(paid => paid.shift)

  require pay.follow_each_other(worked) and shares.are_of(minutes)
  require every paid in minutes { pay.belongs(paid.minute, worked) }

  claim every paid in minutes {
    if pay.is_past(paid, threshold, day) { is_past(shares.shifts, threshold, day, paid.minute.at) }
  } by {
    spec own = shares.shifts[paid.minute.shift]
    prove share.during(minutes, own.shift).has(paid)
  }

  claim every index, own in shares.shifts {
    every at: Instant {
      if has_past(own.stretches, threshold, at) {
        any paid in minutes {
          paid.minute.at == at
            and paid.basis.past == threshold
            and paid.minute.workday == own.shift.workday
        }
      }
    }
  } by {
    prove pay.sum_up(own.stretches, share.during(minutes, own.shift))
    prove every paid in minutes {
      if own.shift.span.has(paid.minute.at) { paid.minute.shift == index }
    }

    prove every paid in share.during(minutes, own.shift) {
      minutes.has(paid) and paid.minute.workday == own.shift.workday
    }
  }
}
