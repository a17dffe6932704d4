// Gives each of a person's shifts its share of the minutes that src/pay.stet divided.
import ./gross { Gross }
import ./pay { PaidMinute, Stretch, Totals }
import ./rules { Rules }
import ./shift { Shift }
import ./wages { Wage }
import ./week { Instant, Week }

pub type PaidShift {
  pub readonly shift: Shift,
  pub readonly totals: Totals,
  pub readonly stretches: List<Stretch>,
}
  claim shift.lie_apart_in(@shift.breaks, @shift.span)
  claim shift.lie_apart(@stretches.map(stretch => stretch.span))

  // The stretches have the minutes that were worked, and no others.
  claim every at: Instant {
    @shift.is_worked(at) == any stretch in @stretches { stretch.span.has(at) }
  }

// Returns the first minute that was worked without a wage, in a week that needs one.
pub fn PaidShift.first_without_wage(self) -> Instant? {
  claim (result is none) == every stretch in @stretches { stretch.basis.wage is not :missing }

  @stretches.first_where(stretch => stretch.basis.wage is :missing)?.span.start
}

pub fn PaidShift.lacks_wage(self) -> Bool { @first_without_wage() is not none }

// Each stretch is inside its shift, and clear of the breaks.
pub proof fn stretches_fit(paid: PaidShift) {
  claim every stretch in paid.stretches {
    paid.shift.span.start <= stretch.span.start < stretch.span.end <= paid.shift.span.end
  }

  claim every stretch in paid.stretches {
    every rest in paid.shift.breaks {
      rest.end <= stretch.span.start or stretch.span.end <= rest.start
    }
  }

  prove every stretch in paid.stretches {
    stretch.span.start < stretch.span.end
      and paid.shift.is_worked(stretch.span.start)
      and paid.shift.is_worked(stretch.span.end - 1)
  }

  prove every stretch in paid.stretches {
    every rest in paid.shift.breaks {
      not paid.shift.is_worked(rest.start) and not stretch.span.has(rest.start)
    }
  }
}

// One person's shifts, in the order of time, and the totals and gross pay for their week.
pub data Shares { shifts: List<PaidShift>, totals: Totals, gross: Gross? }

pub spec fn during(minutes: [PaidMinute], worked: Shift) -> [PaidMinute] {
  minutes.filter(paid => worked.span.has(paid.minute.at))
}

// Whether the week's totals count these minutes, and each shift has those that lie within it.
pub spec fn Shares.are_of(self, minutes: [PaidMinute]) -> Bool {
  @totals.count(minutes) and every paid in @shifts {
    paid.totals.count(during(minutes, paid.shift))
      and pay.sum_up(paid.stretches, during(minutes, paid.shift))
  }
}

// Whether all the figures are those that `pay.divide` gives for these shifts.
pub spec fn Shares.follow(self, days: Week, rules: Rules, own_wages: [Wage]) -> Bool {
  opaque
  worked = @shifts.map(paid => paid.shift)
  pay.follow_each_other(worked)
    and pay.divide(worked, days, rules, own_wages) returns _
    and @are_of(pay.divide(worked, days, rules, own_wages))
    and gross.is_right(@gross, pay.divide(worked, days, rules, own_wages), rules.rates)
}

pub fn Shares.of(shifts: [Shift], days: Week, rules: Rules, own_wages: [Wage]) -> Shares {
  proved require pay.follow_each_other(shifts)
  proved require every worked in shifts { shift.lie_apart_in(worked.breaks, worked.span) }
  claim result.shifts.map(paid => paid.shift) == shifts
  claim result.follow(days, rules, own_wages)

  minutes = pay.divide(shifts, days, rules, own_wages)
  var shares = List<PaidShift>()
  for index, worked in shifts {
    invariant shares.map(paid => paid.shift) == shifts[..index]
    invariant every paid in shares {
      paid.totals.count(during(minutes, paid.shift))
        and pay.sum_up(paid.stretches, during(minutes, paid.shift))
    }

    own = minutes_during(minutes, worked)
    prove every at: Instant {
      if worked.is_worked(at) {
        any paid in own { paid.minute.at == at }
      }
    }

    prove every paid in own { worked.is_worked(paid.minute.at) }
    shares.push(PaidShift { shift: worked, totals: Totals.of(own), stretches: pay.stretches(own) })
  }

  Shares { shifts: shares, totals: Totals.of(minutes), gross: Gross.of(minutes, rules.rates) }
}

fn minutes_during(minutes: [PaidMinute], worked: Shift) -> [PaidMinute] {
  proved require pay.are_in_order(minutes)
  claim result == during(minutes, worked)
  claim pay.are_in_order(result)

  first = minutes.partition_point(paid => paid.minute.at < worked.span.start)
  end = minutes.partition_point(paid => paid.minute.at < worked.span.end)
  minutes[first..end]
}
