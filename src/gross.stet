// Works out one person's gross pay, and their pay at each rate, from the minutes that src/pay.stet
// divided.
import ./money { Amount, Hourly }
import ./pay { PaidMinute, Rate }
import ./rules { Rates }

// A line of the working: how many minutes were paid at one rate and wage.
pub data Line { rate: Rate, wage: Hourly, minutes: Int }

// `by_rate` is in the order of `Rate.all`.
pub data Gross { working: List<Line>, pay: Amount, by_rate: [Amount; 4] }

pub fn Gross.pay_at(self, rate: Rate) -> Amount { @by_rate[Int(rate)] }

// A wage in cents times a percentage in hundredths is a minute's exact worth, in this many parts of
// a cent.
const parts_per_cent = 60 * 100 * 100

spec fn worth(paid: PaidMinute, rates: Rates) -> Int {
  :hourly(wage) = paid.basis.wage else return 0
  wage.units * paid.basis.rate.percent(rates).units
}

// Whether this is the nearest cent to what the minutes are worth, or the higher of two.
pub spec fn is_rounded_worth(amount: Amount, minutes: [PaidMinute], rates: Rates) -> Bool {
  exact = minutes.sum(paid => worth(paid, rates))
  -300_000 < amount.units * 600_000 - exact <= 300_000
}

spec fn worth_at(rate: Rate, minutes: [PaidMinute], rates: Rates) -> Int {
  minutes.sum(paid => if paid.basis.rate == rate { worth(paid, rates) } else { 0 })
}

// Whether the four amounts add up to the gross pay, and each is less than a cent from what the
// minutes at its rate are worth.
pub spec fn Gross.is_shared(self, minutes: [PaidMinute], rates: Rates) -> Bool {
  @pay.units
      == @pay_at(:ordinary).units
        + @pay_at(:overtime).units
        + @pay_at(:night).units
        + @pay_at(:holiday).units
    and every rate: Rate {
      -600_000 < @pay_at(rate).units * 600_000 - worth_at(rate, minutes, rates) < 600_000
    }
}

spec fn Line.covers(self, paid: PaidMinute) -> Bool {
  paid.basis.rate == @rate and paid.basis.wage == :hourly(@wage)
}

// Whether each minute is counted on the one line for its rate and wage.
spec fn list_all(working: [Line], minutes: [PaidMinute]) -> Bool {
  (every paid in minutes {
    any line in working { line.covers(paid) }
  })
    and (every line in working { line.minutes == minutes.count(paid => line.covers(paid)) })
    and working.sum(line => line.minutes) == minutes.size
}

spec fn are_different(working: [Line]) -> Bool {
  every later in 0..working.size {
    every earlier in 0..later {
      working[earlier].rate != working[later].rate or working[earlier].wage != working[later].wage
    }
  }
}

// There's a gross pay exactly if the week has rates, and each of the minutes has a wage.
pub spec fn is_right(found: Gross?, minutes: [PaidMinute], rates: Rates?) -> Bool {
  offered = rates else return found is none
  has_wages = every paid in minutes { paid.basis.wage is :hourly(_) }
  match found {
    none => not has_wages
    some(gross) => has_wages
      and is_rounded_worth(gross.pay, minutes, offered)
      and gross.is_shared(minutes, offered)
      and list_all(gross.working, minutes)
  }
}

pub fn Gross.of(minutes: [PaidMinute], rates: Rates?) -> Gross? {
  claim is_right(result, minutes, rates)

  offered = try rates
  var working = List<Line>(), parts = [0; 4]
  for index, paid in minutes {
    invariant parts.sum() == minutes[..index].sum(done => worth(done, offered))
    invariant every rate: Rate {
      parts[Int(rate)] == worth_at(rate, minutes[..index], offered)
    }

    invariant every exact in parts { exact >= 0 }
    invariant list_all(working, minutes[..index])
    invariant are_different(working)

    :hourly(wage) = paid.basis.wage else return none
    rate = paid.basis.rate
    parts[Int(rate)] += wage.units * rate.percent(offered).units
    match working.find_where(line => line.rate == rate and line.wage == wage) {
      some(found) => working[found].minutes += 1
      none => working.push(Line { rate, wage, minutes: 1 })
    }
  }

  cents = (parts.sum() + parts_per_cent / 2) / parts_per_cent
  Gross { working, pay: Amount.units(cents), by_rate: apportion(cents, parts) }
}

// Shares the gross pay among the rates, whose exact worths are `parts`. Their nearest cents may not
// add up to it. So each is rounded down, and the spare cents go to those that lost the most.
fn apportion(cents: Int, parts: [Int; 4]) -> [Amount; 4] {
  proved require every exact in parts { exact >= 0 }
  proved require -300_000 < cents * 600_000 - parts.sum() <= 300_000
  claim result[0].units + result[1].units + result[2].units + result[3].units == cents
  claim every at in 0..4 { -600_000 < result[at].units * 600_000 - parts[at] < 600_000 }

  // Moving a cent from one rate to another would never bring them closer to their worths.
  claim every from in 0..4 {
    every to in 0..4 {
      (result[from].units - result[to].units) * 600_000 - (parts[from] - parts[to]) <= 600_000
    }
  }

  spare = cents - parts.sum(exact => exact / parts_per_cent)
  [share(0, parts, spare), share(1, parts, spare), share(2, parts, spare), share(3, parts, spare)]
}

fn share(own: Size, parts: [Int; 4], spare: Int) -> Amount {
  (whole, lost) = (parts[own] / parts_per_cent, parts[own] % parts_per_cent)

  // The later rate wins a tie, as it does for a minute.
  ahead = [0, 1, 2, 3].count(other => (parts[other] % parts_per_cent, other) > (lost, own))
  Amount.units(if ahead < spare { whole + 1 } else { whole })
}
