// Divides one person's week among the rates, a minute at a time.
import ./rules { Rules }
import ./shift { Shift }
import ./week { Instant, Week, Workday }

// From the lowest to the highest.
pub type Rate = ordinary | overtime | premium

pub type Threshold = daily | weekly

// Everything that decides a minute's rate. `past` is the threshold that makes it overtime.
pub data Basis { past: Threshold?, is_night: Bool, is_holiday: Bool }

spec fn applies(rate: Rate, basis: Basis) -> Bool {
  match rate {
    :ordinary => true
    :overtime => basis.past is not none
    :premium => basis.is_night or basis.is_holiday
  }
}

pub fn Basis.rate(self) -> Rate {
  claim applies(result, self)
  claim every other: Rate {
    if applies(other, self) { Int(other) <= Int(result) }
  }

  if @is_night or @is_holiday { :premium } else if @past is none { :ordinary } else { :overtime }
}

// `shift` is a position among the person's shifts.
pub data Minute { at: Instant, shift: Size, workday: Workday }

pub data PaidMinute { minute: Minute, basis: Basis }

pub spec fn follow_each_other(shifts: [Shift]) -> Bool {
  every later in 0..shifts.size {
    every earlier in 0..later { shifts[earlier].span.end <= shifts[later].span.start }
  }
}

// Returns each minute that was worked, in the order of time, with the reasons for its rate.
pub fn divide(shifts: [Shift], days: Week, rules: Rules) -> List<PaidMinute> {
  proved require follow_each_other(shifts)

  classify(worked_minutes(shifts), days, rules)
}

fn worked_minutes(shifts: [Shift]) -> List<Minute> {
  var minutes = List<Minute>()
  for index, current in shifts {
    for at in current.span.start..current.span.end {
      if current.is_worked(at) {
        minutes.push(Minute { at, shift: index, workday: current.workday })
      }
    }
  }

  minutes
}

fn classify(minutes: [Minute], days: Week, rules: Rules) -> List<PaidMinute> {
  var paid = List<PaidMinute>(), toward_day = [0; 7], toward_week = 0
  for minute in minutes {
    past = threshold_passed(rules, toward_day[minute.workday], toward_week)
    toward_day[minute.workday] += 1
    if past != :daily { toward_week += 1 }

    reading = days.reading(minute.at)
    basis = Basis { past, is_night: rules.is_night(reading), is_holiday: rules.is_holiday(reading) }
    paid.push(PaidMinute { minute, basis })
  }

  paid
}

fn threshold_passed(rules: Rules, toward_day: Int, toward_week: Int) -> Threshold? {
  if rules.daily_threshold is some(limit) and toward_day >= limit { return :daily }
  if rules.weekly_threshold is some(limit) and toward_week >= limit { return :weekly }
  none
}

pub data Totals { ordinary: Int = 0, overtime: Int = 0, premium: Int = 0 }

pub fn Totals.of(minutes: [PaidMinute]) -> Totals {
  claim result.ordinary == minutes.count(paid => paid.basis.rate() == :ordinary)
  claim result.overtime == minutes.count(paid => paid.basis.rate() == :overtime)
  claim result.premium == minutes.count(paid => paid.basis.rate() == :premium)
  claim result.ordinary + result.overtime + result.premium == minutes.size

  var totals = Totals {}
  for paid in minutes {
    match paid.basis.rate() {
      :ordinary => totals.ordinary += 1
      :overtime => totals.overtime += 1
      :premium => totals.premium += 1
    }
  }

  totals
}

pub fn Totals.at(self, rate: Rate) -> Int {
  match rate {
    :ordinary => @ordinary
    :overtime => @overtime
    :premium => @premium
  }
}

pub fn Totals.worked(self) -> Int { @ordinary + @overtime + @premium }
