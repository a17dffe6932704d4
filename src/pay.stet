// Divides one person's week among the rates, a minute at a time.
part proofs/pay

import ./money { Hourly, Percent }
import ./rules { Rates, Rules }
import ./shift { Shift, Span }
import ./wages { Wage }
import ./week { Instant, Week, Workday }

// The columns in which minutes are shown.
pub type Category = ordinary | overtime | premium

// From the lowest to the highest, where their percentages tie or the week has none.
pub table Rate | category: Category {
  ordinary     | :ordinary
  overtime     | :overtime
  night        | :premium
  holiday      | :premium
}

pub fn Rate.percent(self, rates: Rates) -> Percent {
  match self {
    :ordinary => 100
    :overtime => rates.overtime
    :night => rates.night
    :holiday => rates.holiday
  }
}

pub type Threshold = daily | weekly

// A week without rates needs no wages.
pub type MinuteWage = unneeded | missing | hourly(Hourly)

// A minute's wage and rate, and the reasons for that. `past` is the threshold that makes it
// overtime.
pub data Basis { wage: MinuteWage, rate: Rate, past: Threshold?, is_night: Bool, is_holiday: Bool }

pub spec fn MinuteWage.is_right(self, own: [Wage], reading: Int, rules: Rules) -> Bool {
  match self {
    :unneeded => rules.rates is none
    :missing => rules.rates is not none and wages.is_in_force(none, own, reading)
    :hourly(amount) => rules.rates is not none and wages.is_in_force(amount, own, reading)
  }
}

fn MinuteWage.of(own: [Wage], reading: week.Reading, rules: Rules) -> MinuteWage {
  claim result.is_right(own, reading, rules)

  if rules.rates is none { return :unneeded }
  :hourly(wages.in_force(own, reading) else return :missing)
}

// Whether no rate that applies pays more than this minute's, or ties with it and comes first.
pub spec fn Basis.has_highest_rate(self, rates: Rates?) -> Bool {
  // Without rates, they all tie.
  offered = rates else Rates { overtime: 100, night: 100, holiday: 100 }
  (is_past, is_night, is_holiday) = (@past is not none, @is_night, @is_holiday)
  match @rate {
    :ordinary => not is_past and not is_night and not is_holiday
    :overtime => is_past
      and (not is_night or offered.overtime > offered.night)
      and (not is_holiday or offered.overtime > offered.holiday)
    :night => is_night
      and (not is_past or offered.night >= offered.overtime)
      and (not is_holiday or offered.night > offered.holiday)
    :holiday => is_holiday
      and (not is_past or offered.holiday >= offered.overtime)
      and (not is_night or offered.holiday >= offered.night)
  }
}

fn Basis.of(
  wage: MinuteWage,
  past: Threshold?,
  is_night: Bool,
  is_holiday: Bool,
  rates: Rates?,
) -> Basis {
  claim result.past == past and result.is_night == is_night and result.is_holiday == is_holiday
  claim result.wage == wage and result.has_highest_rate(rates)

  var rate: Rate = if past is none { :ordinary } else { :overtime }
  if is_night and not pays_less(:night, rate, rates) { rate = :night }
  if is_holiday and not pays_less(:holiday, rate, rates) { rate = :holiday }
  Basis { wage, rate, past, is_night, is_holiday }
}

fn pays_less(rate: Rate, other: Rate, rates: Rates?) -> Bool {
  rates is some(offered) and rate.percent(offered) < other.percent(offered)
}

// `shift` is a position among the person's shifts.
pub data Minute { at: Instant, shift: Size, workday: Workday }

pub data PaidMinute { minute: Minute, basis: Basis }

pub spec fn follow_each_other(shifts: [Shift]) -> Bool {
  every later in 0..shifts.size {
    every earlier in 0..later { shifts[earlier].span.end <= shifts[later].span.start }
  }
}

pub spec fn belongs(minute: Minute, shifts: [Shift]) -> Bool {
  minute.shift < shifts.size
    and shifts[minute.shift].is_worked(minute.at)
    and minute.workday == shifts[minute.shift].workday
}

spec fn on_day(minutes: [PaidMinute], day: Int) -> Int {
  minutes.count(paid => paid.minute.workday == day)
}

spec fn without_daily_overtime(minutes: [PaidMinute]) -> Int {
  minutes.count(paid => paid.basis.past != :daily)
}

spec fn without_overtime(minutes: [PaidMinute]) -> Int {
  minutes.count(paid => paid.basis.past is none)
}

spec fn ordinary_on_day(minutes: [PaidMinute], day: Int) -> Int {
  minutes.count(paid => paid.minute.workday == day and paid.basis.rate == :ordinary)
}

spec fn ordinary_in_week(minutes: [PaidMinute]) -> Int {
  minutes.count(paid => paid.basis.rate == :ordinary)
}

spec fn is_reached(threshold: Size?, minutes: Int) -> Bool {
  threshold is some(limit) and minutes >= limit
}

// Whether this minute is past the threshold that it should be, after the `earlier` ones were
// worked.
pub spec fn has_right_threshold(paid: PaidMinute, earlier: [PaidMinute], rules: Rules) -> Bool {
  is_daily = is_reached(rules.daily_threshold, on_day(earlier, paid.minute.workday))
  is_weekly = not is_daily and is_reached(rules.weekly_threshold, without_daily_overtime(earlier))
  (paid.basis.past == :daily) == is_daily and (paid.basis.past == :weekly) == is_weekly
}

// Returns each minute that was worked, in the order of time, with its wage and the reasons for its
// rate. `own` are this person's wages.
pub fn divide(shifts: [Shift], days: Week, rules: Rules, own: [Wage]) -> List<PaidMinute> {
  proved require follow_each_other(shifts)

  // Every worked minute is paid, and it's paid once, since the times only rise. No other is paid.
  claim every at: Instant {
    if any worked in shifts { worked.is_worked(at) } {
      any paid in result { paid.minute.at == at }
    }
  }

  claim are_in_order(result)
  claim every paid in result { belongs(paid.minute, shifts) }

  // Overtime begins exactly when a threshold is reached.
  claim every index, paid in result { has_right_threshold(paid, result[..index], rules) }

  // Nights and holidays go by the clock in that minute, whenever the shift began.
  claim every paid in result {
    paid.basis.is_night == rules.is_night(days.reading(paid.minute.at))
      and paid.basis.is_holiday == rules.is_holiday(days.reading(paid.minute.at))
  }

  claim every paid in result { paid.basis.has_highest_rate(rules.rates) }

  // The wage goes by the clock too, so a raise splits a shift at midnight.
  claim every paid in result {
    paid.basis.wage.is_right(own, days.reading(paid.minute.at), rules)
  }

  // However the rates are set, no minute of a holiday is paid less than the holiday rate.
  claim every paid in result {
    if rules.is_holiday(days.reading(paid.minute.at)) {
      match rules.rates {
        some(rates) => paid.basis.rate.percent(rates) >= rates.holiday
        none => paid.basis.rate.category is :premium
      }
    }
  }

  // Nobody works for longer than a threshold at the ordinary rate.
  claim if rules.daily_threshold is some(limit) {
    every day in 0..7 { ordinary_on_day(result, day) <= limit }
  }

  claim if rules.weekly_threshold is some(limit) { ordinary_in_week(result) <= limit }

  // The shop pays no weekly overtime until a whole week has been worked outside any overtime.
  claim if any paid in result { paid.basis.past == :weekly } {
    rules.weekly_threshold is some(limit) and without_overtime(result) == limit
  }

  classify(worked_minutes(shifts), days, rules, own)
}

// Whether this minute is past this threshold: the week's, or else this day's.
pub spec fn is_past(paid: PaidMinute, threshold: Threshold, day: Workday) -> Bool {
  paid.basis.past == threshold and (threshold is :weekly or paid.minute.workday == day)
}

// Whether exactly as many of these minutes count toward the threshold as it allows.
pub spec fn fill(minutes: [PaidMinute], threshold: Threshold, day: Workday, rules: Rules) -> Bool {
  match threshold {
    :daily => rules.daily_threshold is some(limit) and on_day(minutes, day) == limit
    :weekly => rules.weekly_threshold is some(limit) and without_daily_overtime(minutes) == limit
  }
}

spec fn rise(minutes: [Minute]) -> Bool {
  every later in 0..minutes.size {
    every earlier in 0..later { minutes[earlier].at < minutes[later].at }
  }
}

fn worked_minutes(shifts: [Shift]) -> List<Minute> {
  proved require follow_each_other(shifts)
  claim rise(result)
  claim every at: Instant {
    if any worked in shifts { worked.is_worked(at) } {
      any minute in result { minute.at == at }
    }
  }

  var minutes = List<Minute>()
  for index, current in shifts {
    invariant rise(minutes)
    invariant every minute in minutes { belongs(minute, shifts) and minute.shift < index }

    for at in current.span.start..current.span.end {
      invariant rise(minutes)
      invariant every minute in minutes {
        belongs(minute, shifts) and minute.shift <= index and minute.at < at
      }

      if current.is_worked(at) {
        minutes.push(Minute { at, shift: index, workday: current.workday })
      }
    }
  }

  minutes
}

fn classify(minutes: [Minute], days: Week, rules: Rules, own: [Wage]) -> List<PaidMinute> {
  claim result.size == minutes.size
  claim every index, minute in minutes { result[index].minute == minute }

  var paid = List<PaidMinute>(), toward_day = [0; 7], toward_week = 0
  paid.reserve(minutes.size)

  // Holidays and wages add up over the years, so they're only searched when the date changes.
  var midnight: week.Reading? = none, is_holiday = false, wage = MinuteWage.unneeded
  for minute in minutes {
    invariant if midnight is some(start) { is_holiday == rules.is_holiday(start) }
    invariant if midnight is some(start) { wage.is_right(own, start, rules) }
    invariant every day in 0..7 { toward_day[day] == on_day(paid, day) }
    invariant toward_week == without_daily_overtime(paid)

    invariant ordinary_in_week(paid) <= without_overtime(paid)
    invariant without_overtime(paid) == min(toward_week, rules.weekly_threshold else toward_week)

    past = threshold_passed(rules, toward_day[minute.workday], toward_week)
    toward_day[minute.workday] += 1
    if past != :daily { toward_week += 1 }

    reading = days.reading(minute.at)
    today = reading - week.time_of(reading)
    if midnight != today {
      (midnight, is_holiday) = (today, rules.is_holiday(today))
      wage = MinuteWage.of(own, today, rules)
    }

    basis = Basis.of(wage, past, rules.is_night(reading), is_holiday, rules.rates)
    paid.push(PaidMinute { minute, basis })
  }

  paid
}

fn threshold_passed(rules: Rules, toward_day: Int, toward_week: Int) -> Threshold? {
  if rules.daily_threshold is some(limit) and toward_day >= limit { return :daily }
  if rules.weekly_threshold is some(limit) and toward_week >= limit { return :weekly }
  none
}

pub data Totals { ordinary: Int = 0, overtime: Int = 0, night: Int = 0, holiday: Int = 0 }

pub spec fn Totals.count(self, minutes: [PaidMinute]) -> Bool {
  @ordinary == minutes.count(paid => paid.basis.rate == :ordinary)
    and @overtime == minutes.count(paid => paid.basis.rate == :overtime)
    and @night == minutes.count(paid => paid.basis.rate == :night)
    and @holiday == minutes.count(paid => paid.basis.rate == :holiday)
    and @ordinary + @overtime + @night + @holiday == minutes.size
}

pub fn Totals.of(minutes: [PaidMinute]) -> Totals {
  claim result.count(minutes)

  var totals = Totals {}
  for paid in minutes {
    match paid.basis.rate {
      :ordinary => totals.ordinary += 1
      :overtime => totals.overtime += 1
      :night => totals.night += 1
      :holiday => totals.holiday += 1
    }
  }

  totals
}

pub fn Totals.premium(self) -> Int { @night + @holiday }

pub fn Totals.at(self, category: Category) -> Int {
  match category {
    :ordinary => @ordinary
    :overtime => @overtime
    :premium => @premium()
  }
}

pub fn Totals.worked(self) -> Int { @ordinary + @overtime + @premium() }

// Minutes that follow each other without a break, and have one wage, rate and set of reasons.
pub data Stretch { span: Span, basis: Basis }

pub spec fn are_in_order(minutes: [PaidMinute]) -> Bool {
  every later in 0..minutes.size {
    every earlier in 0..later { minutes[earlier].minute.at < minutes[later].minute.at }
  }
}

// Whether the stretches have just these minutes, in order, and each with its own reasons.
pub spec fn sum_up(found: [Stretch], minutes: [PaidMinute]) -> Bool {
  shift.lie_apart(found.map(stretch => stretch.span))
    and (every paid in minutes {
      any stretch in found {
        stretch.span.has(paid.minute.at) and stretch.basis == paid.basis
      }
    })
    and every stretch in found {
      every at: Instant {
        if stretch.span.has(at) {
          any paid in minutes { paid.minute.at == at and paid.basis == stretch.basis }
        }
      }
    }
}

pub fn stretches(minutes: [PaidMinute]) -> List<Stretch> {
  proved require are_in_order(minutes)
  claim sum_up(result, minutes)

  var found = List<Stretch>()
  for index, paid in minutes {
    invariant sum_up(found, minutes[..index])

    at = paid.minute.at
    if found.last() is some(last) and last.span.end == at and last.basis == paid.basis {
      found[found.size - 1].span.end += 1
    } else {
      found.push(Stretch { span: Span { start: at, end: at + 1 }, basis: paid.basis })
    }
  }

  found
}
