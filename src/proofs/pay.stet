// Lemmas about the minutes that count toward a threshold.
part of pay

// When the first minute past a threshold comes, just that many have counted toward it.
pub proof fn first_past(
  minutes: [PaidMinute],
  first: Size,
  threshold: Threshold,
  day: Workday,
  rules: Rules,
) {
  require every index, paid in minutes { has_right_threshold(paid, minutes[..index], rules) }
  require first < minutes.size and is_past(minutes[first], threshold, day)
  require every paid in minutes[..first] { not is_past(paid, threshold, day) }
  claim fill(minutes[..first], threshold, day, rules)

  stays_within(minutes, first, threshold, day, rules)
}

// Until a minute is past a threshold, no more than that many count toward it.
proof fn stays_within(
  minutes: [PaidMinute],
  end: Size,
  threshold: Threshold,
  day: Workday,
  rules: Rules,
) {
  require every index, paid in minutes { has_right_threshold(paid, minutes[..index], rules) }
  require end <= minutes.size and every paid in minutes[..end] { not is_past(paid, threshold, day) }
  claim match threshold {
    :daily => if rules.daily_threshold is some(limit) { on_day(minutes[..end], day) <= limit }
    :weekly => if rules.weekly_threshold is some(limit) {
      without_daily_overtime(minutes[..end]) <= limit
    }
  }

  if end > 0 { stays_within(minutes, end - 1, threshold, day, rules) }
}
