// A slow model of a week's sheet, written from the spec, and a way to draw sheets for it. It shares
// no logic with the program. Its moments are the real minutes since the week's first midnight.
import random { Rng }
import time { Date }
import ./app { App }
import ./entry { Entry }
import ./money { Amount, Hourly, Percent }
import ./review { Neighbors }
import ./rules { Night, Rates, Rules }
import ./samples { date }
import ./wages { Wage, Wages }
import ./week

// A week in which the clock jumps by so many minutes at `change`, which may be just outside it.
pub table Calendar | zone: Str             | first_day: Str | change: Int    | jump: Int {
  january          | "America/New_York"    | "2027-01-04"   | 0              | 0
  spring           | "America/New_York"    | "2027-03-08"   | 6 * 1440 + 120 | 60
  autumn           | "America/New_York"    | "2027-11-01"   | 6 * 1440 + 120 | -60
  first_night      | "America/New_York"    | "2027-11-07"   | 120            | -60
  last_night       | "America/New_York"    | "2027-03-07"   | 7 * 1440 + 120 | 60
  at_midnight      | "America/Havana"      | "2024-03-06"   | 4 * 1440       | 60
  after_midnight   | "America/Havana"      | "2024-10-30"   | 4 * 1440 + 60  | -60
  half_an_hour     | "Australia/Lord_Howe" | "2027-03-29"   | 6 * 1440 + 120 | -30
}

pub fn Calendar.date(self, day: Int) -> Date {
  date(@first_day).plus_days(day) else panic("it's far from the calendar's end")
}

pub fn Calendar.day_name(self, day: Int) -> Text {
  names = ["Monday", "Tuesday", "Wednesday", "Thursday", "Friday", "Saturday", "Sunday"]
  copy names[@date(day).weekday() - 1]
}

fn Calendar.clock(self, at: Int) -> Int {
  if at >= @change { at + @jump } else { at }
}

pub fn Calendar.day(self, at: Int) -> Int { @clock(at).floor_div(1440) }

pub fn Calendar.time(self, at: Int) -> Text { hours_and_minutes(@clock(at).floor_mod(1440)) }

pub fn hours_and_minutes(minutes: Int) -> Text {
  "{(minutes / 60).zero_pad(2)}:{(minutes % 60).zero_pad(2)}"
}

// Returns the time as she has to type it, which says which one is meant if it's shown twice.
pub fn Calendar.typed_time(self, at: Int) -> Text {
  if @change + @jump <= at < @change { return "{@time(at)} 1st" }
  if @change <= at < @change - @jump { return "{@time(at)} 2nd" }
  @time(at)
}

pub data Period { from: Int, to: Int }

fn Period.has(self, at: Int) -> Bool { @from <= at < @to }

fn Period.meets(self, other: Period) -> Bool { @from < other.to and other.from < @to }

pub data Work { name: Text, whole: Period, breaks: List<Period>, has_finish: Bool = true }

pub fn Work.person(self) -> Text { @name.trim().lower_ascii() }

pub fn Work.is_complete(self) -> Bool {
  @has_finish
    and @breaks.all(rest => @whole.from <= rest.from and rest.to <= @whole.to)
    and @breaks.all(rest => @breaks.count(other => other.meets(rest)) == 1)
}

// Returns how many of its minutes are in a break, and how many are work.
pub fn Work.break_and_work(self) -> (Int, Int) {
  var resting = 0, working = 0
  for at in @whole.from..@whole.to {
    if @breaks.any(rest => rest.has(at)) { resting += 1 } else { working += 1 }
  }

  (resting, working)
}

pub fn Work.typed(self, calendar: Calendar) -> Entry {
  Entry {
    name: @name,
    day: calendar.day_name(calendar.day(@whole.from)),
    start: calendar.typed_time(@whole.from),
    finish: if @has_finish { calendar.typed_time(@whole.to) } else { "" },
    breaks: @breaks
      .map(rest => "{calendar.typed_time(rest.from)}-{calendar.typed_time(rest.to)}")
      .join(", "),
  }
}

// These are in hundredths of a percent.
pub data Percentages { overtime: Int, night: Int, holiday: Int }

pub fn two_decimals(hundredths: Int) -> Text {
  "{hundredths / 100}.{(hundredths % 100).zero_pad(2)}"
}

fn percent(hundredths: Int) -> Percent {
  Percent.of(Amount.units(hundredths)) else panic("it's out of range")
}

// The thresholds and the night are in minutes, and the holidays are days of this week.
pub data Settings {
  daily: Size?,
  weekly: Size?,
  night: Period?,
  holidays: List<Int>,
  percentages: Percentages? = none,
}

pub fn Settings.has_noon_in_night(self) -> Bool {
  @night is some(hours) and (hours.has(720) or hours.has(720 + 1440))
}

pub fn Settings.rules(self, calendar: Calendar) -> Rules {
  Rules {
    daily_threshold: @daily,
    weekly_threshold: @weekly,
    night: @night.map(hours => Night { from: hours.from, to: hours.to % 1440 }),
    holidays: @holidays.map(day => calendar.date(day)),
    rates: @percentages.map(all => Rates {
      overtime: percent(all.overtime),
      night: percent(all.night),
      holiday: percent(all.holiday),
    }),
  }
}

// A wage, which begins on a day that's counted from the week's first.
pub data Raise { name: Text, day: Int, cents: Int }

pub fn Raise.person(self) -> Text { @name.lower_ascii() }

// `elsewhere` has the rows of the weeks before and after.
pub data Shop {
  calendar: Calendar,
  settings: Settings,
  rows: List<Work>,
  elsewhere: List<Work>,
  raises: List<Raise> = [],
}

pub fn Shop.clashes(self, own: Work, other: Work) -> Bool {
  other.is_complete() and other.person() == own.person() and other.whole.meets(own.whole)
}

// A complete row clashes with itself, and mustn't with any other.
pub fn Shop.is_paid(self, row: Size) -> Bool {
  own = @rows[row]
  own.is_complete() and (@rows + @elsewhere).count(other => @clashes(own, other)) == 1
}

// Goes back a day at a time, until one on which this person's wage began.
fn Shop.cents_on(self, person: Str, day: Int) -> Int? {
  for earlier in reverse first_raise_day..day + 1 {
    for raise in @raises {
      if raise.day == earlier and raise.person() == person { return raise.cents }
    }
  }

  none
}

pub data Worked {
  at: Int,
  row: Size,
  day: Int,
  is_daily: Bool,
  is_weekly: Bool,
  is_night: Bool,
  is_holiday: Bool,
  percentages: Percentages?,
  // The hourly wage, if the week has rates and the person has one.
  cents: Int?,
}

// Returns the name and percentage of each rate that applies, with the winner of a tie first.
fn Worked.offers(self, all: Percentages) -> List<(Text, Int)> {
  var offers = List<(Text, Int)>()
  if @is_holiday { offers.push(("holiday", all.holiday)) }
  if @is_night { offers.push(("night", all.night)) }
  if @is_daily or @is_weekly { offers.push(("overtime", all.overtime)) }
  offers + [("ordinary", 10_000)]
}

fn Worked.best_offer(self, all: Percentages) -> (Text, Int) {
  @offers(all).sorted_by(offer => -offer.1)[0]
}

pub fn Worked.rate(self) -> Text {
  if @percentages is some(all) {
    name = @best_offer(all).0
    return if name is "holiday" | "night" { "premium" } else { name }
  }

  if @is_night or @is_holiday { return "premium" }
  if @is_daily or @is_weekly { "overtime" } else { "ordinary" }
}

// Walks through the week, and returns the minutes that this person is paid for.
pub fn Shop.worked(self, person: Str) -> List<Worked> {
  var worked = List<Worked>(), by_day = [0; 7], by_week = 0
  is_theirs = List.filled_by(@rows.size, row => @rows[row].person() == person and @is_paid(row))
  wages_by_day = List.filled_by(10, day => @cents_on(person, day))
  for at in 0..9 * 1440 {
    for row, own in @rows {
      if not is_theirs[row] or not own.whole.has(at) { continue }
      if own.breaks.any(rest => rest.has(at)) { continue }

      day = @calendar.day(own.whole.from)
      by_day[day] += 1
      is_daily = @settings.daily is some(limit) and by_day[day] > limit
      if not is_daily { by_week += 1 }
      is_weekly = not is_daily and @settings.weekly is some(limit) and by_week > limit
      time = @calendar.clock(at) % 1440
      is_night = @settings.night is some(night) and (night.has(time) or night.has(time + 1440))
      is_holiday = @settings.holidays.has(@calendar.day(at))
      percentages = @settings.percentages
      cents = if percentages is none { none } else { wages_by_day[@calendar.day(at)] }
      worked.push(Worked {
        at,
        row,
        day,
        is_daily,
        is_weekly,
        is_night,
        is_holiday,
        percentages,
        cents,
      })
    }
  }

  worked
}

// Returns the first day on which this row's person worked it without a wage, if that matters.
pub fn Shop.day_without_wage(self, row: Size) -> Int? {
  own = @rows[row]
  if @settings.percentages is none or not @is_paid(row) { return none }
  for at in own.whole.from..own.whole.to {
    if own.breaks.any(rest => rest.has(at)) { continue }
    if @cents_on(own.person(), @calendar.day(at)) is none { return @calendar.day(at) }
  }

  none
}

pub fn Shop.needs_fixing(self, row: Size) -> Bool {
  not @is_paid(row) or @day_without_wage(row) is not none
}

// Returns the ordinary, overtime and premium minutes.
pub fn split(minutes: [Worked]) -> List<Int> {
  ["ordinary", "overtime", "premium"].map(rate => minutes.count(minute => minute.rate() == rate))
}

// Returns the same, as the screen shows them.
pub fn figures(minutes: [Worked]) -> Text { split(minutes).map(count => "{count}").join(" ") }

// Returns the gross pay in cents, if the week has rates and every minute has a wage.
pub fn Shop.gross(self, worked: [Worked]) -> Int? {
  all = try @settings.percentages
  var exact = 0
  for minute in worked { exact += (try minute.cents) * minute.best_offer(all).1 }
  cent = 60 * 10_000
  if 2 * (exact % cent) >= cent { exact / cent + 1 } else { exact / cent }
}

const rate_names = ["ordinary", "overtime", "night", "holiday"]

// Returns the cents for each of `rate_names`. It tries every way of rounding them down or up, and
// of those that add up to the gross pay, takes the closest. A tie goes up at the later rates.
fn Shop.pay_by_rate(self, worked: [Worked]) -> List<Int>? {
  all = try @settings.percentages
  gross = try @gross(worked)
  cent = 60 * 10_000
  var exact = [0; 4]
  for minute in worked {
    (name, hundredths) = minute.best_offer(all)
    exact[rate_names.find(name) else panic("that isn't a rate")] += (try minute.cents) * hundredths
  }

  ways = List.filled_by(16, way => List.filled_by(4, at => exact[at] / cent + ((way >> at) & 1)))
  ways.reversed()
    .filter(amounts => amounts.sum() == gross)
    .sorted_by(amounts => List.filled_by(4, at => (amounts[at] * cent - exact[at]).abs()).sum())[0]
}

// Returns the lines of a pay slip, which end with the gross pay, if there is one.
pub fn Shop.slip(self, worked: [Worked]) -> List<Text> {
  all = @settings.percentages else return []
  amounts = @pay_by_rate(worked) else return []
  var lines = List<Text>()
  for at, name in rate_names {
    if not worked.any(minute => minute.best_offer(all).0 == name) { continue }
    lines.push("{name[..1].upper_ascii()}{name[1..]} pay: {two_decimals(amounts[at])}")
  }

  lines + ["Gross pay: {two_decimals(amounts.sum())}"]
}

// Returns the lines that lead to the gross pay, if there is one.
pub fn Shop.working(self, worked: [Worked]) -> List<Text> {
  all = @settings.percentages else return []
  if @gross(worked) is none { return [] }
  var lines = List<Text>()
  for name in rate_names {
    at_rate = worked.filter(minute => minute.best_offer(all).0 == name)
    for cents in Set.of(at_rate.filter_map(minute => minute.cents)).keys().sorted() {
      count = at_rate.count(minute => minute.cents == cents)
      minutes = count.with_noun("{name} minute", "{name} minutes").replace(",", "")
      percentage = shown_percent(at_rate[0].best_offer(all).1)
      lines.push("{minutes} at {two_decimals(cents)} × {percentage}")
    }
  }

  lines
}

// Returns the payroll file, or none if a row needs fixing.
pub fn Shop.payroll(self) -> Text? {
  var text = "week_start,name,ordinary_minutes,overtime_minutes,premium_minutes,total_minutes"
  if @settings.percentages is not none {
    text.add(",night_minutes,holiday_minutes,gross_pay")
    for name in rate_names { text.add(",{name}_pay") }
  }

  text.add("\r\n")
  for row in 0..@rows.size {
    if @needs_fixing(row) { return none }
  }

  for person in people {
    name = (@rows.first_where(own => own.person() == person) else continue).name.trim()
    minutes = @worked(person)
    rates = split(minutes).map(count => "{count}").join(",")
    text.add("{@calendar.first_day},{name},{rates},{minutes.size}")
    if @settings.percentages is some(all) {
      for rate in ["night", "holiday"] {
        text.add(",{minutes.count(minute => minute.best_offer(all).0 == rate)}")
      }

      text.add(",{two_decimals(@gross(minutes) else panic("no row lacks a wage"))}")
      for cents in @pay_by_rate(minutes) else [] { text.add(",{two_decimals(cents)}") }
    }

    text.add("\r\n")
  }

  text
}

fn Calendar.moment(self, at: Int) -> Text { "{@day_name(@day(at))[..3]} {@time(at)}" }

pub fn length(minutes: Int) -> Text {
  if minutes % 60 == 0 { "{minutes / 60}h" } else { "{minutes / 60}h {minutes % 60}m" }
}

fn Worked.reason(self) -> Text {
  threshold = if @is_daily { "daily" } else { "weekly" }
  is_past = @is_daily or @is_weekly
  if @rate() == "ordinary" { return "within the thresholds" }
  if @rate() == "overtime" { return "past the {threshold} threshold" }
  premium = if not @is_holiday {
    "night hours"
  } else if @is_night {
    "holiday night"
  } else {
    "holiday"
  }

  if is_past { "{premium}, outranks {threshold} overtime" } else { copy premium }
}

fn shown_percent(hundredths: Int) -> Text {
  "{two_decimals(hundredths).trim_suffix("0").trim_suffix(".0")}%"
}

// Returns the rate and the reasons, as the panel gives them.
fn Worked.label(self) -> Text {
  all = @percentages else return "{@rate()} {@reason()}"
  (name, hundredths) = @best_offer(all)
  threshold = if @is_daily { "daily" } else { "weekly" }
  others = @offers(all)
    .filter(offer => offer.0 != name and offer.0 != "ordinary")
    .map(offer => offer.0.replace("overtime", "{threshold} overtime"))
  reason = if others.is_empty() {
    @reason()
  } else if name == "overtime" {
    "{threshold}, outranks {others.join(", ")}"
  } else {
    "outranks {others.join(", ")}"
  }

  "{name} {shown_percent(hundredths)} {reason}"
}

// Returns the lines that explain a paid row, with single spaces. `worked` is its person's.
pub fn Shop.parts(self, row: Size, worked: [Worked]) -> List<Text> {
  own = @rows[row]
  unpaid: (Text, Int?) = ("break unpaid", none)
  var labels = List.filled(own.whole.to - own.whole.from, unpaid)
  for minute in worked {
    if minute.row == row {
      labels[minute.at - own.whole.from] = (minute.label(), minute.cents)
    }
  }

  // Two breaks that touch are still shown apart.
  var lines = List<Text>(), from = own.whole.from
  for index, label in labels {
    to = own.whole.from + index + 1
    if labels.get(index + 1) != label or own.breaks.any(rest => rest.to == to) {
      lines.push("{@calendar.moment(from)}–{@calendar.time(to)} {to - from} min {label.0}")
      from = to
    }
  }

  lines
}

// Says when this person's overtime began, by counting their minutes. With a day, it leaves out the
// other days' daily overtime.
pub fn Shop.onsets(self, worked: [Worked], day: Int? = none) -> List<Text> {
  var sentences = List<Text>(), by_day = [0; 7], by_week = 0
  for index, minute in worked {
    moment = @calendar.moment(minute.at)
    if by_day[minute.day] == @settings.daily and minute.day == (day else minute.day) {
      after = "{length(by_day[minute.day])} of work for {@calendar.day_name(minute.day)}"
      sentences.push("Daily overtime began {moment}, after {after}.")
    }

    by_day[minute.day] += 1
    if minute.is_daily { continue }
    if by_week == @settings.weekly {
      extra = index - by_week
      rest = if extra == 0 {
        "of work in the week"
      } else {
        "plus {length(extra)} of daily overtime"
      }

      sentences.push("Weekly overtime began {moment}, after {length(by_week)} {rest}.")
    }

    by_week += 1
  }

  sentences
}

pub const people = ["ann", "bob"]

// Most times are on the hour or a minute off it, so that they often tie or only just miss.
fn draw_minutes(edit rng: Rng, max_hours: Int) -> Int {
  60 * rng.below(max_hours) + [0, 0, 0, 0, 1, 30, 59, rng.below(60)][rng.below(8)]
}

pub fn draw_period(edit rng: Rng, from: Int, max_hours: Int) -> Period {
  Period { from, to: from + max(draw_minutes(edit rng, max_hours), 1) }
}

// A break may overlap another, or run past the finish.
pub fn draw_work(edit rng: Rng, near: Int) -> Work {
  whole = draw_period(edit rng, near - 12 * 60 + draw_minutes(edit rng, 24), 21)
  breaks = List.filled_by(rng.below(4), _ => {
    draw_period(edit rng, whole.from + draw_minutes(edit rng, 20) % (whole.to - whole.from), 1)
  })

  name = ["Ann", "Ann", " ANN", "Bob"][rng.below(4)]
  Work { name, whole, breaks, has_finish: rng.below(12) > 0 }
}

fn draw_percentage(edit rng: Rng) -> Int {
  [10_000, 12_500, 15_000, 15_000, 15_001, 99_999, 10_000 + rng.below(90_001)][rng.below(7)]
}

pub fn draw_settings(edit rng: Rng) -> Settings {
  var drawn = Settings { daily: none, weekly: none, night: none, holidays: [] }
  if rng.below(5) > 0 { drawn.daily = draw_minutes(edit rng, 12) }
  if rng.below(5) > 0 { drawn.weekly = draw_minutes(edit rng, 20) }
  if rng.below(5) > 0 {
    drawn.night = draw_period(edit rng, draw_minutes(edit rng, 24), 14)
  }

  for _ in 0..rng.below(4) { drawn.holidays.push(rng.below(9) - 1) }
  if rng.below(2) == 0 {
    drawn.percentages = Percentages {
      overtime: draw_percentage(edit rng),
      night: draw_percentage(edit rng),
      holiday: draw_percentage(edit rng),
    }
  }

  drawn
}

const first_raise_day = -3

// Neighboring wages are often equal, or a cent apart.
pub fn draw_raise(edit rng: Rng) -> Raise {
  Raise {
    name: ["Ann", "ANN", "bob"][rng.below(3)],
    day: [0, 1, 7, rng.below(12) + first_raise_day][rng.below(4)],
    cents: [1, 1001, 1001, 1002, 999_999, 1 + rng.below(999_999)][rng.below(6)],
  }
}

pub fn Shop.has_raise_like(self, raise: Raise) -> Bool {
  @raises.any(other => other.person() == raise.person() and other.day == raise.day)
}

// Most people have a wage from before the week.
fn Shop.draw_raises(edit self, edit rng: Rng) {
  for name in people {
    if rng.below(4) > 0 {
      @raises.push(Raise { ..draw_raise(edit rng), name, day: first_raise_day })
    }
  }

  for _ in 0..rng.below(8) {
    raise = draw_raise(edit rng)
    if not @has_raise_like(raise) { @raises.push(raise) }
  }

  rng.shuffle(edit @raises)
}

// Shifts gather at the ends of the week and at the clock's change. Half the shops have no row
// that's incomplete or overlaps.
pub fn draw_shop(seed: u64, calendar: Calendar) -> Shop {
  var rng = random.new(seed)
  var shop = Shop { calendar, settings: draw_settings(edit rng), rows: [], elsewhere: [] }
  for _ in 0..rng.below(16) {
    places = [0, 7 * 1440, calendar.change, 1440 * rng.below(7), 1440 * rng.below(7) + 720]
    work = draw_work(edit rng, places[rng.below(5)])
    if 0 <= calendar.day(work.whole.from) < 7 {
      shop.rows.push(work)
    } else {
      shop.elsewhere.push(work)
    }
  }

  if rng.below(2) == 0 {
    for row in reverse 0..shop.rows.size {
      if not shop.is_paid(row) { _ = shop.rows.remove(row) }
    }
  }

  shop.draw_raises(edit rng)
  shop
}

// The rest hands a shop to the program.

pub fn Calendar.week(self, weeks_later: Int = 0) -> week.Week {
  week.Week.new(@date(7 * weeks_later), samples.zone_named(@zone))
}

// Returns the program's instant for the model's moment 0.
pub fn Calendar.origin(self) -> Int {
  samples.zone_named(@zone).start_of_day(@date(0)).seconds() / 60
}

pub fn Raise.wage(self, calendar: Calendar) -> Wage {
  hourly = Hourly.of(Amount.units(@cents)) else panic("it's out of range")
  Wage { name: @name, from: calendar.date(@day), hourly }
}

pub fn Shop.opened(self) -> App {
  var neighbors = Neighbors {}
  for work in @elsewhere {
    weeks_later = @calendar.day(work.whole.from).floor_div(7)
    neighbors.add([work.typed(@calendar)], @calendar.week(weeks_later))
  }

  entries = @rows.map(work => work.typed(@calendar))
  listed = Wages.of(@raises.map(raise => raise.wage(@calendar))) catch _ { panic("two are alike") }
  App.new(@calendar.week(), @settings.rules(@calendar), entries, neighbors, Frozen.of(listed))
}
