import /test/keyboard {
  alt, back_tab, backspace, ctrl, delete, down, end, escape, home, left, pasted, right,
}
import ./desk { Desk }
import ./model
import ./rules { Night, Rates }
import ./samples { rows }

test "new settings divide the rows again" {
  var desk = Desk.new(["Ann|Mon|20|4"])
  expect desk.press(ctrl('o')).contains("Night hours 22:00-06:00")
  screen = desk.press("{ctrl('u')}3h\t\t{ctrl('u')}\t2027-01-05\r")
  expect screen.contains("1 Ann Mon 20 4+1 180 60 240")
}

test "what's typed on arriving at a threshold replaces it, unless she moves into its text first" {
  var desk = Desk.new(["Ann|Mon|8|19"])
  expect desk.press("{ctrl('o')}10\t38\r").contains("1 Ann Mon 8 19 600 60 0")
  expect desk.state.rules == Rules { ..Rules.usual(), daily_threshold: 600, weekly_threshold: 2280 }
  _ = desk.press("{ctrl('o')}{end}30\r")
  expect desk.state.rules.daily_threshold == 630
}

test "typing replaces a rate, but adds to the holidays" {
  var desk = Desk.with_wages([], [])
  _ = desk.press("{ctrl('o')}\t\t\t2027-01-01\t175\r")
  expect desk.state.rules.rates == Rates { ..samples.rates, overtime: 175 }
  _ = desk.press("{ctrl('o')}\t\t\t, 2027-01-06\r")
  expect desk.state.dialog is none
  expect desk.state.rules.holidays == [samples.date("2027-01-01"), samples.date("2027-01-06")]
}

type FormKey =
  | digit
  | letter
  | paste
  | backspace
  | delete
  | left
  | right
  | home
  | end
  | clear
  | next(by_arrow: Bool)
  | previous
  | enter
  | reopen
  | idle

type FormKeys = List<FormKey> where it.size <= 30

// A model of the settings as they're typed. `cursors` has a position in each field's text.
data ModelForm { form: Form, cursors: List<Int>, field: Field = :daily, has_arrived: Bool = true }

fn ModelForm.of(rules: Rules) -> ModelForm {
  form = Form.of(rules)
  ModelForm { cursors: Field.all.map(field => Int(form.text(field).size)), form }
}

// Follows a key that types or edits, and returns it as the terminal sends it.
fn ModelForm.edit_text(edit self, key: FormKey) -> Text {
  edit text = @form.text(@field)
  edit cursor = @cursors[Int(@field)]
  if replace(edit @has_arrived, false)
      and @field != :holidays
      and key is :digit | :letter | :paste {
    (text, cursor) = ("", 0)
  }

  (from, to, added, sent) = match key {
    :digit => (cursor, cursor, "1", "1")
    :letter => (cursor, cursor, "H", "H")
    :paste => (cursor, cursor, "20", pasted(["20"]))
    :backspace => (max(cursor - 1, 0), cursor, "", backspace)
    :delete => (cursor, min(cursor + 1, text.size), "", delete)
    :clear => (0, cursor, "", ctrl('u'))
    :left => (max(cursor - 1, 0), max(cursor - 1, 0), "", left)
    :right => (min(cursor + 1, text.size), min(cursor + 1, text.size), "", right)
    :home => (0, 0, "", home)
    :end => (text.size, text.size, "", end)
    else => panic("that key doesn't edit")
  }

  (text, cursor) = (text[..from] + added + text[to..], from + added.size)
  sent
}

fn ModelForm.follow(edit self, edit desk: Desk, key: FormKey) {
  match key {
    :next(by_arrow) => {
      if @field is :holiday_rate { return }
      _ = desk.press(if by_arrow and @field != :holidays { down } else { "\t" })
      (@field, @has_arrived) = (Field.all[Int(@field) + 1], true)
    }
    :previous => {
      if @field is :daily { return }
      _ = desk.press(back_tab)
      (@field, @has_arrived) = (Field.all[Int(@field) - 1], true)
    }
    :enter => {
      _ = desk.press("\r")
      _ = @form.rules(desk.state.rules) catch invalid {
        (@field, @has_arrived) = (invalid.field, false)
        return
      }

      // She declines to remove a holiday, and is back where she was.
      if desk.state.dialog is some(:removal(_)) {
        _ = desk.press("1{backspace}n")
      } else {
        _ = desk.press(ctrl('o'))
        self = ModelForm.of(desk.state.rules)
      }
    }
    :reopen => {
      _ = desk.press(escape)
      _ = desk.press(ctrl('o'))
      self = ModelForm.of(desk.state.rules)
    }
    :idle => _ = desk.press("{ctrl('o')}{ctrl('z')}{pasted([])}")
    else => _ = desk.press(@edit_text(key))
  }
}

test "whatever is pressed, just the first typing on arriving at a setting replaces its text" (
  first: Field,
  keys: FormKeys,
) {
  var desk = Desk.with_wages([], [])
  desk.state.set_rules(Rules { ..desk.state.rules, holidays: [samples.date("2027-01-01")] })
  var expected = ModelForm.of(desk.state.rules)
  _ = desk.press(ctrl('o'))
  for key in List.filled(Int(first), FormKey.next(false)) + keys {
    expected.follow(edit desk, key)
    expect desk.state.rules_editor.form == expected.form
  }
}

test "night hours that include noon are refused, with advice" {
  night = each("10-6", "10-6am", "12-6")
  var desk = Desk.new(["Ann|Mon|9|17"])
  screen = desk.press("{ctrl('o')}\t\t{ctrl('u')}{night}\t\r")
  expect desk.state.rules == Rules.usual() and desk.session.focused_name() == "night"
  expect screen.contains("Settings") and screen.contains("22-6 or 10pm-6am")
}

test "night hours may reach into the day, as far as noon" {
  (night, minutes) = each(("10pm-6", "480 300 0"), ("0-12", "120 300 360"), ("18-7", "420 240 120"))
  var desk = Desk.new(["Ann|Mon|6|19"])
  screen = desk.press("{ctrl('o')}\t\t{ctrl('u')}{night}\r")
  expect not screen.contains("Settings") and screen.contains("1 Ann Mon 6 19 {minutes}")
}

test "whatever night is typed, noon only stays premium in a week that had just that night" {
  own = each(Night { from: 1320, to: 360 }, Night { from: 600, to: 360 })
  times = [0, 360, 600, 719, 720, 721, 1320, 1440]
  (from, to) = (each(times), each(times))
  if from % 1440 == to % 1440 { return }
  var has_noon = false, minute = from % 1440
  while minute != to % 1440 {
    if minute == 720 { has_noon = true }
    minute = (minute + 1) % 1440
  }

  var desk = Desk.new()
  before = Rules { ..Rules.usual(), night: own }
  desk.state.set_rules(before)
  night = Night { from, to }
  typed = "{model.hours_and_minutes(from)}-{model.hours_and_minutes(to)}"
  screen = desk.press("{ctrl('o')}{ctrl('u')}7\t\t{ctrl('u')}{typed}\r")
  is_refused = has_noon and night != own
  expect screen.contains("22-6 or 10pm-6am") == is_refused
  expect desk.state.rules
    == if is_refused { before } else { Rules { ..before, daily_threshold: 420, night } }
}

test "night hours take seconds of :00 at either end, and no others" {
  (night, seconds) = (each("9:00# PM-5", "21-5:00#"), each(0..60))
  var desk = Desk.new()
  screen = desk.press("{ctrl('o')}\t\t{ctrl('u')}{night.replace("#", ":{seconds.zero_pad(2)}")}\r")
  expect screen.contains("Night hours: times are in whole minutes") == (seconds != 0)
  expect desk.state.rules.night
    == if seconds == 0 { Night { from: 1260, to: 300 } } else { Rules.usual().night }
}

test "the night hours can be pasted with a no-break space before AM or PM" {
  var desk = Desk.new(["Ann|Mon|20|6"])
  screen = desk.press("{ctrl('o')}\t\t{pasted(["10\u{202f}PM-5\u{202f}AM"])}\r")
  expect screen.contains("1 Ann Mon 20 6+1 120 60 420")
  expect desk.press(ctrl('o')).contains("Night hours 22:00-05:00")
}

test "the rates come after the holidays, and aren't applied until all three are filled in" {
  var desk = Desk.new()
  screen = desk.press("{ctrl('o')}\t\t\t\t150\t125\r")
  expect screen.contains("Holiday rate: fill in all three rates, or leave them all blank.")
  expect desk.state.rules == Rules.usual() and desk.session.focused_name() == "holiday_rate"
  expect desk.press("2\r").contains("Holiday rate: write 100 to 1000, with at most two decimals.")
  expect not desk.press("00\r").contains("Settings")
  expect desk.state.rules.rates == samples.rates
}

test "the settings say which of them hold for every week" {
  var desk = Desk.new()
  screen = desk.press(ctrl('o'))
  expect screen.contains("They hold for every week. The other settings are this week's.")
}

test "settings that can't be read aren't applied, and Escape forgets them" {
  var desk = Desk.new()
  expect desk.press("{ctrl('o')}x\t\r").contains("Daily threshold: write up to 24 hours")
  expect desk.session.focused_name() == "daily"
  expect not desk.press(escape).contains("Settings") and desk.state.rules == Rules.usual()
  expect desk.press(ctrl('o')).contains("Daily threshold 8h ")
}

test "a long list of holidays wraps, and can be replaced as a whole" {
  dates = List.filled_by(each(5, 32), index => "{2027 + index}-12-25")
  var desk = Desk.new()
  screen = desk.press("{ctrl('o')}\t\t\t{dates.join(", ")}\r{ctrl('o')}")
  expect dates.all(date => screen.contains(date)) and screen.contains("enter apply")
  _ = desk.press("\t\t\t{ctrl('u')}\ry")
  expect desk.state.rules == Rules.usual()
}

test "changing a date asks about the old one, and adding or reordering dates doesn't ask" {
  (typed, is_asked) = each(
    ("2027-01-01, 2027-12-26", true),
    ("2027-01-01, 2027-01-01", true),
    ("2027-12-25, 2027-01-01", false),
    ("2027-01-01, 2027-05-01, 2027-12-25", false),
  )
  var desk = Desk.with_holidays(["2027-01-01", "2027-12-25"])
  screen = desk.press("{ctrl('o')}\t\t\t{ctrl('u')}{typed}\r")
  expect screen.contains("Remove 1 holiday?") == is_asked
  expect screen.contains("2027-12-25") == is_asked and not screen.contains("2027-01-01")
  expect (desk.state.dialog is none) == not is_asked
}

test "other keys leave the question alone, and N or Escape returns to the settings as they were" {
  answer = each("n", "N", escape)
  var desk = Desk.with_holidays(["2027-01-01", "2027-12-25"])
  before = copy desk.state.rules
  typed = desk.press("{ctrl('o')}{ctrl('u')}7\t\t\t{backspace}6")
  asked = desk.press("\r")
  for keys in ["\r", "x", " ", "\t", backspace, ctrl('u'), ctrl('z'), pasted(["y"])] {
    expect desk.press(keys) == asked
  }

  expect desk.press(answer) == typed and desk.state.rules == before
  expect desk.press("{backspace}7").contains("Holidays 2027-01-01, 2027-12-27")
}

test "the question names as many holidays as fit, earliest first, however they were listed" {
  (count, rows, named) = each((3, 24, 3), (108, 24, 108), (200, 24, 108), (200, 40, 200))
  dates = List.filled_by(count, index => "{2027 + index}-12-25")
  var desk = Desk.with_holidays(dates.reversed() + [dates[0]], (80, rows))
  screen = desk.press("{ctrl('o')}\t\t\t{ctrl('u')}\r")
  expect screen.contains("Remove {count} holidays? This changes every week.")
  expect screen.words().filter(word => word.contains("-12-25")).map(word => copy word[..10])
    == dates[..named]
  expect screen.contains("y remove n or esc go back")
}

// Whole edits are among the keys, so that a random run often gets as far as applying one.
const settings_keys: List<Text> = [
  "{ctrl('o')}\t\t\t{ctrl('u')}\r",
  "{ctrl('o')}\t\t\t{backspace}9\r",
  "{ctrl('o')}{ctrl('u')}7\t\t\t{ctrl('u')}2027-12-25, 2027-01-01\r",
  "{ctrl('o')}\t\t\t, 2027-05-01\r",
  ctrl('o'),
  "\t",
  ctrl('u'),
  "\r",
  " ",
  "y",
  "Y",
  "n",
  ctrl('y'),
  alt('y'),
  pasted(["y"]),
  ctrl('z'),
  escape,
]

test "whatever is pressed, a holiday only goes by a Y to a question that named it" (
  choices: List<u8>,
) {
  var desk = Desk.with_holidays(["2027-01-01", "2027-01-06", "2027-12-25"]), screen = ""
  for choice in choices.first_items(20) {
    keys = settings_keys[choice % settings_keys.size]
    before = copy desk.state.rules.holidays
    asked = replace(edit screen, desk.press(keys))
    gone = before.filter(date => not desk.state.rules.holidays.has(date))
    if gone.is_empty() { continue }
    expect keys is "y" | "Y"
    expect asked.contains("Remove {gone.size} holiday")
    expect gone.all(date => asked.contains("{date}"))
  }
}
