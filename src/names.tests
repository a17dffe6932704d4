import /test/keyboard { pasted }
import ./desk { Desk }
import ./entry { Entry }
import ./payroll { exported }
import ./review { Neighbors, Review }
import ./rules { Rules }
import ./samples { date, january, new_york, row, rows, wage }
import ./wages { Wages }
import ./week { Week }

test "a name's case and spacing don't make another person" {
  expect row(" ann  LEE ").person_key() == row("Ann Lee").person_key()
  expect row("Anne Lee").person_key() != row("Ann Lee").person_key()
}

test "a name keeps the invisible marks that it's spelled with, and loses the others" {
  name = each("علی\u{200c}رضا", "葛\u{e0100}城", "O’Brien")
  expect row("\u{61c}{name}\u{200b}").tidy_name() == name
}

// Whether two rows for the same hours are taken for one person's, who'd otherwise be paid twice.
fn are_one_person(name: Str, other: Str, days: Week) -> Bool {
  entries = [name, other].map(own => Entry { name: own, day: "Mon", start: "9", finish: "901" })
  Review.of(entries, days, Rules.usual()).rows_to_fix() == 2
}

fn characters_where(is_wanted: fn(Char) -> Bool) -> List<Char> {
  var found = List<Char>()
  for code in 0..=0x10ffff {
    if Char.of(u32(code)) is some(character) and is_wanted(character) { found.push(character) }
  }

  found
}

test "no character that Unicode calls invisible makes another person" {
  days = january()
  for mark in characters_where(character => unicode.is_default_ignorable(character)) {
    expect are_one_person("Zoé Lee", "{mark}Zoe{mark}\u{301} {mark} Lee{mark}", days)
  }
}

test "no letter makes another person in capitals or in small letters" {
  days = january()
  for letter in characters_where(found => unicode.is_lower(found) or unicode.is_upper(found)) {
    name = "A{letter}a"
    expect are_one_person(name, unicode.upper(name), days)
    expect are_one_person(name, unicode.lower(name), days)
  }
}

const single_quotes = "'‘’‚‛‹›「」﹁﹂｢｣＇"
const double_quotes = "\"“”„\u{201f}⹂«»『』﹃﹄\u{301d}\u{301e}\u{301f}\u{ff02}"

test "each of Unicode's quotation marks is single or double" {
  ranges = unicode.property_ranges("Quotation_Mark") else panic("that's a property")
  marks =
    characters_where(found => ranges.chunks(2).any(range => range[0] <= Int(found) <= range[1]))
  expect marks == "{single_quotes}{double_quotes}".char_list().sorted()
}

test "just the quotes, the dashes and the named look-alikes count as the keyboard's" {
  keys = ["'", "\"", "-"].map(plain => key("A{plain}a"))
  for character in characters_where(
    found => unicode.category(found) is not :unassigned | :private_use
  ) {
    // Unicode defines two Greek accents to be ´ and `.
    mark = unicode.nfc("{character}")
    expected: Int? = if "{single_quotes}ʼ´`′ʻ".contains(mark) {
      0
    } else if "{double_quotes}\u{2033}".contains(mark) {
      1
    } else if mark == "−" or unicode.category(character) is :dash_punctuation {
      2
    } else {
      none
    }

    expect (mark, keys.find(key("A{character}a"))) == (mark, expected)
  }
}

test "no shape of a quote or a dash splits a person's rows, wages or shifts in other weeks" {
  dashes = characters_where(found => unicode.category(found) is :dash_punctuation)
  shapes = each(
    "{single_quotes}ʼ´`′ʻ",
    "{double_quotes}\u{2033}",
    dashes.map(dash => "{dash}").join("") + "−",
  )
  rules = samples.rules_with_rates()
  (days, last_week) = (january(), Week.new(date("2026-12-28"), new_york()))
  for one in shapes.chars {
    for other in shapes.chars {
      (name, twin) = ("O{one}Brien", "O{other}Brien")
      var neighbors = Neighbors {}
      neighbors.add(rows(["{twin}|Sun|22|6"]), last_week)
      entries = rows(["{name}|Tue|7|15", "{twin}|Tue|16|18", "{name}|Mon|5|9"])
      sheet = Review.of(entries, days, rules, neighbors, Wages.of([wage("{twin}|2027-01-01|20")]))
      expect sheet.people.values().map(person => person.shares.gross?.pay) == [220]
      expect sheet.outcomes[2] is :overlaps(:other_week(_)) and are_one_person(name, twin, days)
    }
  }
}

test "a name may have several quotes" {
  expect are_one_person(`Jo "JJ" Lee`, "Jo “JJ” Lee", january())
}

test "names that look different are different people's" {
  staff = ["Ann", "Anne", "Änn", "An n", "An-n", "An'n", "Ann 2", "Анна", "安", "晏"]
  for name in staff {
    for other in staff {
      expect are_one_person(name, other, january()) == (name == other)
    }
  }
}

test "a wage's name matches as a row's does" {
  (listed, typed) = each(("Ann", " ANN"), ("O'Brien", "O’Brien"), ("Mary  Jo", "Mary Jo\u{200b}"))
  all = Wages.of([wage("{listed}|2027-01-01|20"), wage("Anne|2027-01-01|30")])
  expect all.of_person(row(typed).person_key()).map(own => own.hourly) == [20]
}

test "an invisible mark in a pasted name doesn't make a second person, who'd miss their overtime" {
  mark = each("\u{200b}", "\u{feff}", "\u{2060}", "\u{ad}", "\u{200e}", "\u{202c}")
  var desk = Desk.new(["Ann|Mon|7|15"])
  expect desk.press(pasted(["{mark}Ann {mark}|Mon|16|18"])).contains("18:00 0 120 0")
  expect desk.state.review.people.size == 1
}

test "a name that's typed on one row and pasted on another gets one line, with its overtime" {
  (typed, other) = each(
    ("O'Brien", "O’Brien"),
    ("Mary-Jo", "Mary\u{2011}Jo"),
    ("Ann", "Ann\u{61c}"),
    ("Ann", "Ann\u{200d}"),
    ("Ann", "Ann\u{fe0f}"),
    ("Işık", "IŞIK"),
    ("Ali", "ALİ"),
  )
  text = exported(["{typed}|Mon|7|15", "{other}|Mon|16|18"]) else panic("both rows are complete")
  expect text.lines()[1..] == ["2027-01-04,{typed},480,120,0,600"]
}

// Otherwise a week that was exported before these counted as quotes and dashes would have changed.
test "a name with a rarer quote or dash keeps its place among the lines" {
  staff = ["O’Neil", "O-Dea", "O`Day", "Oakes", "Olsen", "O«Ba»", "O´Brien", "O„Bo“", "O−Hara"]
  lines = staff.reversed().map(name => "{name}|Mon|9|10")
  text = exported(lines.map(line => line[..])) else panic("the rows are complete")
  expect text.lines()[1..].map(line => copy line)
    == staff.map(name => "2027-01-04,{name},60,0,0,60")
}
