// Runs the views without a terminal or a folder, for the tests of what's drawn and what keys do.
import extra/term_ui as ui
import extra/tui
import /test/keyboard { ctrl }
import ./app { App }
import ./model { Shop }
import ./rules { Rules }
import ./samples { date, january, rows, wage }
import ./view

pub data Desk { state: App, session: ui.Session }

pub fn Desk.of(take state: App, size: (Int, Int) = (80, 24)) -> Desk {
  Desk { state, session: ui.Session.new(size, view.theme) }
}

// Shows rows such as "Ann|Mon|9|17" in a January week, with a new shop's settings.
pub fn Desk.new(lines: [Str] = [], size: (Int, Int) = (80, 24)) -> Desk {
  Desk.of(App.new(january(), Rules.usual(), rows(lines)), size)
}

pub fn Desk.with_holidays(dates: [Text], size: (Int, Int) = (80, 24)) -> Desk {
  rules = Rules { ..Rules.usual(), holidays: dates.map(text => date(text)) }
  Desk.of(App.new(january(), rules, []), size)
}

// The week has the sample rates, and the shop has wages such as "Ann|2027-01-01|20".
pub fn Desk.with_wages(listed: [Str], lines: [Str]) -> Desk {
  var desk = Desk.new(lines)
  desk.state.set_rules(samples.rules_with_rates())
  desk.state.add_wages(listed.map(cells => wage(cells)))
  desk
}

// The screen is tall enough for all of a drawn shop's explanations.
pub fn Desk.with_shop(shop: Shop) -> Desk { Desk.of(shop.opened(), (80, 150)) }

fn Desk.frame(edit self) -> tui.Frame {
  @session.render((edit provider) => with ui.View = edit provider { _ = view.show(edit @state) })
}

// Returns the screen after these keys.
pub fn Desk.press(edit self, keys: Str) -> Text {
  @session.send_keys(keys)
  squeezed(@frame().text())
}

// Returns the cell or the line that's in reverse video.
pub fn Desk.selection(edit self) -> Text { squeezed(ui.highlighted_text(@frame())) }

// Opens the whole week, and returns its lines down to the first blank one.
pub fn Desk.pay_lines(edit self) -> List<Text> {
  lines = @press(ctrl('w')).replace("│", "").lines()[1..].map(line => copy line.trim())
  copy lines[..lines.find("") else lines.size]
}

// Makes each run of spaces one, so that a test doesn't depend on the columns' widths.
pub fn squeezed(text: Str) -> Text {
  text.lines().map(line => line.words().list().join(" ")).join("\n")
}

// Expects just these sentences or lines to have the `mark`, in this order. A sentence may wrap.
pub fn expect_only(screen: Str, mark: Str, expected: [Text]) {
  unwrapped = screen.replace("│", "").words().list().join(" ")
  expect unwrapped.count(mark) == expected.size
  var rest = unwrapped[..]
  for text in expected {
    expect rest.contains("{text} ")
    rest = rest.cut_text(text).1 else ""
  }
}
