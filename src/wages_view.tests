import /test/keyboard { alt, back_tab, backspace, ctrl, down, escape, page_down, pasted, up }
import ./desk { Desk }
import ./samples { wage }

// Opens the dialog on wages such as "Ann|2027-01-01|20".
fn open_wages(lines: [Text] = []) -> Desk {
  var desk = Desk.new()
  desk.state.add_wages(lines.map(cells => wage(cells)))
  _ = desk.press(ctrl('p'))
  desk
}

fn listed(desk: Desk) -> List<Text> {
  desk.state.wages.list.map(own => "{own.name}|{own.from}|{own.hourly}")
}

test "wages are typed one after another, and adding one doesn't ask" {
  var desk = open_wages()
  screen = desk.press(" Bob \r2027-01-01\r18\rAnn\t2027-01-04\t20.5\r")
  expect screen.contains("│ Ann 2027-01-04 20.50 │\n│ Bob 2027-01-01 18.00 │")
  expect screen.contains("Added Ann's wage of 20.50 from 2027-01-04.")
  expect desk.press(escape).contains("ctrl+p wages") and desk.state.dialog is none
  expect listed(desk) == ["Ann|2027-01-04|20.50", "Bob|2027-01-01|18.00"]
}

const wage_advice = "Hourly wage: write 0.01 to 9999.99, with at most two decimals and no sign."

fn bad_lines() -> List<(List<Text>, Text, Field)> {
  var found: List<(List<Text>, Text, Field)> = [
    (["", "2027-01-01", "12"], "Name: it has to be filled in.", :person),
    (["\u{200d}", "2027-01-01", "12"], "Name: it has to be filled in.", :person),
    (["Bob", "2027-02-29", "12"], "First date: write a date such as 2027-01-01.", :from),
    (["Bob", "12", "2027-01-01"], "First date: write a date such as 2027-01-01.", :from),
    (["ann", "2027-01-01", "12"], "Ann already has a wage from 2027-01-01.", :from),
  ]
  for hourly in ["0", "12.345", "10000", "$12", ""] {
    found.push((["Bob", "2027-01-01", hourly], wage_advice, :hourly))
  }

  found
}

test "a bad line or a second wage for one date is refused with the reason, and can be mended" {
  (cells, reason, field) = each(bad_lines())
  var desk = open_wages(["Ann|2027-01-01|20"])
  expect desk.press("{cells.join("\r")}\r").contains(reason)
  expect listed(desk) == ["Ann|2027-01-01|20.00"] and desk.session.focused_name() == field.name
  expect not desk.press("x").contains(reason)
  expect desk.press(escape).contains("escape close")
  expect desk.press("Bob\r2027-01-01\r12\r").contains("Added Bob's wage")
}

test "a spreadsheet's lines are pasted, whatever ends them" {
  ending = each("\n", "\r\n", "\r", "\t\t\n\t\t\n")
  var desk = open_wages(["Bob|2027-01-01|18"])
  screen = desk.press(pasted(["Cy|2027-01-01|15{ending}Ann | 2026-06-01|20.00 {ending}"]))
  expect screen.contains("Added 2 wages.")
  expect listed(desk) == ["Ann|2026-06-01|20.00", "Bob|2027-01-01|18.00", "Cy|2027-01-01|15.00"]
}

test "one bad line holds back the whole paste, and is named" {
  (cells, reason) = each(
    bad_lines().map(bad => (copy bad.0, copy bad.1)) + [
      (["CY", "2027-01-01", "16"], "Cy already has a wage from 2027-01-01."),
      (["Bob", "2027-01-01", "12", "50"], "It has more than a name, a date and a wage."),
      (["Bob"], "First date: write a date such as 2027-01-01."),
    ]
  )
  var desk = open_wages(["Ann|2027-01-01|20"])
  screen = desk.press(pasted(["Cy|2027-01-01|15\r\n\r\n{cells.join("|")}\r\nDi|2027-01-01|9"]))
  expect screen.contains("Nothing was added, because of line 3.") and screen.contains(reason)
  expect listed(desk) == ["Ann|2027-01-01|20.00"]
}

test "one pasted cell goes into its field" {
  var desk = open_wages()
  _ = desk.press("{pasted(["Ann\r\n"])}\r{pasted(["2027-01-01"])}\r20\r")
  expect listed(desk) == ["Ann|2027-01-01|20.00"]
}

test "any of 200 people can be reached by the arrows, a page at a time, or by typing the name" {
  clerks = List.filled_by(200, clerk => "Clerk {clerk.zero_pad(3)}|2027-01-01|{10 + clerk}")
  var desk = open_wages(clerks)
  _ = desk.press(down)
  expect desk.selection() == "Clerk 001 2027-01-01 11.00"
  _ = desk.press(page_down.repeat(16))
  expect desk.selection() == "Clerk 199 2027-01-01 209.00"
  _ = desk.press("clerk 12")
  expect desk.selection() == "Clerk 120 2027-01-01 130.00"
  _ = desk.press("3\r2027-02-01\r140\r")
  expect desk.selection() == "clerk 123 2027-02-01 140.00"
}

const ann_and_bob: List<Text> = ["Ann|2027-01-01|20.00", "Bob|2027-01-01|18.00"]

test "changing any part of a wage asks first, and Y goes ahead" {
  (keys, changed) = each(
    ("{ctrl('u')}21\r", "Bob|2027-01-01|21.00"),
    ("{back_tab}{backspace}9\r\r", "Bob|2027-01-09|18.00"),
    ("{back_tab}{back_tab}by\r\r\r", "Bobby|2027-01-01|18.00"),
  )
  var desk = open_wages(ann_and_bob)
  expect desk.press(down + ctrl('r')).contains("Changing Bob's wage of 18.00 from 2027-01-01.")
  screen = desk.press(keys)
  expect screen.contains("Change Bob's wage of 18.00 from 2027-01-01")
  expect screen.contains("to {wage(changed).description()}?") and listed(desk) == ann_and_bob
  expect desk.press(each("y", "Y")).contains("Changed it to")
  expect listed(desk) == [ann_and_bob[0], changed]
  expect desk.press("Cy\r2027-01-01\r15\r").contains("Added Cy's wage")
}

test "a wage that was found by its name is removed after a Y, and so is the last one" {
  var desk = open_wages(ann_and_bob)
  expect desk.press("b{ctrl('d')}").contains("Remove Bob's wage of 18.00 from 2027-01-01?")
  expect desk.press("y").contains("Removed Bob's wage") and listed(desk) == [ann_and_bob[0]]
  _ = desk.press("{ctrl('d')}y")
  expect listed(desk) == [] and desk.press(ctrl('d') + ctrl('r')).contains("escape close")
}

test "other keys leave the question alone, and N or Escape returns to the list as it was" {
  (before, asking) = each(("{ctrl('r')}{ctrl('u')}21", "\r"), (down, ctrl('d')))
  var desk = open_wages(ann_and_bob)
  typed = desk.press(before)
  asked = desk.press(asking)
  for keys in [
    "\r",
    "x",
    " ",
    "\t",
    down,
    ctrl('d'),
    ctrl('r'),
    pasted(["y"]),
    pasted(["Cy|2027-01-01|9"]),
  ] {
    expect desk.press(keys) == asked
  }

  expect desk.press(each("n", "N", escape)) == typed and listed(desk) == ann_and_bob
}

test "a change that gives someone a second wage from one date is refused, and doesn't ask" {
  var desk = open_wages(ann_and_bob)
  screen = desk.press("{down}{ctrl('r')}{back_tab}{back_tab}{ctrl('u')}ANN\r\r\r")
  expect screen.contains("Ann already has a wage from 2027-01-01.")
  expect desk.state.dialog == :wages and listed(desk) == ann_and_bob
}

test "a wage that's left as it was, or whose change is canceled, doesn't ask" {
  var desk = open_wages(ann_and_bob)
  expect desk.press(ctrl('r') + each("\r", "{ctrl('u')}21{escape}")).contains("escape close")
  expect listed(desk) == ann_and_bob
}

// Whole edits are among the keys, so that a random run often gets as far as a question.
const some_keys: List<Text> = [
  "{ctrl('r')}{ctrl('u')}21\r",
  "{ctrl('r')}{back_tab}{backspace}2\r\r",
  "Ed\r2027-01-01\r15\r",
  "BOB\r2027-01-02\r15\r",
  pasted(["Bob|2027-01-01|9"]),
  pasted(["Di|2027-01-01|9"]),
  pasted(["y"]),
  up,
  ctrl('y'),
  ctrl('z'),
  alt('y'),
  "\r",
  "\t",
  "y",
  "Y",
  "n",
  ctrl('d'),
  ctrl('r'),
  ctrl('u'),
  down,
  escape,
  ctrl('p'),
]

test "whatever is pressed, a wage only changes or goes by a Y to a question that named it" (
  choices: List<u8>,
) {
  var desk = open_wages(ann_and_bob), screen = ""
  for choice in choices.first_items(30) {
    keys = some_keys[choice % some_keys.size]
    before = copy desk.state.wages.list
    asked = replace(edit screen, desk.press(keys))
    for gone in before.filter(own => not desk.state.wages.list.has(own)) {
      expect ["Change", "Remove"].any(verb => asked.contains("{verb} {gone.description()}"))
      expect keys is "y" | "Y"
    }
  }
}
