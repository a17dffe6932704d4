import /test/keyboard { ctrl, down, escape }
import ./desk { Desk }

test "the totals add up the amounts that are paid, each of which was rounded once" {
  var lines = List<Text>()
  for name in ["Di", "Ed"] {
    for day in ["Mon", "Tue", "Wed", "Thu", "Fri"] { lines.push("{name}|{day}|9|9:30") }
  }

  listed = ["Di|2027-01-01|10.01", "Ed|2027-01-01|10.01"]
  var desk = Desk.with_wages(listed, lines.map(line => line[..]))
  screen = desk.press(ctrl('e'))
  expect screen.contains("Di 150 0 0 150 25.03") and screen.contains("Ed 150 0 0 150 25.03")
  expect screen.contains("Sum of gross pay: 50.06 │")
}

test "someone who lacks a wage for some minutes has no gross pay, and is left out of the sum" {
  var desk = Desk.with_wages(
    ["Ann|2027-01-01|20", "Gus|2027-01-06|20"],
    ["Gus|Tue|22|6", "Ann|Mon|9|17", "Ann|Tue|9"],
  )
  expect desk.pay_lines() == ["There's no gross pay until every worked minute has a wage."]
  _ = desk.press(escape)
  screen = desk.press(ctrl('e'))
  expect screen.contains("Ann 480 0 0 480 160.00 ! 1 to fix")
  expect screen.contains("Gus 0 0 480 480 no wage ! 1 to fix")
  expect screen.contains("Sum of gross pay: 160.00, leaving out 1 person with no wage")
}

test "a row that lacks a wage is among the rows to fix, but not among those that are left out" {
  var desk = Desk.with_wages(["Ann|2027-01-05|20"], ["Ann|Mon|9|17", "Ann|Tue|9|17", "Ann|Wed|9"])
  screen = desk.press(down)
  expect screen.lines()[0].ends_with("2 rows to fix") and screen.contains("leaves out 1 row to fix")
  expect desk.press(ctrl('e')).contains("Ann 960 0 0 960 no wage ! 2 to fix")
}
