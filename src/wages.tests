import ./samples { date, january, wage }

test "a wage holds from the midnight that begins its date until the next, in whatever order" {
  own = [wage("Cy|2027-01-07|16"), wage("Cy|9999-12-31|99"), wage("Cy|2027-01-05|15")]
  (tuesday, thursday) = (january().midnight(1), january().midnight(3))
  expect [tuesday - 1, tuesday, thursday - 1, thursday].map(reading => in_force(own, reading))
    == [none, 15, 15, 16]
  expect in_force([], tuesday) is none
}

test "the list goes by name, and then by date" {
  listed = ["Zoe|2027-01-01|1", "élan|2027-02-01|2", "Élan|2026-01-01|3", "ann|2027-01-01|4"]
  expect Wages.of(listed.map(cells => wage(cells))).list.map(own => own.hourly) == [4, 3, 2, 1]
}

test "a second wage for one person and date is refused, even for the same amount" {
  first = wage("Ann|2027-01-01|20")
  second = wage(each("ann|2027-01-01|21", "Ann|2027-01-01|20"))
  expect Wages.of([first, wage("Bob|2027-01-01|20"), second]) fails Duplicate { index: 2, first }
  expect Wages.of([first, Wage { ..second, from: date("2027-01-02") }]).list.size == 2
}
