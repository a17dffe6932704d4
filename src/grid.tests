import ./samples { january, row, rows }

// Types each text and then Enter.
fn Grid.fill(edit self, cells: [Str]) {
  for text in cells {
    if not text.is_empty() { @type_text(text) }
    @enter(january())
  }
}

test "Enter tidies a cell and goes on, and repeats the name above with the next day" {
  var grid = Grid.new([])
  grid.fill(["Ann", "mo", "9", "5pm", "12-1230", "", "", "8"])
  expect grid.entries == rows(["Ann|Mon|09:00|17:00|12:00-12:30", "Ann|Tue|08:00"])
  expect grid.cursor == Cursor { row: 1, column: :finish }
}

test "no day is suggested for another person, or after the week's last" {
  var grid = Grid.new(rows(each(["Ann|Mon", "Bob"], ["Ann|Sun", "Ann"])))
  grid.move_to(1, :day, january())
  expect grid.suggestion(january()) is none
}

test "typing replaces a cell, Backspace edits it, and canceling restores it" {
  var grid = Grid.new([row("Zoe\u{308}")])
  grid.backspace()
  grid.type_text("e")
  expect grid.entries[0].name == "Zoe"
  grid.cancel_typing()
  expect grid.entries[0].name == "Zoe\u{308}"
  grid.type_text("B")
  grid.type_text("o")
  expect grid.entries[0].name == "Bo"
}

test "rows are inserted and deleted at the cursor" {
  var grid = Grid.new(rows(["Ann", "Bob"]))
  grid.move_to(1, :day, january())
  grid.insert_row(january())
  expect grid.entries == rows(["Ann", "", "Bob"]) and grid.cursor == Cursor { row: 1 }
  grid.move_to(0, :person, january())
  grid.delete_row(january())
  expect grid.entries == rows(["", "Bob"])
}

test "rows from a spreadsheet are inserted, and undone together" {
  var grid = Grid.new([row("Cy")])
  grid.paste("Ann\t2027-01-05\t9:00 AM\t5:00 PM\t12-13\t\t15-1510\r\n\t\t\r\nBob\tWed\r", january())
  expect grid.entries == rows(["Ann|Tue|09:00|17:00|12:00-13:00, 15:00-15:10", "Bob|Wed", "Cy"])
  expect grid.cursor == Cursor { row: 2 }
  grid.undo()
  expect grid.entries == [row("Cy")]
}

test "one cell from a spreadsheet is typed" {
  var grid = Grid.new([row("Cy|Mon")])
  grid.paste("Ann\r\n", january())
  expect grid.entries == [row("Ann|Mon")]
}

type Action =
  | type_text(Text)
  | paste(Text)
  | backspace
  | clear_cell
  | cancel_typing
  | enter
  | step(i8)
  | insert_row
  | delete_row
  | undo

test "whatever is done, the cursor stays on the sheet and it can all be undone" (
  actions: List<Action>,
) {
  original = rows(["Ann|Mon|9|17", "Bob|Tue"])
  days = january()
  var grid = Grid.new(original)
  for action in actions {
    match action {
      :type_text(text) => grid.type_text(text)
      :paste(text) => grid.paste(text, days)
      :backspace => grid.backspace()
      :clear_cell => grid.clear_cell()
      :cancel_typing => grid.cancel_typing()
      :enter => grid.enter(days)
      :step(cells) => grid.step(cells, days)
      :insert_row => grid.insert_row(days)
      :delete_row => grid.delete_row(days)
      :undo => grid.undo()
    }

    expect grid.cursor.row <= grid.entries.size
  }

  for _ in actions { grid.undo() }
  expect grid.entries == original
}
