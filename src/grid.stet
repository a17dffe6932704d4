// The rows as they're being edited: the cursor, typing into a cell, and undo.
import unicode
import ./entry { Column, Entry }
import ./week { Week }

pub data Cursor { row: Size = 0, column: Column = :person }

// An edit is undone by putting `removed` back in place of the `added` rows at `cursor`.
data Edit { cursor: Cursor, removed: List<Entry>, added: Size }

// There's always an empty row below `entries`, which joins them once it's typed in.
pub type Grid {
  pub readonly entries: List<Entry>,
  pub readonly cursor: Cursor = Cursor {},
  // Whether the next character adds to the cell. Otherwise it replaces it.
  pub readonly is_typing: Bool = false,
  history: List<Edit> = [],
}

pub fn Grid.new(take entries: List<Entry>) -> Grid { Grid { entries } }

pub fn Grid.entry_at(self, row: Size) -> Entry {
  if row == @entries.size { Entry {} } else { @entries[row] }
}

fn Grid.cell(self) -> Text { @entry_at(@cursor.row).cell(@cursor.column) }

// Returns 0 on the empty row at the bottom, and otherwise 1.
fn Grid.rows_at_cursor(self) -> Size {
  if @cursor.row < @entries.size { 1 } else { 0 }
}

// Replaces `count` rows at the cursor, as one step of the history.
fn Grid.splice(edit self, count: Size, added: [Entry]) {
  at = @cursor.row
  @history.push(Edit { cursor: @cursor, removed: @entries[at..at + count], added: added.size })
  @entries = @entries[..at] + added + @entries[at + count..]
}

pub fn Grid.undo(edit self) {
  last = @history.pop() else return
  at = last.cursor.row
  @entries = @entries[..at] + last.removed + @entries[at + last.added..]
  (@cursor, @is_typing) = (last.cursor, false)
}

// All that's typed during one visit to a cell is undone together.
fn Grid.set_cell(edit self, take text: Text) {
  if not @is_typing { @splice(@rows_at_cursor(), [@entry_at(@cursor.row)]) }
  @is_typing = true
  @entries[@cursor.row].cell(@cursor.column) = text
}

pub fn Grid.type_text(edit self, text: Str) {
  @set_cell(if @is_typing { @cell() + text } else { copy text })
}

pub fn Grid.backspace(edit self) {
  text = @cell()
  if not text.is_empty() {
    @set_cell(text[..unicode.grapheme_start(text, text.size - 1)])
  }
}

pub fn Grid.clear_cell(edit self) {
  if not @cell().is_empty() { @set_cell("") }
}

pub fn Grid.cancel_typing(edit self) {
  if @is_typing { @undo() }
}

// Ends the typing, and rewrites the cell in the usual way, so that she sees how it was understood.
pub fn Grid.finish_typing(edit self, days: Week) {
  if @is_typing { @entries[@cursor.row].tidy(@cursor.column, days) }
  @is_typing = false
}

// Goes to this cell, or as near to it as there's a row.
pub fn Grid.move_to(edit self, row: Int, column: Column, days: Week) {
  @finish_typing(days)
  @cursor = Cursor { row: row.clamp(0, @entries.size), column }
}

// Goes so many cells on in the order of reading, if there's a cell there.
pub fn Grid.step(edit self, cells: Int, days: Week) {
  width = Column.all.size
  target =
    (@cursor.row * width + Int(@cursor.column) + cells).clamp(0, (@entries.size + 1) * width - 1)
  @move_to(target / width, Column.all[target % width], days)
}

// Returns what Enter would put in the cursor's cell: the name above, or that person's next day.
pub fn Grid.suggestion(self, days: Week) -> Text? {
  if @cursor.row == 0 or not @cell().is_empty() { return none }
  above = @entries[@cursor.row - 1]
  if above.person_key().is_empty() { return none }
  match @cursor.column {
    :person => above.name
    :day if above.person_key() == @entry_at(@cursor.row).person_key() => {
      next = try week.Workday.of((try days.parse_day(above.day)) + 1)
      copy week.short_day_name(days.date(next))
    }
    else => none
  }
}

pub fn Grid.enter(edit self, days: Week) {
  if @suggestion(days) is some(text) { @set_cell(text) }
  @step(1, days)
}

pub fn Grid.insert_row(edit self, days: Week) {
  @move_to(@cursor.row, :person, days)
  if @rows_at_cursor() == 1 { @splice(0, [Entry {}]) }
}

pub fn Grid.delete_row(edit self, days: Week) {
  @finish_typing(days)
  if @rows_at_cursor() == 1 { @splice(1, []) }
}

// Plain text is typed into the cell. Rows from a spreadsheet are inserted above the cursor, so that
// they overwrite nothing.
pub fn Grid.paste(edit self, text: Str, days: Week) {
  lines =
    text.replace("\r", "\n").split('\n').map(line => copy line).filter(line => not line.is_blank())
  if lines.is_empty() { return }
  if lines is [only] and not only.contains("\t") { return @type_text(only) }

  @finish_typing(days)
  @splice(0, lines.map(line => pasted_entry(line, days)))
  @move_to(@cursor.row + lines.size, :person, days)
}

// Each cell after the finish is a break.
fn pasted_entry(line: Str, days: Week) -> Entry {
  var pasted = Entry {}
  for index, text in line.split('\t').list() {
    match Column.all.get(index) {
      some(column) => pasted.cell(column) = text
      none => pasted.breaks += ", {text}"
    }
  }

  for column in Column.all { pasted.tidy(column, days) }
  pasted
}
