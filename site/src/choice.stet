// The row or heading that she chose. The cursor stays with it, and never passes to another child by
// itself.
import extra/data_table/cells { Cell }
import ./sheet

live key_at_cursor: Text? =
  sheet.cursor.cell.map(cell => sheet.cursor.key_of(sheet.cursor.lines[cell.line]))

fn line_with(key: Text?) -> Size? {
  sheet.cursor.lines.find_where(line => sheet.cursor.key_of(line) == key)
}

// The keys of the row or heading that she chose, and of the one that the cursor was last on.
var chosen_key: Text? = none
var last_key: Text? = none
live chosen_line = line_with(@chosen_key)

// The cursor goes to the row or heading with this key, or waits for it if it's hidden.
pub fn choose(key: Text?) { (@chosen_key, @last_key) = (key, @key_at_cursor) }

pub fn choose_line_at_cursor() { choose(@key_at_cursor) }

pub fn move_cursor(cell: Cell) {
  sheet.cursor.go_to(cell)
  choose_line_at_cursor()
}

// If the cursor's line is hidden, the grid puts it on whichever child takes that place, who would
// get the next change. So it waits on a heading instead, until her line is back or she moves it.
task stay_with_her_choice {
  restart on @key_at_cursor, @chosen_line

  cell = sheet.cursor.cell else return
  has_moved =
    @key_at_cursor != @last_key and (@last_key is none or line_with(@last_key) is not none)
  if has_moved { return choose_line_at_cursor() }
  line = @chosen_line
    else sheet.cursor.lines[..cell.line + 1].find_last_where(it => it is :heading(_))
    else panic("every row is under a heading")
  if @chosen_line != cell.line { sheet.cursor.go_to(Cell { ..cell, line }) }
  @last_key = @key_at_cursor
}
