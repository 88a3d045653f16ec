// A press of the pointer on a row. It keeps an open edit, which can move the rows and bring another
// child's under the pointer, so this holds on to the row that she aimed at.
import extra/data_table { Line }
import ./choice
import ./sheet

var lines_before_press: List<Line> = []
var pressed_key = ""
var moved_from_under_pointer: Text? = none

pub fn begin(line: Size) {
  @lines_before_press = sheet.cursor.lines
  @pressed_key = sheet.cursor.key_of(sheet.cursor.lines[line])
}

// This runs once the grid has moved the cursor. If the rows have moved too, she isn't dragging over
// the other row, and the second half of a double click isn't meant for it.
pub fn finish(event: PointerEvent) {
  if event.click_count <= 1 {
    has_moved = sheet.cursor.lines != @lines_before_press
    @moved_from_under_pointer = if has_moved { @pressed_key } else { none }
  }

  meant = @moved_from_under_pointer else return
  sheet.cursor.end_drag()
  choice.choose(meant)
}
