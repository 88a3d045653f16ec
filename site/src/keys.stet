// The keys that the table has on top of the grid's. The whole page's shortcuts are in
// commands.stet.
import extra/data_table/cells { Cell }
import ./actions
import ./calendar { Weekday }
import ./choice
import ./columns
import ./folds
import ./outlook
import ./rows { Section }
import ./sheet

pub fn press(event: KeyEvent) {
  // Using the heading where the cursor waits makes that her choice.
  if event.key is " " | "Enter" { choice.choose_line_at_cursor() }

  // The grid would use up the first letter, and the list of rooms would search for just the rest.
  // So this opens the list as Enter does, and leaves the key for the browser to type there.
  if field_at_cursor() == "room" and is_typing(event) and sheet.cursor.begin() { return }

  is_ours = match event.key {
    " " | "Enter" => weekday_at_cursor() is some(weekday) and toggle(weekday)
    "ArrowLeft" => step_along_heading(-1)
    "ArrowRight" => step_along_heading(1)
    else => false
  }

  if is_ours { return event.prevent_default() }
  line = sheet.cursor.cell?.line else 0
  if event.key is " " | "Enter" and group_at_cursor() is some(at) {
    folds.toggle_by_key(sheet.cursor.groups[at], event)
  } else {
    _ = sheet.cursor.press(event)
  }

  has_gone_up = (sheet.cursor.cell?.line else line) < line
  if has_gone_up and heading_at_cursor() is some(section) { sheet.scroll_to(section) }
}

// AltGr, which types some letters, can come as Ctrl and Alt together.
fn is_typing(event: KeyEvent) -> Bool {
  event.key.char_count() == 1 and event.key != " " and event.ctrl == event.alt and not event.meta
}

// To the grid a heading is one cell, but a room's has its title and then a stop for each weekday.
fn step_along_heading(step: Int) -> Bool {
  cell = sheet.cursor.cell else return false
  if room_heading_at_cursor() is none { return false }
  title = columns.monday_column - 1
  next = (max(cell.column, title) + step).clamp(title, title + Weekday.all.size)
  sheet.cursor.go_to(Cell { line: cell.line, column: next })
  true
}

// Returns false if the cursor is on a heading that has no weekdays.
fn toggle(weekday: Weekday) -> Bool {
  if sheet.current_row is some(row) {
    actions.toggle_weekday(row.id, weekday)
  } else {
    outlook.toggle_opening(room_heading_at_cursor() else return false, weekday)
  }

  true
}

fn field_at_cursor() -> Text? {
  sheet.table.visible_columns[(try sheet.cursor.cell).column].field
}

fn weekday_at_cursor() -> Weekday? { Weekday.from_name(try field_at_cursor()) }

// If the cursor is on a heading, that group's position among the cursor's groups.
fn group_at_cursor() -> Size? {
  :heading(group) = sheet.cursor.lines[(try sheet.cursor.cell).line] else return none
  group
}

fn heading_at_cursor() -> Section? {
  group = try group_at_cursor()
  sheet.sections.first_where(section => sheet.group_of(section) == group)
}

fn room_heading_at_cursor() -> Size? {
  :room(room) = (try heading_at_cursor()) else return none
  room
}
