// The table's columns, cursor and keys, on top of those of extra/data_table.
import extra/data_table { Column, FilterOption, Group, Line, column }
import extra/data_table/cells { Cell }
import extra/data_table/clipboard_text
import extra/data_table/grid
import ./actions
import ./calendar { Weekday }
import ./folds
import ./outlook
import ./rows { Row, Section }
import ./store

pub const monday_column = 6

pub live sections = rows.sections(store.rooms, outlook.opening)
live room_options = store.rooms.map(room => FilterOption { value: room.name, label: room.name })

live columns: List<Column> = [
  column("name", "Child", width: 150),
  column("birthday", "Birthday", width: 104, searchable: false),
  column("age_months", "Age", width: 66, searchable: false),
  column("start", "Starts", width: 104, searchable: false),
  column("room", "Room", sortable: false, options: @room_options, width: 96, searchable: false),
  column("moves_up", "Moves up", width: 176, searchable: false),
  column("section", "Section", hidden: true, searchable: false),
]
  + Weekday.all.map(
    day => column(day.name, day.label, sortable: false, width: 54, searchable: false)
  )

pub live table = data_table.table(
  outlook.shown_rows,
  row => "{row.id}",
  @columns,
  default_sort: "name",
  is_paged: false,
)

pub live cursor = grid.cursor(
  @table,
  can_edit: (_, field) => field != "age_months",
  group_by: "section",
  on.edit: actions.edit_rows(value, @fields_being_pasted),
)

// The grid reports only the cells that a paste changes, and not all those that it covers.
var fields_being_pasted: List<Text> = []

pub fn paste(event: TextEvent) {
  block = @cursor.block else return
  width = clipboard_text.read(event.text).map(texts => texts.size).min() else 0
  covered = @table.visible_columns[block.left..min(block.left + width, @table.visible_columns.size)]
  @fields_being_pasted = covered.map(it => it.field)
  @cursor.paste(event)
  @fields_being_pasted = []
}

// The row that the cursor is on, unless it's on a heading.
pub live current_row: Row? = row_at_cursor()

fn row_at_cursor() -> Row? {
  cell = try @cursor.cell
  @table.row_at(try @cursor.lines.get(cell.line)?.position())?.record
}

live key_at_cursor: Text? = @cursor.cell.map(cell => @cursor.key_of(@cursor.lines[cell.line]))

fn line_with(key: Text?) -> Size? {
  @cursor.lines.find_where(line => @cursor.key_of(line) == key)
}

// The keys of the row or heading that she chose, and of the one that the cursor was last on.
var chosen_key: Text? = none
var last_key: Text? = none
live chosen_line = line_with(@chosen_key)

fn choose(key: Text?) { (@chosen_key, @last_key) = (key, @key_at_cursor) }

pub fn move_cursor(cell: Cell) {
  @cursor.go_to(cell)
  choose(@key_at_cursor)
}

// If the cursor's line is hidden, the grid puts it on whichever child takes that place, who would
// get the next change. So it waits on a heading instead, until her line is back or she moves it.
task stay_with_her_choice {
  restart on @key_at_cursor, @chosen_line

  cell = @cursor.cell else return
  has_moved =
    @key_at_cursor != @last_key and (@last_key is none or line_with(@last_key) is not none)
  if has_moved { return choose(@key_at_cursor) }
  line = @chosen_line
    else @cursor.lines[..cell.line + 1].find_last_where(it => it is :heading(_))
    else panic("every row is under a heading")
  if @chosen_line != cell.line { @cursor.go_to(Cell { ..cell, line }) }
  @last_key = @key_at_cursor
}

// A press keeps an open edit, which can move the rows and bring another child's under the pointer.
var lines_before_press: List<Line> = []
var pressed_key = ""
var moved_from_under_pointer: Text? = none

pub fn begin_press(line: Size) {
  @lines_before_press = @cursor.lines
  @pressed_key = @cursor.key_of(@cursor.lines[line])
}

// This runs once the grid has moved the cursor. If the rows have moved too, she isn't dragging over
// the other row, and the second half of a double click isn't meant for it.
pub fn finish_press(event: PointerEvent) {
  if event.click_count <= 1 {
    has_moved = @cursor.lines != @lines_before_press
    @moved_from_under_pointer = if has_moved { @pressed_key } else { none }
  }

  meant = @moved_from_under_pointer else return
  @cursor.end_drag()
  choose(meant)
}

fn field_at_cursor() -> Text? { @table.visible_columns[(try @cursor.cell).column].field }

fn weekday_at_cursor() -> Weekday? { Weekday.from_name(try field_at_cursor()) }

// If the cursor is on a heading, that group's position among the cursor's groups.
fn group_at_cursor() -> Size? {
  :heading(group) = @cursor.lines[(try @cursor.cell).line] else return none
  group
}

fn heading_at_cursor() -> Section? {
  group = try group_at_cursor()
  @sections.first_where(section => group_of(section) == group)
}

fn room_heading_at_cursor() -> Size? {
  :room(room) = (try heading_at_cursor()) else return none
  room
}

pub fn id_of(section: Section) -> HtmlName { "section-{section.rank(store.rooms, none)}" }

// A heading that's been scrolled past is stuck under the later ones, where the browser takes it to
// be in view. Scrolling to its whole section uncovers it.
pub fn scroll_to(section: Section) { Window.scroll_into_view(id_of(section)) }

// The section's position among the cursor's groups, if it has any rows.
pub fn group_of(section: Section) -> Size? {
  name = "{section.rank(store.rooms, outlook.opening)}"
  @cursor.groups.find_where(group => group.name == name)
}

pub fn press(event: KeyEvent) {
  // Using the heading where the cursor waits makes that her choice.
  if event.key is " " | "Enter" { choose(@key_at_cursor) }

  // The grid would use up the first letter, and the list of rooms would search for just the rest.
  // So this opens the list as Enter does, and leaves the key for the browser to type there.
  if field_at_cursor() == "room" and is_typing(event) and @cursor.begin() { return }

  is_ours = match event.key {
    " " | "Enter" => weekday_at_cursor() is some(weekday) and toggle(weekday)
    "ArrowLeft" => step_along_heading(-1)
    "ArrowRight" => step_along_heading(1)
    else => false
  }

  if is_ours { return event.prevent_default() }
  line = @cursor.cell?.line else 0
  if event.key is " " | "Enter" and group_at_cursor() is some(at) {
    folds.toggle_by_key(@cursor.groups[at], event)
  } else {
    _ = @cursor.press(event)
  }

  has_gone_up = (@cursor.cell?.line else line) < line
  if has_gone_up and heading_at_cursor() is some(section) { scroll_to(section) }
}

// AltGr, which types some letters, can come as Ctrl and Alt together.
fn is_typing(event: KeyEvent) -> Bool {
  event.key.char_count() == 1 and event.key != " " and event.ctrl == event.alt and not event.meta
}

// To the grid a heading is one cell, but a room's has its title and then a stop for each weekday.
fn step_along_heading(step: Int) -> Bool {
  cell = @cursor.cell else return false
  if room_heading_at_cursor() is none { return false }
  title = monday_column - 1
  next = (max(cell.column, title) + step).clamp(title, title + Weekday.all.size)
  @cursor.go_to(Cell { line: cell.line, column: next })
  true
}

// Returns false if the cursor is on a heading that has no weekdays.
fn toggle(weekday: Weekday) -> Bool {
  if @current_row is some(row) {
    actions.toggle_weekday(row.id, weekday)
  } else {
    outlook.toggle_opening(room_heading_at_cursor() else return false, weekday)
  }

  true
}

// Puts the cursor on a child's name, and undoes whatever was hiding their row.
pub action show_child(id: Int) {
  restart if running

  outlook.clear_opening()
  @table.show(@table.shown_query.unfiltered())
  await next_draw()

  position = @table.records.find_where(row => row.id == id) else return
  if @cursor.groups.first_where(it => it.positions.has(position)) is some(group) {
    folds.unfold(group)
  }

  move_cursor(Cell { line: @cursor.lines.find(:row(position)) else return, column: 0 })
  Window.focus(@cursor.id)
}

// An edit can still be open when the date changes, as at midnight. It's dropped only if it can't be
// read. Its row may have moved to another room, where the field needs the focus again.
task carry_an_edit_over {
  restart on outlook.day

  editing = @cursor.editing else return
  if editing.problem is not none { return @cursor.cancel() }
  await next_draw()
  Window.focus(@cursor.editor_id)
}
