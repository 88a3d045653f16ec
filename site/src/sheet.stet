// The table's columns, cursor and keys, on top of those of extra/data_table.
import extra/data_table { Column, FilterOption, Group, Line, column }
import extra/data_table/cells { Cell }
import extra/data_table/clipboard_text
import extra/data_table/grid
import ./actions
import ./calendar { Weekday }
import ./child { Child }
import ./outlook
import ./rows { Row, Section }
import ./store

pub const monday_column = 6

pub live sections = rows.sections(store.rooms, outlook.opening)
live room_options = store.rooms.map(room => FilterOption { value: room.name, label: room.name })

live columns: List<Column> = [
  column("name", "Child", width: 150),
  column("birthday", "Birthday", width: 104, searchable: false),
  column("age_months", "Age", width: 66, searchable: false),
  column("start", "Starts", width: 104, searchable: false),
  column("room", "Room", sortable: false, options: @room_options, width: 96, searchable: false),
  column("moves_up", "Moves up", width: 176, searchable: false),
  column("section", "Section", hidden: true, searchable: false),
]
  + Weekday.all.map(
    day => column(day.name, day.label, sortable: false, width: 54, searchable: false)
  )

pub live table = data_table.table(
  outlook.shown_rows,
  row => "{row.id}",
  @columns,
  default_sort: "name",
  is_paged: false,
)

pub live cursor = grid.cursor(
  @table,
  can_edit: (_, field) => field != "age_months",
  group_by: "section",
  on.edit: actions.edit_rows(value, @fields_being_pasted),
)

// The grid reports only the cells that a paste changes, and not all those that it covers.
var fields_being_pasted: List<Text> = []

pub fn paste(event: TextEvent) {
  block = @cursor.block else return
  width = clipboard_text.read(event.text).map(texts => texts.size).min() else 0
  covered = @table.visible_columns[block.left..min(block.left + width, @table.visible_columns.size)]
  @fields_being_pasted = covered.map(it => it.field)
  @cursor.paste(event)
  @fields_being_pasted = []
}

// The row that the cursor is on, unless it's on a heading.
pub live current_row: Row? = row_at_cursor()

fn row_at_cursor() -> Row? {
  cell = try @cursor.cell
  @table.row_at(try @cursor.lines.get(cell.line)?.position())?.record
}

live key_at_cursor: Text? = @cursor.cell.map(cell => @cursor.key_of(@cursor.lines[cell.line]))

fn line_with(key: Text?) -> Size? {
  @cursor.lines.find_where(line => @cursor.key_of(line) == key)
}

// The keys of the row or heading that she chose, and of the one that the cursor was last on.
var chosen_key: Text? = none
var last_key: Text? = none
live chosen_line = line_with(@chosen_key)

fn choose(key: Text?) { (@chosen_key, @last_key) = (key, @key_at_cursor) }

pub fn move_cursor(cell: Cell) {
  @cursor.go_to(cell)
  choose(@key_at_cursor)
}

// If the cursor's line is hidden, the grid puts it on whichever child takes that place, who would
// get the next change. So it waits on a heading instead, until her line is back or she moves it.
task stay_with_her_choice {
  restart on @key_at_cursor, @chosen_line

  cell = @cursor.cell else return
  has_moved =
    @key_at_cursor != @last_key and (@last_key is none or line_with(@last_key) is not none)
  if has_moved { return choose(@key_at_cursor) }
  line = @chosen_line
    else @cursor.lines[..cell.line + 1].find_last_where(it => it is :heading(_))
    else panic("every row is under a heading")
  if @chosen_line != cell.line { @cursor.go_to(Cell { ..cell, line }) }
  @last_key = @key_at_cursor
}

// A press keeps an open edit, which can move the rows and bring another child's under the pointer.
var lines_before_press: List<Line> = []
var pressed_key = ""
var moved_from_under_pointer: Text? = none

pub fn begin_press(line: Size) {
  @lines_before_press = @cursor.lines
  @pressed_key = @cursor.key_of(@cursor.lines[line])
}

// This runs once the grid has moved the cursor. If the rows have moved too, she isn't dragging over
// the other row, and the second half of a double click isn't meant for it.
pub fn finish_press(event: PointerEvent) {
  if event.click_count <= 1 {
    has_moved = @cursor.lines != @lines_before_press
    @moved_from_under_pointer = if has_moved { @pressed_key } else { none }
  }

  meant = @moved_from_under_pointer else return
  @cursor.end_drag()
  choose(meant)
}

fn field_at_cursor() -> Text? { @table.visible_columns[(try @cursor.cell).column].field }

fn weekday_at_cursor() -> Weekday? { Weekday.from_name(try field_at_cursor()) }

fn heading_at_cursor() -> Section? {
  cell = try @cursor.cell
  :heading(group) = @cursor.lines[cell.line] else return none
  @sections.first_where(section => group_of(section) == group)
}

fn room_heading_at_cursor() -> Size? {
  :room(room) = (try heading_at_cursor()) else return none
  room
}

pub fn id_of(section: Section) -> HtmlName { "section-{section.rank(store.rooms, none)}" }

// A heading that's been scrolled past is stuck under the later ones, where the browser takes it to
// be in view. Scrolling to its whole section uncovers it.
pub fn scroll_to(section: Section) { Window.scroll_into_view(id_of(section)) }

// The section's position among the cursor's groups, if it has any rows.
pub fn group_of(section: Section) -> Size? {
  name = "{section.rank(store.rooms, outlook.opening)}"
  @cursor.groups.find_where(group => group.name == name)
}

// For each room, the children whose rows are showing under its heading, in their order, or would be
// if its opening weren't selected.
pub fn shown_children() -> List<List<Child>> { List.filled_by(store.rooms.size, shown_in) }

fn shown_in(room: Size) -> List<Child> {
  group = @cursor.groups[group_of(:room(room)) else return []]
  if group.is_folded and @folded_only_for_opening != room { return [] }
  shown = @table.rows_at(group.positions)
  shown.map(row => store.roster.child(row.id) else panic("every row is a child's"))
}

pub fn press(event: KeyEvent) {
  // Using the heading where the cursor waits makes that her choice.
  if event.key is " " | "Enter" { choose(@key_at_cursor) }

  // The grid would use up the first letter, and the list of rooms would search for just the rest.
  // So this opens the list as Enter does, and leaves the key for the browser to type there.
  if field_at_cursor() == "room" and is_typing(event) and @cursor.begin() { return }

  is_ours = match event.key {
    " " | "Enter" => weekday_at_cursor() is some(weekday) and toggle(weekday)
    "ArrowLeft" => step_along_heading(-1)
    "ArrowRight" => step_along_heading(1)
    else => false
  }

  if is_ours { return event.prevent_default() }
  if event.key is " " | "Enter" and heading_at_cursor() is some(section) { note_her_fold(section) }
  line = @cursor.cell?.line else 0
  _ = @cursor.press(event)
  has_gone_up = (@cursor.cell?.line else line) < line
  if has_gone_up and heading_at_cursor() is some(section) { scroll_to(section) }
}

// AltGr, which types some letters, can come as Ctrl and Alt together.
fn is_typing(event: KeyEvent) -> Bool {
  event.key.char_count() == 1 and event.key != " " and event.ctrl == event.alt and not event.meta
}

// To the grid a heading is one cell, but a room's has its title and then a stop for each weekday.
fn step_along_heading(step: Int) -> Bool {
  cell = @cursor.cell else return false
  if room_heading_at_cursor() is none { return false }
  title = monday_column - 1
  next = (max(cell.column, title) + step).clamp(title, title + Weekday.all.size)
  @cursor.go_to(Cell { line: cell.line, column: next })
  true
}

// Returns false if the cursor is on a heading that has no weekdays.
fn toggle(weekday: Weekday) -> Bool {
  if @current_row is some(row) {
    actions.toggle_weekday(row.id, weekday)
  } else {
    outlook.toggle_opening(room_heading_at_cursor() else return false, weekday)
  }

  true
}

live search_text = @table.shown_query.search
live group_names = @cursor.groups.map(group => group.name)
var folded_after_search: List<Group> = []

// The cursor only knows the groups that have a match, so each is unfolded as it appears.
task show_every_match {
  restart on @search_text, @group_names

  if @search_text.is_blank() {
    while @folded_after_search.pop() is some(group) { @cursor.set_folded(group, true) }
  } else {
    for group in @cursor.groups.filter(it => it.is_folded) { set_folded(group, true) }
  }
}

// During a search, a fold is put off until that's cleared.
fn set_folded(group: Group, is_folded: Bool) {
  @folded_after_search.retain(it => it.name != group.name)
  if is_folded and not @search_text.is_blank() { @folded_after_search.push(group) }
  @cursor.set_folded(group, is_folded and @search_text.is_blank())
}

var folded_for_opening: Group? = none
live opening_room = outlook.opening?.room

// That room, unless she has folded or unfolded it by hand too.
var folded_only_for_opening: Size? = none

pub fn note_her_fold(section: Section) {
  if section is :room(room) and room == @folded_only_for_opening { @folded_only_for_opening = none }
}

// The selected room folds, so that the children who fit appear just below the heading.
task make_way_for_the_waiting_list {
  restart on @opening_room

  if @folded_for_opening.take() is some(group) { set_folded(group, false) }
  @folded_only_for_opening = none
  room = @opening_room else return
  @folded_for_opening = group_of(:room(room)).map(at => @cursor.groups[at])
  if @folded_for_opening is some(group) {
    was_folded = group.is_folded or @folded_after_search.any(it => it.name == group.name)
    if not was_folded { @folded_only_for_opening = room }
    set_folded(group, true)
  }

  await next_draw()
  scroll_to(:waiting)
}

// Puts the cursor on a child's name, and undoes whatever was hiding their row.
pub action show_child(id: Int) {
  restart if running

  outlook.clear_opening()
  @table.show(@table.shown_query.unfiltered())
  await next_draw()

  position = @table.records.find_where(row => row.id == id) else return
  if @cursor.groups.first_where(it => it.positions.has(position)) is some(group) {
    set_folded(group, false)
  }

  move_cursor(Cell { line: @cursor.lines.find(:row(position)) else return, column: 0 })
  Window.focus(@cursor.id)
}

// An edit can still be open when the date changes, as at midnight. It's dropped only if it can't be
// read. Its row may have moved to another room, where the field needs the focus again.
task carry_an_edit_over {
  restart on outlook.day

  editing = @cursor.editing else return
  if editing.problem is not none { return @cursor.cancel() }
  await next_draw()
  Window.focus(@cursor.editor_id)
}
