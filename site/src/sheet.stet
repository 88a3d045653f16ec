// The table of rows and the grid's cursor on it, which are extra/data_table's. What the page adds
// to them is in columns, keys, presses, choice and folds.
import extra/data_table
import extra/data_table/clipboard_text
import extra/data_table/grid
import ./actions
import ./columns
import ./outlook
import ./rows { Row, Section }
import ./store

pub live sections = rows.sections(store.rooms, outlook.opening)

pub live table = data_table.table(
  outlook.shown_rows,
  row => "{row.id}",
  columns.all,
  default_sort: "name",
  is_paged: false,
)

pub live cursor = grid.cursor(
  @table,
  can_edit: (_, field) => field != "age_months",
  group_by: "section",
  on.edit: actions.edit_rows(value, @fields_being_pasted),
)

// The grid reports only the cells that a paste changes, and not all those that it covers.
var fields_being_pasted: List<Text> = []

pub fn paste(event: TextEvent) {
  block = @cursor.block else return
  width = clipboard_text.read(event.text).map(texts => texts.size).min() else 0
  covered = @table.visible_columns[block.left..min(block.left + width, @table.visible_columns.size)]
  @fields_being_pasted = covered.map(it => it.field)
  @cursor.paste(event)
  @fields_being_pasted = []
}

// The row that the cursor is on, unless it's on a heading.
pub live current_row: Row? = row_at_cursor()

fn row_at_cursor() -> Row? {
  cell = try @cursor.cell
  @table.row_at(try @cursor.lines.get(cell.line)?.position())?.record
}

pub fn id_of(section: Section) -> HtmlName { "section-{section.rank(store.rooms, none)}" }

// A heading that's been scrolled past is stuck under the later ones, where the browser takes it to
// be in view. Scrolling to its whole section uncovers it.
pub fn scroll_to(section: Section) { Window.scroll_into_view(id_of(section)) }

// The section's position among the cursor's groups, if it has any rows.
pub fn group_of(section: Section) -> Size? {
  name = "{section.rank(store.rooms, outlook.opening)}"
  @cursor.groups.find_where(group => group.name == name)
}
