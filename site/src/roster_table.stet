// The table. Its state, rows and keys are extra/data_table's. The markup round them is our own,
// because a room keeps its heading even when it has no rows to show.
import extra/data_table { Column, FilterOption, column }
import extra/data_table/grid
import ./actions
import ./calendar { Weekday }
import ./cells { Cell }
import ./headings { Heading }
import ./outlook
import ./rows { Row, Section }
import ./store
import ./words

live room_options = store.rooms.map(room => FilterOption { value: room.name, label: room.name })

live columns: List<Column> = [
  column("name", "Child", width: 150),
  column("birthday", "Birthday", width: 104, searchable: false),
  column("age_months", "Age", width: 66, searchable: false),
  column("start", "Starts", width: 104, searchable: false),
  column("room", "Room", sortable: false, options: @room_options, width: 96, searchable: false),
  column("moves_up", "Moves up", width: 160, searchable: false),
  column("section", "Section", hidden: true, searchable: false),
]
  + Weekday.all.map(
    day => column(day.name, day.label, sortable: false, width: 54, searchable: false)
  )

pub live table = data_table.table(
  outlook.shown_rows,
  row => "{row.id}",
  @columns,
  default_sort: "name",
  is_paged: false,
)

pub live cursor = grid.cursor(
  @table,
  can_edit: (_, field) => field != "age_months",
  group_by: "section",
  on.edit: actions.edit_rows(value),
)

// The row that the cursor is on, unless it's on a heading.
pub live current_row: Row? = row_at_cursor()

fn row_at_cursor() -> Row? {
  cell = try @cursor.cell
  @table.row_at(try @cursor.lines.get(cell.line)?.position())?.record
}

fn weekday_at_cursor() -> Weekday? {
  cell = try @cursor.cell
  Weekday.from_name(@table.visible_columns[cell.column].field)
}

fn press(event: KeyEvent) {
  if event.key is " " | "Enter"
      and weekday_at_cursor() is some(weekday)
      and @current_row is some(row) {
    event.prevent_default()
    actions.toggle_weekday(row.id, weekday)
  } else {
    _ = @cursor.press(event)
  }
}

pub view RosterTable() {
  <div class="data-table data-grid roster">
    <table
      id={@cursor.id}
      class="table-fixed"
      role="grid"
      aria-label="Roster"
      aria-multiselectable="true"
      aria-activedescendant={@cursor.cell.map(cell => @cursor.id_of(cell))}
      tabindex="0"
      on.keydown={if event.target_is_self { press(event) }}
      on.paste={@cursor.paste(event)}
      on.pointerup={@cursor.end_drag()}
    >
      <ColumnHeaders/>
      for section in rows.sections(store.rooms) key section.rank(store.rooms) {
        <SectionRows section={section}/>
      }
    </table>
  </div>
}

view ColumnHeaders() {
  <thead>
    <tr>
      for index, shown in @table.visible_columns key shown.field {
        if Weekday.from_name(shown.field) is some(weekday) {
          day = weekday.on_or_after(outlook.day)
          <th scope="col" class="weekday" class.is-shown={day == outlook.day}>
            "{weekday.short} " <small>{words.short_date(day)}</small>
          </th>
        } else {
          <data_table.Header table={@table} index={index} column={shown}/>
        }
      }
    </tr>
  </thead>
}

view SectionRows(section: Section) {
  live position = @cursor.groups.find_where(group => group.name == "{section.rank(store.rooms)}")
  live group = @position.map(at => @cursor.groups[at])
  live line = if @position is some(at) { @cursor.lines.find(:heading(at)) } else { none }

  if @group is none and section is :starting_later | :left { return }
  <tbody class="room-{if section is :room(room) { room % 6 } else { -1 }}">
    <Heading section={section} cursor={@cursor} group={@group} line={@line}/>
    if @group is none {
      <tr class="no-rows"><td colspan={@table.visible_columns.size}>{why_no_rows(section)}</td></tr>
    }
    if @group is some(group) and not group.is_folded and @line is some(line) {
      for offset, at in group.positions key @table.id_at(at) else "" {
        row = @table.row_at(at) else continue
        <grid.GridRow
          table={@table}
          cursor={@cursor}
          index={line + 1 + offset}
          row={row}
          cell={Cell}
          class="child"
        >
          view editor(editing) { <grid.Editor cursor={@cursor} editing={editing}/> }
        </grid.GridRow>
      }
    }
  </tbody>
}

fn why_no_rows(section: Section) -> Str {
  if not @table.shown_query.search.is_blank() { return "Nobody here matches the search." }
  if section is :waiting { "Nobody is waiting." } else { "Nobody is in this room on this date." }
}
