// The table. Its rows and sort buttons are extra/data_table's. The markup round them is our own,
// because a room keeps its heading even when it has no rows to show.
import extra/data_table
import extra/data_table/grid
import ./calendar { Weekday }
import ./child_cells { ChildCell }
import ./commands
import ./headings { Heading }
import ./keys
import ./outlook
import ./presses
import ./room_colors
import ./rows { Section }
import ./sheet
import ./store
import ./words

pub view RosterTable() {
  <div class="data-table data-grid roster">
    <table
      id={sheet.cursor.id}
      class="table-fixed"
      role="grid"
      aria-label="Roster"
      aria-multiselectable="true"
      aria-activedescendant={sheet.cursor.cell.map(cell => sheet.cursor.id_of(cell))}
      tabindex="0"
      on.keydown={if event.target_is_self and not commands.press(event) { keys.press(event) }}
      on.paste={sheet.paste(event)}
      on.pointerup={sheet.cursor.end_drag()}
      // A tap's mousedown begins a drag, and comes after its pointerup.
      on.mouseup={sheet.cursor.end_drag()}
    >
      <ColumnHeaders/>
      for section in sheet.sections key section.rank(store.rooms, none) {
        <SectionRows section={section}/>
      }
    </table>
  </div>

  problem = sheet.cursor.editing?.problem

  <p class="table-news" class.danger={problem is not none} role="status">
    {problem else sheet.cursor.news}
  </p>
}

view ColumnHeaders() {
  <thead>
    <tr>
      for index, shown in sheet.table.visible_columns key shown.field {
        if Weekday.from_name(shown.field) is some(weekday) {
          day = weekday.on_or_after(outlook.day)
          <th scope="col" class="weekday" class.is-shown={day == outlook.day}>
            "{weekday.short} " <small>{words.short_date(day)}</small>
          </th>
        } else {
          <data_table.Header table={sheet.table} index={index} column={shown}/>
        }
      }
    </tr>
  </thead>
}

view SectionRows(section: Section) {
  live position = sheet.group_of(section)
  live group = @position.map(at => sheet.cursor.groups[at])
  live line = if @position is some(at) { sheet.cursor.lines.find(:heading(at)) } else { none }

  if @group is none and section is :starting_later | :left { return }

  // allow(a11y): The handler only gives the focus back to the table after a click.
  <tbody
    id={sheet.id_of(section)}
    class={if section is :room(room) { some(room_colors.class_of(room)) } else { none }}
    on.click={if event.click_count > 0 { keep_the_keys() }}
  >
    <Heading section={section} group={@group} line={@line}/>
    if @group is none {
      <tr class="no-rows">
        <td colspan={sheet.table.visible_columns.size}><span>{why_no_rows(section)}</span></td>
      </tr>
    }
    if @group is some(group) and not group.is_folded and @line is some(line) {
      for offset, at in group.positions key sheet.table.id_at(at) else "" {
        row = sheet.table.row_at(at) else continue
        <grid.GridRow
          table={sheet.table}
          cursor={sheet.cursor}
          index={line + 1 + offset}
          row={row}
          cell={ChildCell}
          class="child"
          on.pointerdown={presses.begin(line + 1 + offset)}
          on.mousedown={presses.finish(event)}
        >
          view editor(editing) { <grid.Editor cursor={sheet.cursor} editing={editing}/> }
        </grid.GridRow>
      }
    }
  </tbody>
}

fn why_no_rows(section: Section) -> Str {
  if not sheet.table.shown_query.search.is_blank() { return "Nobody here matches the search." }
  if section is not :waiting { return "Nobody is in this room on this date." }
  if outlook.opening is none { return "Nobody is waiting." }
  "Nobody fits. The selected days have to be free, and a child has to want them all and have a place on each day of their first week."
}

// A click mustn't leave the focus on a button in the table, where the arrows would do nothing.
fn keep_the_keys() {
  if sheet.cursor.editing is none { Window.focus(sheet.cursor.id) }
}

// An edit can still be open when the date changes, as at midnight. It's dropped only if it can't be
// read. Its row may have moved to another room, where the field needs the focus again.
task carry_an_edit_over {
  restart on outlook.day

  editing = sheet.cursor.editing else return
  if editing.problem is not none { return sheet.cursor.cancel() }
  await next_draw()
  Window.focus(sheet.cursor.editor_id)
}
