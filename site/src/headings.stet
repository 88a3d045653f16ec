// A section's heading. A room's has its heads, spare places and teachers for each weekday.
import icons { Icon }
import extra/data_table { Group }
import extra/data_table/cells { Cell }
import ./calendar { Weekday }
import ./choice
import ./columns
import ./folds
import ./opening_summary { OpeningSummary }
import ./outlook
import ./rows { Section }
import ./sheet
import ./store
import ./words

// `group` and `line` are none if the section has no rows to show.
pub view Heading(section: Section, group: Group?, line: Size?) {
  live current = if sheet.cursor.cell is some(cell) and cell.line == line {
    some(cell)
  } else {
    none
  }

  live span = if section is :room(_) {
    columns.monday_column
  } else {
    columns.monday_column + Weekday.all.size
  }

  live is_current = @current is some(cell) and cell.column < @span

  fn take_cursor(column: Size) {
    if line is some(at) { choice.move_cursor(Cell { line: at, column }) }
  }

  <tr class="heading" on.keyup={if event.key == "Tab" { sheet.scroll_to(section) }}>
    <th
      scope="rowgroup"
      colspan={@span}
      class.has-cursor={@is_current}
      id={if @is_current { @current.map(cell => sheet.cursor.id_of(cell)) } else { none }}
    >
      <div>
        <button
          class="plain fold"
          tabindex="-1"
          disabled={group is none}
          aria-expanded={group?.is_folded == false}
          on.click={
            if group is some(it) { folds.toggle_by_click(it) }
            take_cursor(0)
          }
        >
          <Icon name={icons.chevron_down}/>
          <strong>{title(section)}</strong>
        </button>
        if section is :waiting and outlook.opening is some(opening) {
          <OpeningSummary opening={opening}/>
        } else {
          <span class="about">{about(section)}</span>
        }
        if section is :room(_) {
          <span class="figures key" aria-hidden="true">
            <span>"Heads"</span><span class="spare">"Spare"</span><span>"Teachers"</span>
          </span>
        }
      </div>
    </th>
    if section is :room(room) {
      for weekday in Weekday.all {
        column = columns.monday_column + Int(weekday)
        // allow(a11y): The handler only brings the cursor to a click on the button inside.
        <td
          class.has-cursor={@current?.column == column}
          id={line.map(at => sheet.cursor.id_of(Cell { line: at, column }))}
          on.click={take_cursor(column)}
        >
          // The cursor can't reach the heading of a room with no rows, so Tab has to.
          <Figures room={room} weekday={weekday} tabindex={if line is none { 0 } else { -1 }}/>
        </td>
      }
    }
  </tr>
}

fn title(section: Section) -> Text {
  match section {
    :room(room) => store.rooms[room].name
    :starting_later => "Starting later"
    :waiting => "Waiting list"
    :left => "Moved on"
  }
}

fn about(section: Section) -> Text {
  count = store.roster.children.count(
    child => rows.section_of(child, store.rooms, outlook.day) == section
  )
  children = count.with_noun("child", "children")
  :room(position) = section else return children
  room = store.rooms[position]
  limits = "{room.capacity.with_noun("place", "places")} · 1 teacher to {room.children_per_teacher}"
  "{children} · {words.age_range(store.roster, position)} · {limits}"
}

view Figures(room: Size, weekday: Weekday, ...button) {
  live load = outlook.counts.load(room, weekday.on_or_after(outlook.day))

  <button
    class="plain figures"
    class.is-open={@load.spare > 0}
    class.is-over={@load.spare < 0}
    aria-label="{store.rooms[room].name} on {weekday.label}: {words.figures(@load)}"
    aria-pressed={outlook.selected_weekdays(room).has(weekday)}
    on.click={outlook.toggle_opening(room, weekday)}
    ...
  >
    <span class="heads">"{@load.heads}"</span>
    <span class="spare">{words.spare(@load.spare)}</span>
    <span class="teachers">"{@load.teachers}"</span>
  </button>
}
