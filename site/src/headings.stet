// A section's heading. A room's has its heads, spare places and teachers for each weekday.
import icons { Icon }
import extra/data_table { Group }
import extra/data_table/cells { Cell }
import extra/data_table/grid
import ./calendar { Weekday }
import ./outlook
import ./rows { Row, Section }
import ./store
import ./words

pub const monday_column = 6

// `group` and `line` are none if the section has no rows to show.
pub view Heading(section: Section, cursor: grid.cursor<Row>, group: Group?, line: Size?) {
  live current = if cursor.cell is some(cell) and cell.line == line { some(cell) } else { none }
  live span = if section is :room(_) { monday_column } else { monday_column + Weekday.all.size }
  live is_current = @current is some(cell) and cell.column < @span

  <tr class="heading">
    <th
      scope="rowgroup"
      colspan={@span}
      class.has-cursor={@is_current}
      id={if @is_current { @current.map(cell => cursor.id_of(cell)) } else { none }}
    >
      <div>
        <button
          class="plain fold"
          tabindex="-1"
          disabled={group is none}
          aria-expanded={group?.is_folded == false}
          on.click={if group is some(it) { cursor.set_folded(it, not it.is_folded) }}
        >
          <Icon name={icons.chevron_down}/>
          <strong>{title(section)}</strong>
        </button>
        <span class="about">{about(section)}</span>
        if section is :room(_) {
          <span class="figures key" aria-hidden="true">
            <span>"Heads"</span><span class="spare">"Spare"</span><span>"Teachers"</span>
          </span>
        }
      </div>
    </th>
    if section is :room(room) {
      for weekday in Weekday.all {
        column = monday_column + Int(weekday)
        <td
          class.has-cursor={@current?.column == column}
          id={line.map(at => cursor.id_of(Cell { line: at, column }))}
        >
          <Figures room={room} weekday={weekday}/>
        </td>
      }
    }
  </tr>
}

fn title(section: Section) -> Text {
  match section {
    :room(room) => store.rooms[room].name
    :starting_later => "Starting later"
    :waiting => "Waiting list"
    :left => "Moved on"
  }
}

fn about(section: Section) -> Text {
  count = store.roster.children.count(
    child => rows.section_of(child, store.rooms, outlook.day) == section
  )
  children = count.with_noun("child", "children")
  :room(position) = section else return children
  room = store.rooms[position]
  limits = "{room.capacity.with_noun("place", "places")} · 1 teacher to {room.children_per_teacher}"
  "{children} · {words.age_range(store.roster, position)} · {limits}"
}

view Figures(room: Size, weekday: Weekday) {
  live load = outlook.counts.load(room, weekday.on_or_after(outlook.day))

  <div class="figures" class.is-open={@load.spare > 0} class.is-over={@load.spare < 0}>
    <span class="heads">"{@load.heads}"</span>
    <span class="spare">{words.spare(@load.spare)}</span>
    <span class="teachers">"{@load.teachers}"</span>
  </div>
}
