// What's drawn in each cell of a child's row.
import icons { Icon }
import locale
import ./actions
import ./calendar { Weekday }
import ./child { Child }
import ./clock
import ./outlook
import ./plan_lines
import ./room_colors
import ./rows { Row }
import ./store
import ./words

// A move within this many days stands out.
const soon_days = 31

pub view ChildCell(row: Row, field: Text) {
  match field {
    "name" => <div class="named"><span class="name">{row.name}</span><PlanMark id={row.id}/></div>
    "birthday" => <span class="birthday">{locale.date(row.birthday)}</span>
    "age_months" => <span class="age muted">{row.age_months.map(words.age) else "due"}</span>
    "start" => <span class="start" class.muted={row.start.day_number() < outlook.day}>
      {locale.date(row.start)}
    </span>
    else => <ScheduleCell id={row.id} field={field}/>
  }
}

view PlanMark(id: Int) {
  child = store.roster.child(id) else return

  if plan_lines.has_changes_to_come(child, clock.today) {
    <span
      class="has-plan"
      role="img"
      aria-label="Has planned changes"
      data-tip="Has planned changes"
    >
      <Icon name={icons.calendar_clock}/>
    </span>
  }
}

view ScheduleCell(id: Int, field: Str) {
  child = store.roster.child(id) else return

  if Weekday.from_name(field) is some(weekday) {
    <div
      class="toggle"
      role="presentation"
      on.click={if not event.shift { actions.toggle_weekday(id, weekday) }}
      on.dblclick={event.stop_propagation()}
    >
      <Attendance child={child} weekday={weekday}/>
    </div>
  } else if field == "room" {
    if child.schedule(store.rooms).stay_at(outlook.day) is some(stay) {
      <RoomName room={stay.room}/>
    }
  } else {
    <NextMove child={child}/>
  }
}

pub view RoomName(room: Size) {
  <span class="room-name {room_colors.class_of(room)}">{store.rooms[room].name}</span>
}

view NextMove(child: Child) {
  schedule = child.schedule(store.rooms)
  stay = schedule.stay_at(outlook.day) else return

  <span class="move" class.is-soon={child.is_enrolled and stay.until <= outlook.day + soon_days}>
    {words.date(stay.until)}
    if child.chosen_moves.has(store.rooms[stay.room].id) {
      <span
        role="img"
        aria-label="Set by hand"
        data-tip="Set by hand. Delete brings back the usual date."
      >
        <Icon name={icons.pin}/>
      </span>
    }
    if schedule.room_on(stay.until) is none { <small>" first day gone"</small> }
  </span>

  verb = if child.is_enrolled { "Hold back" } else { "Enroll" }

  <button
    class="plain row-step"
    class.is-offered={outlook.opening is not none and not child.is_enrolled}
    tabindex="-1"
    aria-label="{verb} {child.name}"
    on.click={actions.take_next_step(child, event)}
    on.dblclick={event.stop_propagation()}
  >
    {verb}
  </button>
}

// The mark has the color of the room that counts the child on that column's date. If that isn't
// the room that the row is under, it has the room's initial too, and if there's none, it's hollow.
view Attendance(child: Child, weekday: Weekday) {
  schedule = child.schedule(store.rooms)

  if not child.comes_on(child.cell_date(weekday, outlook.day)) {
    <span class="mark absent" role="img" aria-label="No {weekday.label}s"></span>
  } else if child.is_enrolled and schedule.room_on(weekday.on_or_after(outlook.day)) is some(room) {
    name = store.rooms[room].name
    has_moved = schedule.room_on(outlook.day) != room
    <span
      class="mark counted {room_colors.class_of(room)}"
      role="img"
      aria-label="{weekday.label} in {name}"
    >
      if has_moved {
        <span data-tip="In {name} by then">"→{initial(name)}"</span>
      }
    </span>
  } else {
    <span class="mark" role="img" aria-label="{weekday.label}, not counted"></span>
  }
}

fn initial(name: Str) -> Text {
  for letter in name.chars { return "{letter}" }
  ""
}
