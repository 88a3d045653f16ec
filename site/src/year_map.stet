// A map of the next year, with a line for each week and a cell for each room's weekday. It's also
// a slider that rolls the table forward.
import ./calendar { Day, Weekday }
import ./clock
import ./outlook
import ./room_colors
import ./store
import ./words

const week_count = 52

live first_monday = calendar.monday_of(clock.today)
live shown_week = (outlook.day - @first_monday) / 7

fn go_to_week(week: Int) {
  outlook.go_to(@first_monday + 7 * week.clamp(0, week_count - 1))
}

pub view YearMap() {
  // Week has no handlers. Check refuses the claim without this exception, so a test covers it.
  claim never uses Storage.set except [Week]

  <aside class="year">
    <h2>"The year ahead"</h2>
    <p class="legend">
      <span><i class="full"></i>"Full"</span>
      <span><i class="one-free"></i>"1 free"</span>
      <span><i class="more-free"></i>"More"</span>
      <span><i class="over"></i>"Over"</span>
    </p>
    <div class="year-rooms" aria-hidden="true">
      for position, room in store.rooms {
        <div class={room_colors.class_of(position)}>
          <b>{room.name}</b>
          <span>
            for weekday in Weekday.all { <span>{weekday.short.first_bytes(1)}</span> }
          </span>
        </div>
      }
    </div>
    <Weeks/>
  </aside>
}

view Weeks() {
  var is_dragging = false

  fn point_at(pointer: PointerEvent) {
    go_to_week((pointer.y / pointer.height * F64(week_count)).floor().to_int_clamped(0, week_count))
  }

  fn press(key: KeyEvent) {
    match key.key {
      "ArrowDown" | "ArrowRight" => go_to_week(@shown_week + 1)
      "ArrowUp" | "ArrowLeft" => go_to_week(@shown_week - 1)
      "Home" => go_to_week(0)
      "End" => go_to_week(week_count)
      else => return
    }

    key.prevent_default()
  }

  <div
    class="weeks"
    role="slider"
    tabindex="0"
    aria-label="Week"
    aria-orientation="vertical"
    aria-valuemin="0"
    aria-valuemax={week_count - 1}
    aria-valuenow={min(@shown_week, week_count - 1)}
    aria-valuetext={words.date(outlook.day)}
    on.keydown={press(event)}
    on.click={point_at(event)}
    on.pointerdown={@is_dragging = event.button == 0 and not event.touch}
    on.pointermove={if @is_dragging { point_at(event) }}
    on.pointerup={@is_dragging = false}
    on.pointerleave={@is_dragging = false}
  >
    for week in 0..week_count { <Week week={week}/> }
  </div>
}

view Week(week: Int) {
  live monday = @first_monday + 7 * week
  live begins_month = calendar.date_of(@monday).day <= 7

  <div class="week" class.is-shown={week == @shown_week} class.begins-month={@begins_month}>
    if @begins_month { <small>{words.month(@monday)}</small> }
    for room in 0..store.rooms.size {
      <span>
        for weekday in Weekday.all { <i class={shade(room, weekday.on_or_after(@monday))}></i> }
      </span>
    }
  </div>
}

fn shade(room: Size, day: Day) -> Literal {
  if day < clock.today { return "past" }
  match outlook.counts.load(room, day).spare {
    0 => "full"
    1 => "one-free"
    spare if spare > 1 => "more-free"
    else => "over"
  }
}
