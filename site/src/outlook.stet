// What the director is looking at. None of this is saved, and this file can't change the roster.
import ./calendar { Day, EnteredDay, Weekday }
import ./clock
import ./forecast { Forecast }
import ./openings { Opening }
import ./rows
import ./store

// The room is kept by its id, since Undo or another tab may add or remove rooms.
data Selection { room_id: Int, weekdays: List<Weekday> }

var chosen_day: EnteredDay? = none
var selection: Selection? = none

// The date that the table is set to, which is never in the past.
pub live day: Day = max(@chosen_day else clock.today, clock.today)
pub live counts = Forecast(store.roster)
pub live overflow = @counts.first_overflow(clock.today)
pub live opening: Opening? = selected_opening()
pub live listed = rows.listed(store.roster, @counts, @day, @opening)
pub live shown_rows = @listed.map(child => rows.row_for(child, store.rooms, @day, @opening))

pub fn go_to(target: Day) {
  // Looking ahead never edits the roster.
  claim never uses Storage.set

  @chosen_day = EnteredDay.of(max(target, clock.today)) else return
}

// A step lands on a Monday, or on the first of a month.
pub fn next_week() {
  claim never uses Storage.set

  go_to(calendar.monday_of(@day) + 7)
}

pub fn previous_week() {
  claim never uses Storage.set

  go_to(calendar.monday_of(@day - 1))
}

pub fn next_month() {
  claim never uses Storage.set

  go_to(calendar.plus_months(calendar.first_of_month(@day), 1))
}

pub fn previous_month() {
  claim never uses Storage.set

  go_to(calendar.first_of_month(@day - 1))
}

fn selected_opening() -> Opening? {
  selected = try @selection
  room = try store.rooms.find_where(it => it.id == selected.room_id)
  Opening { room, weekdays: selected.weekdays }
}

pub fn selected_weekdays(room: Size) -> List<Weekday> {
  if @opening is some(opening) and opening.room == room { opening.weekdays } else { [] }
}

pub fn toggle_opening(room: Size, weekday: Weekday) {
  claim never uses Storage.set

  weekdays = calendar.toggled(selected_weekdays(room), weekday)
  @selection = if weekdays.is_empty() {
    none
  } else {
    Selection { room_id: store.rooms[room].id, weekdays }
  }
}

pub fn clear_opening() {
  claim never uses Storage.set

  @selection = none
}
