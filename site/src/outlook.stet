// What the director is looking at. None of this is saved, and this file can't change the roster.
import ./calendar { Day, EnteredDay }
import ./clock
import ./forecast { Forecast }
import ./rows
import ./store

var chosen_day: EnteredDay? = none

// The date that the table is set to, which is never in the past.
pub live day: Day = max(@chosen_day else clock.today, clock.today)
pub live counts = Forecast(store.roster)
pub live shown_rows = store.roster.children.map(child => rows.row_for(child, store.rooms, @day))

pub fn go_to(target: Day) {
  @chosen_day = EnteredDay.of(max(target, clock.today)) else return
}
