// What the director is looking at. None of this is saved, and this file can't change the roster.
import ./calendar { Day, EnteredDay }
import ./clock
import ./forecast { Forecast }
import ./rows
import ./store

var chosen_day: EnteredDay? = none

// The date that the table is set to, which is never in the past.
pub live day: Day = max(@chosen_day else clock.today, clock.today)
pub live counts = Forecast(store.roster)
pub live overflow = @counts.first_overflow(clock.today)
pub live shown_rows = store.roster.children.map(child => rows.row_for(child, store.rooms, @day))

pub fn go_to(target: Day) {
  @chosen_day = EnteredDay.of(max(target, clock.today)) else return
}

// A step lands on a Monday, or on the first of a month.
pub fn next_week() { go_to(calendar.monday_of(@day) + 7) }
pub fn previous_week() { go_to(calendar.monday_of(@day - 1)) }

pub fn next_month() {
  go_to(calendar.plus_months(calendar.first_of_month(@day), 1))
}

pub fn previous_month() { go_to(calendar.first_of_month(@day - 1)) }
