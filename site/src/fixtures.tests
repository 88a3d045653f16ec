// Small values that the tests of the rules share.
import time { Date }
import ./calendar { EnteredDay, Weekday }
import ./child { Child }
import ./room { Room }
import ./roster { Roster }

pub fn day(text: Str) -> EnteredDay {
  (Date.parse(text) else panic("that isn't a date")).day_number()
}

// Reads weekdays that are written as in "-T-T-".
pub fn days(pattern: Str) -> List<Weekday> {
  Weekday.all.filter(weekday => pattern[Int(weekday)] != '-')
}

pub const rooms: List<Room> = [
  Room { id: 1, name: "Infants", until_months: 18, capacity: 2, children_per_teacher: 1 },
  Room { id: 2, name: "Toddlers", until_months: 36, capacity: 3, children_per_teacher: 2 },
  Room { id: 3, name: "Pre-K", until_months: 60, capacity: 4, children_per_teacher: 3 },
]

// A child who has been enrolled since the first Monday of 2027.
pub fn enrolled(name: Str, birthday: Str, pattern: Str = "MTWTF") -> Child {
  Child {
    name,
    birthday: day(birthday),
    start: day("2027-01-04"),
    weekdays: days(pattern),
    is_enrolled: true,
  }
}

pub fn waiting(name: Str, birthday: Str, pattern: Str = "MTWTF") -> Child {
  Child { ..enrolled(name, birthday, pattern), is_enrolled: false }
}

// Each change is a date after a + that starts its weekday, or a - that stops it.
pub fn planning(take child: Child, changes: Str) -> Child {
  for change in changes.words() { child.planned[day(change[1..])] = change[0] == '+' }
  child
}

// For `planning`, a child stops coming on July 1, and for a summer away is back on August 16.
pub const leaving = "-2027-07-01 -2027-07-02 -2027-07-05 -2027-07-06 -2027-07-07"
pub const summer = "{leaving} +2027-08-16 +2027-08-17 +2027-08-18 +2027-08-19 +2027-08-20"

// The children get the ids 1, 2, 3 and so on.
pub fn school(children: [Child]) -> Roster {
  var roster = Roster(3, rooms)
  for child in children { roster.add(child) }
  roster
}
