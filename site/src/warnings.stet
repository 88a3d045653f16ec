// What it means for a warning of an overflow to be right. There are two rules, and neither follows
// from the other:
//
// - `is_true_warning` is for a trial, which promises a family a place. So it covers every day, even
//   one that has passed. A trial keeps the rooms and changes one child, so a room is known by its
//   position, and two can't tie.
// - `is_first_overflow` is for any other edit. That may change the rooms or several children, so a
//   room is known by its id, and the youngest wins a tie. It only covers the days from today on.
import ./calendar { Day }
import ./forecast { Load }
import ./roster { Roster }

// How many of a room's children have no place.
spec fn excess(roster: Roster, room: Size, day: Day) -> Int {
  max(0, roster.heads(room, day) - (roster.rooms.get(room)?.capacity else 0))
}

pub spec fn is_further_over(before: Roster, after: Roster, room: Size, day: Day) -> Bool {
  excess(after, room, day) > excess(before, room, day)
}

// With no warning, no room is further over its places on any day. A warning names the first day
// that one is, and that room.
pub spec fn is_true_warning(before: Roster, after: Roster, warning: Load?) -> Bool {
  (if warning is some(load) { is_further_over(before, after, load.room, load.day) } else { true })
    and every room: Size {
      every day: Day {
        if is_further_over(before, after, room, day) { warning is some(load) and load.day <= day }
      }
    }
}

// A room is the same one if it has the same id, wherever it now stands. A new one had no excess.
pub spec fn has_got_worse(before: Roster, after: Roster, room: Size, day: Day) -> Bool {
  id = after.rooms.get(room)?.id else return false
  was = before.rooms.find_where(it => it.id == id) else return excess(after, room, day) > 0
  excess(after, room, day) > excess(before, was, day)
}

// With no warning, no room is further over its places from `today` on. A warning names the first
// day that one is, and the youngest such room.
pub spec fn is_first_overflow(before: Roster, after: Roster, today: Day, warning: Load?) -> Bool {
  (warning is not some(named)
      or (today <= named.day and has_got_worse(before, after, named.room, named.day)))
    and every room: Size {
      every day: Day {
        if today <= day and has_got_worse(before, after, room, day) {
          warning is some(load) and (load.day < day or (load.day == day and load.room <= room))
        }
      }
    }
}
