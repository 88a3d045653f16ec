// Holding a child back, and enrolling one. The warning and the roster that it's about are made
// together, so the bar can show the one before the other is saved.
import ./calendar { Day }
import ./changes { Refusal }
import ./child { Child }
import ./forecast { Forecast, Load }
import ./openings
import ./roster { Roster }
import ./schedule { Stay }

// A change to one child, the roster that it gives, and the first day that it overflows a room.
pub type Trial {
  pub readonly before: Roster,
  pub readonly after: Roster,
  pub readonly child: Child,
  pub readonly stay: Stay,
  pub readonly clash: Load?,
}
  claim is_true_warning(@before, @after, @clash)

// How many of a room's children have no place.
spec fn excess(roster: Roster, room: Size, day: Day) -> Int {
  max(0, roster.heads(room, day) - (roster.rooms.get(room)?.capacity else 0))
}

pub spec fn is_further_over(before: Roster, after: Roster, room: Size, day: Day) -> Bool {
  excess(after, room, day) > excess(before, room, day)
}

// With no warning, no room is further over its places on any day. A warning names the first day
// that one is, and that room.
pub spec fn is_true_warning(before: Roster, after: Roster, warning: Load?) -> Bool {
  (if warning is some(load) { is_further_over(before, after, load.room, load.day) } else { true })
    and every room: Size {
      every day: Day {
        if is_further_over(before, after, room, day) { warning is some(load) and load.day <= day }
      }
    }
}

pub fn try_holding_back(roster: Roster, id: Int, day: Day) -> Trial {
  claim if succeeds { identical(result.before, roster) }
  claim if succeeds {
    roster.child(id) is some(child)
      and identical(result.child, changes.held_back(child, roster.rooms, day))
      and changes_only(roster, result.after, result.child)
  }

  child = roster.child(id) else fail Refusal.not_enrolled
  if not child.is_enrolled { fail Refusal.not_enrolled }
  try_replacing(roster, child, changes.held_back(child, roster.rooms, day), day)
}

pub fn try_enrolling(roster: Roster, id: Int, day: Day) -> Trial {
  claim if succeeds { identical(result.before, roster) }
  claim if succeeds {
    roster.child(id) is some(child)
      and identical(result.child, changes.enrolled_from(child, roster, day))
      and changes_only(roster, result.after, result.child)
  }

  child = roster.child(id) else fail Refusal.not_waiting
  if child.is_enrolled { fail Refusal.not_waiting }
  try_replacing(roster, child, changes.enrolled_from(child, roster, day), day)
}

spec fn changes_only(before: Roster, after: Roster, changed: Child) -> Bool {
  after.rooms == before.rooms
    and after.children.size == before.children.size
    and every i, child in before.children {
      after.children[i] == if child.id == changed.id { changed } else { child }
    }
}

fn try_replacing(roster: Roster, child: Child, changed: Child, day: Day) -> Trial {
  proved require roster.child(changed.id) is some(saved) and identical(saved, child)
  proved require changed.is_enrolled and changed.weekdays == child.weekdays
  claim if succeeds { changes_only(roster, result.after, changed) }

  counted = if child.is_enrolled { some(child.schedule(roster.rooms)) } else { none }
  (forecast, schedule) = (Forecast(roster), changed.schedule(roster.rooms))
  clash = openings.first_clash(forecast, schedule, counted: counted)
  var after = copy roster
  after.update(changed)
  prove every room: Size {
    every date: Day {
      is_further_over(roster, after, room, date)
        == (schedule.is_in(room, date) and openings.clashes(forecast, schedule, counted, date))
    }
  }

  Trial {
    before: roster,
    after,
    child: changed,
    stay: changes.current_stay(changed, roster.rooms, day),
    clash,
  }
}
