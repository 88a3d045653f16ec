// The changes that the director can make to a child's dates. Each returns the child as changed, so
// it can also be tried without being saved. `day` is the date that the table is set to.
import ./calendar { Day, EnteredDay, Weekday }
import ./child { Child }
import ./room { Room }
import ./roster { Roster }
import ./schedule { Stay }

pub type Refusal =
  | no_such_room
  | out_of_range
  | starts_before_birth
  | ends_before_start
  | has_left
  | before_arrival(arrival: Day)
  | after_last_day(last_day: Day)
  | set_by_last_day(last_day: Day)

pub fn entered(day: Day) -> EnteredDay { EnteredDay.of(day) else fail Refusal.out_of_range }

pub fn current_stay(child: Child, rooms: [Room], day: Day) -> Stay {
  child.schedule(rooms).stay_at(day) else fail Refusal.has_left
}

pub fn with_dates(
  take child: Child,
  birthday: EnteredDay,
  start: EnteredDay,
  last_day: EnteredDay?,
) -> Child {
  if start < birthday { fail Refusal.starts_before_birth }
  if last_day is some(last) and last < start { fail Refusal.ends_before_start }
  Child { ..child, birthday, start, last_day }
}

// A last day that comes after the child would have left keeps them in the oldest room until then.
pub fn with_last_day(child: Child, last_day: Day?) -> Child {
  // Nothing else changes, so blanking a last day gives back the child as they were without one.
  claim if succeeds {
    result.last_day == last_day and identical(result, Child { ..child, last_day: result.last_day })
  }

  claim succeeds
    == (child.birthday <= child.start
      and if last_day is some(last) { child.start <= last and EnteredDay.of(last) is not none })

  with_dates(child, child.birthday, child.start, last_day.map(day => entered(day)))
}

// Sets when the child leaves the room that they're in on `day`. None restores the usual date.
pub fn with_move(take child: Child, rooms: [Room], day: Day, move: Day?) -> Child {
  stay = current_stay(child, rooms, day)
  if child.last_day is some(last) and stay.room == rooms.size - 1 {
    fail Refusal.set_by_last_day(last)
  }

  room = rooms[stay.room]
  chosen = move else {
    _ = child.chosen_moves.swap_remove(room.id)
    return child
  }

  if chosen <= stay.from { fail Refusal.before_arrival(stay.from) }
  if child.last_day is some(last) and stay.until > last and chosen > last {
    fail Refusal.after_last_day(last)
  }

  child.chosen_moves[room.id] = entered(chosen)
  child
}

// Keeps the child one calendar month longer in the room that they're in on `day`.
pub fn held_back(child: Child, rooms: [Room], day: Day) -> Child {
  with_move(child, rooms, day, calendar.plus_months(current_stay(child, rooms, day).until, 1))
}

// Sets the child's moves so that they're in this room on `day`, or on their first day if that's
// later. A child who has outgrown the room gets a month there.
pub fn in_room(take child: Child, rooms: [Room], day: Day, room: Size) -> Child {
  from = max(day, child.start)
  if child.last_day is some(last) and last < from { fail Refusal.after_last_day(last) }
  for younger in rooms[..room] {
    if child.move_from(younger) > from { child.chosen_moves[younger.id] = entered(from) }
  }

  if child.leaves(rooms, room) > from { return child }
  target = rooms[room]
  if target.usual_move(child.birthday) > from {
    // The child was moved up early, and may have jumped the older rooms too.
    for skipped in rooms[room..] {
      if child.move_from(skipped) <= from { _ = child.chosen_moves.swap_remove(skipped.id) }
    }
  } else {
    child.chosen_moves[target.id] = entered(calendar.plus_months(from, 1))
  }

  child
}

pub fn old_enough_from(child: Child, roster: Roster) -> Day {
  calendar.plus_months(child.birthday, roster.youngest_months)
}

// Enrolls a child from `day`, or later if the family asked for later or the baby is too young.
pub fn enrolled_from(child: Child, roster: Roster, day: Day) -> Child {
  claim if succeeds {
    result.is_enrolled and result.start >= day and result.start >= child.start
  }

  earliest = max(max(day, child.start), old_enough_from(child, roster))
  start = calendar.school_day_on_or_after(earliest)
  Child { ..with_dates(child, child.birthday, entered(start), child.last_day), is_enrolled: true }
}
