// The changes that the director can make to a child's dates. Each returns the child as changed, so
// it can also be tried without being saved. `day` is the date that the table is set to.
import ./calendar { Day, EnteredDay, Weekday }
import ./child { Child }
import ./refusal { Refusal }
import ./room { Room }
import ./roster { Roster }
import ./schedule { Stay }

pub fn entered(day: Day) -> EnteredDay { EnteredDay.of(day) else fail Refusal.out_of_range }

pub fn current_stay(child: Child, rooms: [Room], day: Day) -> Stay {
  child.schedule(rooms).stay_at(day) else fail Refusal.has_left
}

pub fn with_dates(
  take child: Child,
  birthday: EnteredDay,
  start: EnteredDay,
  last_day: EnteredDay?,
) -> Child {
  claim succeeds == (birthday <= start <= (last_day else start))
  claim if succeeds {
    identical(result, Child { ..old child, birthday, start, last_day })
  }

  if start < birthday { fail Refusal.starts_before_birth }
  if last_day is some(last) and last < start { fail Refusal.ends_before_start }
  Child { ..child, birthday, start, last_day }
}

// A last day that comes after the child would have left keeps them in the oldest room until then.
pub fn with_last_day(child: Child, last_day: Day?) -> Child {
  // Nothing else changes, so blanking a last day gives back the child as they were without one.
  claim if succeeds {
    result.last_day == last_day and identical(result, Child { ..child, last_day: result.last_day })
  }

  claim succeeds
    == (child.birthday <= child.start
      and if last_day is some(last) { child.start <= last and EnteredDay.of(last) is not none })

  with_dates(child, child.birthday, child.start, last_day.map(day => entered(day)))
}

spec fn only_moves_differ(before: Child, after: Child) -> Bool {
  identical(after, Child { ..before, chosen_moves: after.chosen_moves })
}

pub spec fn is_in_same_room(before: Child, after: Child, rooms: [Room], day: Day) -> Bool {
  every room in 0..rooms.size {
    before.belongs_to(rooms, room, day) == after.belongs_to(rooms, room, day)
  }
}

// A move has to fall after the child's first day in the room, and can't contradict a last day.
spec fn can_move(child: Child, rooms: [Room], day: Day, move: Day?) -> Bool {
  stay = child.schedule(rooms).stay_at(day) else return false
  if child.last_day is not none and stay.room == rooms.size - 1 { return false }
  date = move else return true
  stay.from < date
    and EnteredDay.of(date) is not none
    and min(stay.until, date) <= (child.last_day else date)
}

// The move out of `room` takes the child straight past the room at `position`. A child who has a
// last day never skips the oldest room.
pub spec fn skips(child: Child, rooms: [Room], room: Size, position: Size) -> Bool {
  room < position < rooms.size
    and (position < rooms.size - 1 or child.last_day is none)
    and every between in room + 1..=position {
      child.move_from(rooms[between]) <= child.move_from(rooms[room])
    }
}

// The child's next move skips a room whose date was set by hand, which Delete would also restore.
pub spec fn skips_a_chosen_date(child: Child, rooms: [Room], day: Day) -> Bool {
  stay = child.schedule(rooms).stay_at(day) else return false
  any position, other in rooms {
    skips(child, rooms, stay.room, position) and child.chosen_moves.has(other.id)
  }
}

// The room that the child goes to from `room`, or the number of rooms if they leave the school.
fn next_room(child: Child, rooms: [Room], room: Size) -> Size {
  require room < rooms.size
  claim room < result <= rooms.size
  claim every position: Size {
    skips(child, rooms, room, position) == (room < position < result)
  }

  for next in room + 1..rooms.size {
    if child.move_from(rooms[next]) > child.move_from(rooms[room]) { return next }
    if next == rooms.size - 1 and child.last_day is not none { return next }
  }

  rooms.size
}

// Sets when the child leaves the room that they're in on `day`. None restores the usual date, and
// those of the rooms that this move skipped.
pub fn with_move(take child: Child, rooms: [Room], day: Day, move: Day?) -> Child {
  claim succeeds == can_move(old child, rooms, day, move)
  claim if succeeds { only_moves_differ(old child, result) }

  // That room gets the date, and every other room keeps its own, unless it's restored too.
  claim if succeeds {
    moved = current_stay(old child, rooms, day).room
    every id: Int {
      if id == rooms[moved].id
          or (move is none and any position, other in rooms {
            other.id == id and skips(old child, rooms, moved, position)
          }) {
        result.chosen_moves.get(id) == move
      } else {
        result.chosen_moves.get(id) == (old child).chosen_moves.get(id)
      }
    }
  }

  claim if succeeds and roster.are_in_order(rooms) {
    moved = current_stay(old child, rooms, day).room
    every position, other in rooms {
      position == moved
        or (move is none and skips(old child, rooms, moved, position))
        or result.move_from(other) == (old child).move_from(other)
    }
  }

  // Restoring a move leaves no room on the way to the next one with a date that was set by hand.
  claim if succeeds and move is none {
    stay = current_stay(old child, rooms, day)
    every position in stay.room..((old child).schedule(rooms).room_on(stay.until) else stay.room) {
      not result.chosen_moves.has(rooms[position].id)
    }
  }

  // Unless another room's date is restored, the child's room changes only on the days between the
  // old date and the new one.
  claim if succeeds
      and roster.are_in_order(rooms)
      and (move is not none or not skips_a_chosen_date(old child, rooms, day)) {
    moved = rooms[current_stay(old child, rooms, day).room]
    (was, now) = ((old child).move_from(moved), result.move_from(moved))
    every date: Day {
      min(was, now) <= date < max(was, now) or is_in_same_room(old child, result, rooms, date)
    }
  }

  stay = current_stay(child, rooms, day)
  if child.last_day is some(last) and stay.room == rooms.size - 1 {
    fail Refusal.set_by_last_day(last)
  }

  room = rooms[stay.room]
  chosen = move else {
    restored = rooms[stay.room..next_room(child, rooms, stay.room)]
    child.chosen_moves.retain((id, _) => not restored.any(it => it.id == id))
    return child
  }

  if chosen <= stay.from { fail Refusal.before_arrival(stay.from) }
  if child.last_day is some(last) and stay.until > last and chosen > last {
    fail Refusal.after_last_day(last)
  }

  child.chosen_moves[room.id] = entered(chosen)
  child
}

// Keeps the child one calendar month longer in the room that they're in on `day`.
pub fn held_back(child: Child, rooms: [Room], day: Day) -> Child {
  claim if succeeds { only_moves_differ(child, result) }

  // They're in that room for the month, or up to their last day, and no other day changes.
  claim if succeeds and roster.are_in_order(rooms) {
    stay = current_stay(child, rooms, day)
    every date: Day {
      if stay.until <= date < calendar.plus_months(stay.until, 1)
          and date <= (child.last_day else date) {
        result.belongs_to(rooms, stay.room, date)
      } else {
        is_in_same_room(child, result, rooms, date)
      }
    }
  }

  stay = current_stay(child, rooms, day)
  move = calendar.plus_months(stay.until, 1)
  held = with_move(child, rooms, day, move)
  prove stay.until == child.move_from(rooms[stay.room]) and move == held.move_from(rooms[stay.room])
  held
}

// The date that's set by hand for the room at `position`, once `room` is chosen for `day`.
spec fn date_after_choosing(
  child: Child,
  rooms: [Room],
  day: Day,
  room: Size,
  position: Size,
) -> Day? {
  require room < rooms.size and position < rooms.size

  has_left = child.move_from(rooms[position]) <= day
  if position < room and not has_left { return day }
  if position >= room and child.leaves(rooms, room) <= day {
    has_outgrown = rooms[room].usual_move(child.birthday) <= day
    if position == room and has_outgrown { return calendar.plus_months(day, 1) }
    if has_left { return none }
  }

  child.chosen_moves.get(rooms[position].id)
}

// Sets the child's moves so that they're in this room on `day`, or on their first day if that's
// later. A child who has outgrown the room gets a month there.
pub fn in_room(take child: Child, rooms: [Room], day: Day, room: Size) -> Child {
  require room < rooms.size
  spec before = old child
  spec first = max(day, before.start)
  claim if succeeds { only_moves_differ(before, result) }
  claim if succeeds and roster.are_in_order(rooms) { result.belongs_to(rooms, room, first) }

  // Moving up changes no earlier day, nor any from when they'd have reached that room anyway.
  claim if succeeds and roster.are_in_order(rooms) and first < before.leaves(rooms, room) {
    every date: Day {
      if date < first or every younger in 0..room { before.move_from(rooms[younger]) <= date } {
        is_in_same_room(before, result, rooms, date)
      }
    }
  }

  // A child who's moved down still has every older room ahead of them that they haven't outgrown.
  claim if succeeds and roster.are_in_order(rooms) and before.leaves(rooms, room) <= first {
    every position, older in rooms {
      if position > room and first < older.usual_move(before.birthday) {
        first < result.move_from(older)
      }
    }
  }

  // A date only changes if it's in the way. So a past move out of a younger room is kept, and so is
  // a move that's still to come out of this room or an older one.
  claim if succeeds and roster.are_in_order(rooms) {
    every position, other in rooms {
      if (position < room) == (before.move_from(other) <= first) {
        result.chosen_moves.get(other.id) == before.chosen_moves.get(other.id)
      }
    }
  }

  claim if succeeds and roster.are_in_order(rooms) {
    every position, other in rooms {
      result.chosen_moves.get(other.id) == date_after_choosing(before, rooms, first, room, position)
    }
  }

  claim if succeeds {
    every id: Int {
      (any other in rooms { other.id == id })
        or result.chosen_moves.get(id) == before.chosen_moves.get(id)
    }
  }

  // A room that they haven't outgrown is never refused to a child who's still at the school.
  claim if fails {
    EnteredDay.of(first) is none
      or first > (before.last_day else first)
      or first >= rooms[room].usual_move(before.birthday)
  }

  from = max(day, child.start)
  if child.last_day is some(last) and last < from { fail Refusal.after_last_day(last) }
  for at, younger in rooms[..room] {
    invariant only_moves_differ(before, child)
    invariant if roster.are_in_order(rooms) {
      every i, other in rooms {
        if i < at and before.move_from(other) > from {
          child.chosen_moves.get(other.id) == from
        } else {
          child.chosen_moves.get(other.id) == before.chosen_moves.get(other.id)
        }
      }
    }

    if child.move_from(younger) > from { child.chosen_moves[younger.id] = entered(from) }
  }

  if child.leaves(rooms, room) > from { return child }

  // The child has gone past this room, and may have jumped the older ones too.
  spec raised = child
  for at, skipped in rooms[room..] {
    invariant only_moves_differ(before, child)
    invariant if roster.are_in_order(rooms) {
      every i, other in rooms {
        if room <= i < room + at and raised.move_from(other) <= from {
          child.chosen_moves.get(other.id) is none
        } else {
          child.chosen_moves.get(other.id) == raised.chosen_moves.get(other.id)
        }
      }
    }

    if child.move_from(skipped) <= from { _ = child.chosen_moves.swap_remove(skipped.id) }
  }

  if rooms[room].usual_move(child.birthday) <= from {
    child.chosen_moves[rooms[room].id] = entered(calendar.plus_months(from, 1))
  }

  child
}

pub fn old_enough_from(child: Child, roster: Roster) -> Day {
  calendar.plus_months(child.birthday, roster.youngest_months)
}

spec fn may_start(child: Child, roster: Roster, day: Day) -> Bool {
  day >= child.start
    and day >= calendar.plus_months(child.birthday, roster.youngest_months)
    and calendar.weekday_of(day) is not none
}

// A child starts on `day`, or later if the family asked for later or the baby is too young.
pub fn first_day(child: Child, roster: Roster, day: Day) -> Day {
  claim day <= result and may_start(child, roster, result)
  claim every earlier in day..result { not may_start(child, roster, earlier) }

  calendar.school_day_on_or_after(max(max(day, child.start), old_enough_from(child, roster)))
}

pub fn enrolled_from(child: Child, roster: Roster, day: Day) -> Child {
  claim if succeeds {
    result.is_enrolled and result.start >= day and result.start >= child.start
  }

  claim if succeeds {
    result.start == first_day(child, roster, day) and identical(result, Child {
      ..child,
      is_enrolled: true,
      start: result.start,
      asked_start: child.start,
    })
  }

  start = entered(first_day(child, roster, day))
  Child {
    ..with_dates(child, child.birthday, start, child.last_day),
    is_enrolled: true,
    asked_start: child.start,
  }
}

// The child gets back the start that they had while waiting, unless their birthday or last day has
// since been moved past it. They keep the weekdays that their row shows today, for every date.
pub fn back_to_waiting(child: Child, today: Day) -> Child {
  claim identical(result, Child {
    ..child,
    is_enrolled: false,
    start: result.start,
    asked_start: none,
    weekdays: child.weekdays_at(today),
    planned: Map(),
  })

  claim result.start == child.start or result.start == child.asked_start

  // Every edit of a row is refused while its dates are out of order.
  claim if child.birthday <= child.start <= (child.last_day else child.start) {
    result.birthday <= result.start <= (result.last_day else result.start)
  }

  waiting = Child {
    ..child,
    is_enrolled: false,
    asked_start: none,
    weekdays: child.weekdays_at(today),
    planned: Map(),
  }

  asked = child.asked_start else return waiting
  with_dates(waiting, child.birthday, asked, child.last_day) catch _ { waiting }
}
