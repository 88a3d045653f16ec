// Taking a change back by hand gives the child as they were, and so the same counts.
import ./calendar { Day, EnteredDay, Weekday }
import ./changes { current_stay, held_back, in_room, skips_a_chosen_date, with_last_day, with_move }
import ./child { Child }
import ./plan
import ./room { Room }
import ./roster { Roster, are_in_order }
import ./weekday_edits

// `==` ignores the order in which the dates were set, and so do the counts.
pub proof fn equal_children_count_alike(child: Child, other: Child, rooms: [Room], day: Day) {
  require child == other
  claim changes.is_in_same_room(child, other, rooms, day)
}

// The child is put back on the waiting list.
pub proof fn an_enrollment_is_taken_back(child: Child, roster: Roster, day: Day, today: Day) {
  require not child.is_enrolled and child.birthday <= child.start
  claim if changes.enrolled_from(child, roster, day) returns enrolled {
    changes.back_to_waiting(enrolled, today) == Child { ..child, asked_start: none }
  }
}

// The same cell is toggled again. The child then takes the same places from today on.
pub proof fn a_toggle_is_taken_back(
  child: Child,
  rooms: [Room],
  today: Day,
  day: Day,
  weekday: Weekday,
  room: Size,
  date: Day,
) {
  require today <= day and today <= date
  claim if weekday_edits.toggled(child, today, day, weekday) returns once
      and weekday_edits.toggled(once, today, day, weekday) returns twice {
    twice.takes_a_place(rooms, room, date) == child.takes_a_place(rooms, room, date)
  }

  if weekday_edits.toggled(child, today, day, weekday) returns once
      and weekday_edits.toggled(once, today, day, weekday) returns twice
      and child.cell_date(weekday, day) returns from {
    prove once.cell_date(weekday, day) == from and plan.holds_on(child.planned, from, from)

    // Later changes stay, so the second toggle reaches just as far as the first.
    prove plan.holds_on(once.planned, from, date) == plan.holds_on(child.planned, from, date)
    if child.is_enrolled and date >= child.start {
      if plan.holds_on(child.planned, from, date) {
        prove child.wants(date) == child.wants(from)
        prove twice.wants(date) == child.wants(from)
      }
    }

    weekday_edits.rooms_are_kept(child, twice, rooms)
  }
}

// The former last day is typed again, or the field is blanked if there was none.
pub proof fn a_last_day_is_taken_back(child: Child, last_day: Day?) {
  require child.start <= (child.last_day else child.start)
  claim if with_last_day(child, last_day) returns changed {
    with_last_day(changed, child.last_day) == child
  }
}

// The date of the child's next move, if that was set by hand.
spec fn chosen_date(child: Child, rooms: [Room], day: Day) -> EnteredDay? {
  stay = try child.schedule(rooms).stay_at(day)
  child.chosen_moves.get(rooms[stay.room].id)
}

// If just the next move's date was changed, setting that date again gives the child as they were.
proof fn one_date_is_put_back(child: Child, changed: Child, rooms: [Room], day: Day, room: Size) {
  require room < rooms.size and changed.schedule(rooms).stay_at(day)?.room == room
  require identical(changed, Child { ..child, chosen_moves: changed.chosen_moves })
  require every id: Int {
    id == rooms[room].id or changed.chosen_moves.get(id) == child.chosen_moves.get(id)
  }

  spec former = child.chosen_moves.get(rooms[room].id)
  claim if with_move(changed, rooms, day, former) returns back {
    (former is none and skips_a_chosen_date(changed, rooms, day)) or back == child
  }

  if with_move(changed, rooms, day, former) returns back
      and not (former is none and skips_a_chosen_date(changed, rooms, day)) {
    prove every id: Int { back.chosen_moves.get(id) == child.chosen_moves.get(id) }
  }
}

// The former date is typed again, or Delete is pressed if it was the usual one. The exception is
// that Delete also clears a skipped room's date.
pub proof fn a_move_is_taken_back(child: Child, rooms: [Room], day: Day, move: Day) {
  require are_in_order(rooms) and day < move

  spec former = chosen_date(child, rooms, day)
  claim if with_move(child, rooms, day, move) returns changed {
    not (with_move(changed, rooms, day, former) fails)
  }

  claim if with_move(child, rooms, day, move) returns changed
      and with_move(changed, rooms, day, former) returns back {
    back == child or (former is none and skips_a_chosen_date(changed, rooms, day))
  }

  // The child is still in the same room on the table's date.
  if with_move(child, rooms, day, move) returns changed {
    prove current_stay(changed, rooms, day).room == current_stay(child, rooms, day).room
    prove current_stay(changed, rooms, day).from <= max(day, child.start)
    one_date_is_put_back(child, changed, rooms, day, current_stay(child, rooms, day).room)
  }
}

pub proof fn a_hold_is_taken_back(child: Child, rooms: [Room], day: Day) {
  require are_in_order(rooms)

  spec former = chosen_date(child, rooms, day)
  claim if held_back(child, rooms, day) returns held {
    not (with_move(held, rooms, day, former) fails)
  }

  claim if held_back(child, rooms, day) returns held
      and with_move(held, rooms, day, former) returns back {
    back == child or (former is none and skips_a_chosen_date(held, rooms, day))
  }

  if current_stay(child, rooms, day) returns stay {
    a_move_is_taken_back(child, rooms, day, calendar.plus_months(stay.until, 1))
  }
}

// The former room is chosen again. A chosen room replaces the dates that were set by hand for the
// rooms that it skips, so this supposes that there were none. It also supposes that the child
// hadn't outgrown the older room, since the month that they'd get there looks like any typed date.
pub proof fn an_older_room_is_taken_back(
  child: Child,
  rooms: [Room],
  day: Day,
  former: Size,
  older: Size,
) {
  require are_in_order(rooms) and former < older < rooms.size
  require child.belongs_to(rooms, former, max(day, child.start))
  require every room in rooms[former..] { not child.chosen_moves.has(room.id) }
  require max(day, child.start) < child.leaves(rooms, older)
  claim if in_room(child, rooms, day, older) returns moved {
    not (in_room(moved, rooms, day, former) fails)
  }

  claim if in_room(child, rooms, day, older) returns moved
      and in_room(moved, rooms, day, former) returns back {
    back == child
  }

  if in_room(child, rooms, day, older) returns moved {
    prove moved.chosen_moves.get(rooms[former].id) == max(day, child.start)
    prove if in_room(moved, rooms, day, former) returns back {
      every room in rooms {
        back.chosen_moves.get(room.id) == child.chosen_moves.get(room.id)
      }
    }

    prove if in_room(moved, rooms, day, former) returns back {
      every id: Int { back.chosen_moves.get(id) == child.chosen_moves.get(id) }
    }
  }
}

// Delete is pressed on the month that the child was given in the younger room. That choice drops
// the past moves that were set by hand from that room on, so this supposes that there were none.
pub proof fn a_younger_room_is_taken_back(
  child: Child,
  rooms: [Room],
  day: Day,
  former: Size,
  younger: Size,
) {
  require are_in_order(rooms) and younger < former < rooms.size
  require child.belongs_to(rooms, former, max(day, child.start))
  require every room in rooms[younger..] {
    child.move_from(room) > max(day, child.start) or not child.chosen_moves.has(room.id)
  }

  claim if in_room(child, rooms, day, younger) returns moved {
    not (with_move(moved, rooms, day, none) fails)
  }

  claim if in_room(child, rooms, day, younger) returns moved
      and with_move(moved, rooms, day, none) returns back {
    back == child or skips_a_chosen_date(moved, rooms, day)
  }

  if in_room(child, rooms, day, younger) returns moved {
    prove every id: Int {
      id == rooms[younger].id or moved.chosen_moves.get(id) == child.chosen_moves.get(id)
    }

    if current_stay(moved, rooms, day) returns stay {
      prove stay.room == younger
      one_date_is_put_back(child, moved, rooms, day, younger)
    }
  }
}
