// Taking a change back by hand gives the child as they were, and so the same counts.
import ./calendar { Day, EnteredDay }
import ./changes { current_stay, held_back, in_room, with_last_day, with_move }
import ./child { Child }
import ./room { Room }
import ./roster { Roster, are_in_order }

// `==` ignores the order in which the dates were set, and so do the counts.
pub proof fn equal_children_count_alike(child: Child, other: Child, rooms: [Room], day: Day) {
  require child == other
  claim changes.is_in_same_room(child, other, rooms, day)
}

// The child is put back on the waiting list.
pub proof fn an_enrollment_is_taken_back(child: Child, roster: Roster, day: Day) {
  require not child.is_enrolled and child.birthday <= child.start
  claim if changes.enrolled_from(child, roster, day) returns enrolled {
    changes.back_to_waiting(enrolled) == Child { ..child, asked_start: none }
  }
}

// The former last day is typed again, or the field is blanked if there was none.
pub proof fn a_last_day_is_taken_back(child: Child, last_day: Day?) {
  require child.start <= (child.last_day else child.start)
  claim if with_last_day(child, last_day) returns changed {
    with_last_day(changed, child.last_day) == child
  }
}

// The former date is typed again, or Delete is pressed if it was the usual one.
pub proof fn a_move_is_taken_back(child: Child, rooms: [Room], day: Day, move: Day) {
  require are_in_order(rooms) and day < move
  claim if with_move(child, rooms, day, move) returns changed {
    former = child.chosen_moves.get(rooms[current_stay(child, rooms, day).room].id)
    with_move(changed, rooms, day, former) == child
  }

  // The child is still in the same room on the table's date.
  if with_move(child, rooms, day, move) returns changed {
    prove current_stay(changed, rooms, day).room == current_stay(child, rooms, day).room
    prove current_stay(changed, rooms, day).from <= max(day, child.start)
  }
}

pub proof fn a_hold_is_taken_back(child: Child, rooms: [Room], day: Day) {
  require are_in_order(rooms)
  claim if held_back(child, rooms, day) returns held {
    former = child.chosen_moves.get(rooms[current_stay(child, rooms, day).room].id)
    with_move(held, rooms, day, former) == child
  }
}

// The former room is chosen again. A chosen room replaces the dates that were set by hand for the
// rooms that it skips, so this supposes that there were none. It also supposes that the child
// hadn't outgrown the older room, since the month that they'd get there looks like any typed date.
pub proof fn an_older_room_is_taken_back(
  child: Child,
  rooms: [Room],
  day: Day,
  former: Size,
  older: Size,
) {
  require are_in_order(rooms) and former < older < rooms.size
  require child.belongs_to(rooms, former, max(day, child.start))
  require every room in rooms[former..] { not child.chosen_moves.has(room.id) }
  require max(day, child.start) < child.leaves(rooms, older)
  claim if in_room(child, rooms, day, older) returns moved {
    not (in_room(moved, rooms, day, former) fails)
  }

  claim if in_room(child, rooms, day, older) returns moved
      and in_room(moved, rooms, day, former) returns back {
    back == child
  }

  if in_room(child, rooms, day, older) returns moved {
    prove moved.chosen_moves.get(rooms[former].id) == max(day, child.start)
    prove if in_room(moved, rooms, day, former) returns back {
      every room in rooms {
        back.chosen_moves.get(room.id) == child.chosen_moves.get(room.id)
      }
    }

    prove if in_room(moved, rooms, day, former) returns back {
      every id: Int { back.chosen_moves.get(id) == child.chosen_moves.get(id) }
    }
  }
}

// Delete is pressed on the month that the child was given in the younger room. That choice drops
// the past moves that were set by hand from that room on, so this supposes that there were none.
pub proof fn a_younger_room_is_taken_back(
  child: Child,
  rooms: [Room],
  day: Day,
  former: Size,
  younger: Size,
) {
  require are_in_order(rooms) and younger < former < rooms.size
  require child.belongs_to(rooms, former, max(day, child.start))
  require every room in rooms[younger..] {
    child.move_from(room) > max(day, child.start) or not child.chosen_moves.has(room.id)
  }

  claim if in_room(child, rooms, day, younger) returns moved {
    with_move(moved, rooms, day, none) == child
  }

  if in_room(child, rooms, day, younger) returns moved {
    prove every i in 0..rooms.size {
      i == younger or moved.chosen_moves.get(rooms[i].id) == child.chosen_moves.get(rooms[i].id)
    }

    prove every id: Int {
      id == rooms[younger].id or moved.chosen_moves.get(id) == child.chosen_moves.get(id)
    }
  }
}
