// What's recorded about a child, and the schedule that follows from it.
import ./calendar { Day, EnteredDay, Weekday }
import ./room { Name, Room }
import ./schedule { Schedule }

pub data Child {
  key id: Int = 0,
  name: Name,
  birthday: EnteredDay,
  weekdays: List<Weekday>,
  is_enrolled: Bool,
  // The first day, or for a child who's waiting, the day that the family asked for.
  start: EnteredDay,
  // Without this, a child stays until they move out of the oldest room.
  last_day: EnteredDay? = none,
  // The move-up dates that the director chose, by the id of the room that the child leaves.
  chosen_moves: Map<Int, EnteredDay> = Map(),
}

pub fn Child.move_from(self, room: Room) -> Day {
  @chosen_moves.get(room.id) else room.usual_move(@birthday)
}

// For a child who's waiting, this is the schedule that enrolling would give.
pub fn Child.schedule(self, rooms: [Room]) -> Schedule {
  claim result.moves.size == rooms.size

  // With `Schedule.room_on`'s claims, this puts the child in exactly one room on each day attended.
  claim every day: Day {
    @attends(rooms, day) == (result.room_on(day) is not none and result.comes_on(day))
  }

  moves = rooms.map(room => @cut_short(@move_from(room)))
  Schedule { weekdays: @weekdays, start: @start, moves }
}

fn Child.cut_short(self, move: Day) -> Day {
  if @last_day is some(last_day) { min(move, last_day + 1) } else { move }
}

// The child has started, hasn't left or outgrown the school, and comes on that day of the week.
pub spec fn Child.attends(self, rooms: [Room], day: Day) -> Bool {
  @start <= day
    and day <= (@last_day else day)
    and (any room in rooms { day < @move_from(room) })
    and (any weekday in @weekdays { calendar.weekday_of(day) == weekday })
}
