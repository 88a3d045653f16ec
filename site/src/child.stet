// What's recorded about a child, and the schedule that follows from it.
import ./calendar { Day, EnteredDay, Weekday }
import ./plan { Plan }
import ./room { Name, Room }
import ./schedule { Schedule }

pub data Child {
  key id: Int = 0,
  name: Name,
  birthday: EnteredDay,
  // Each of these holds until that weekday's first planned change.
  weekdays: List<Weekday>,
  planned: Plan = Map(),
  is_enrolled: Bool,
  // The first day, or for a child who's waiting, the day that the family asked for.
  start: EnteredDay,
  // The start that an enrolled child had while they were waiting, if that's on record.
  asked_start: EnteredDay? = none,
  // A child stays through this day, however old. Without it, they stay until they move out of the
  // oldest room.
  last_day: EnteredDay? = none,
  // The move-up dates that the director chose, by the id of the room that the child leaves.
  chosen_moves: Map<Int, EnteredDay> = Map(),
} where is_enrolled or planned.is_empty()

// What a child is known by while something that was opened for them waits to be saved.
pub data Identity { id: Int, name: Text, birthday: Day }

pub fn Child.identity(self) -> Identity { Identity { id: @id, name: @name, birthday: @birthday } }

pub fn Child.move_from(self, room: Room) -> Day {
  @chosen_moves.get(room.id) else room.usual_move(@birthday)
}

// For a child who's waiting, this is the schedule that enrolling would give.
pub fn Child.schedule(self, rooms: [Room]) -> Schedule {
  claim result.moves.size == rooms.size and result.start == @start and result.weekdays == @weekdays
  claim every day: Day { result.comes_on(day) == @wants(day) }
  claim every room: Size {
    every day: Day {
      result.belongs_to(room, day) == @belongs_to(rooms, room, day)
    }
  }

  // With `Schedule.room_on`'s claims, this puts the child in exactly one room on each day attended.
  claim every day: Day {
    @attends(rooms, day) == (result.room_on(day) is not none and result.comes_on(day))
  }

  moves = List.filled_by(rooms.size, room => @leaves(rooms, room))
  Schedule { weekdays: @weekdays, planned: @planned, start: @start, moves }
}

// Returns none before the child starts, and once the child has left the school.
pub fn Child.room_on(self, rooms: [Room], day: Day) -> Room? {
  rooms[try @schedule(rooms).room_on(day)]
}

// The first day that the child is no longer in this room. A last day overrides the move-up dates
// here, and isn't written into them, so that they come back when it's taken away.
pub fn Child.leaves(self, rooms: [Room], room: Size) -> Day {
  require room < rooms.size

  move = @move_from(rooms[room])
  last_day = @last_day else return move
  if room == rooms.size - 1 { last_day + 1 } else { min(move, last_day + 1) }
}

// By their age, or by the dates that were set by hand, this is the child's room on `day`. They may
// not have started yet.
pub spec fn Child.is_due_in(self, rooms: [Room], room: Int, day: Day) -> Bool {
  0 <= room < rooms.size
    and day <= (@last_day else day)
    and (every younger in 0..room { @move_from(rooms[younger]) <= day })
    and (day < @move_from(rooms[room]) or (room == rooms.size - 1 and @last_day is not none))
}

pub spec fn Child.belongs_to(self, rooms: [Room], room: Int, day: Day) -> Bool {
  @start <= day and @is_due_in(rooms, room, day)
}

// The child has started, hasn't left or outgrown the school, and comes on that day of the week.
pub spec fn Child.attends(self, rooms: [Room], day: Day) -> Bool {
  @start <= day
    and day <= (@last_day else day)
    and (any room in rooms { day < @move_from(room) or @last_day is not none })
    and @wants(day)
}

// The change that holds on `day` starts its weekday. Or that weekday has had no change, and is one
// of the child's own.
pub spec fn Child.wants(self, day: Day) -> Bool {
  opaque

  claim result == @comes_on(day)

  weekday = calendar.weekday_of(day) else return false
  if any date, _ in @planned { date <= day and calendar.weekday_of(date) == weekday } {
    any date, starts in @planned { starts and plan.holds_on(@planned, date, day) }
  } else {
    @weekdays.has(weekday)
  }
}

pub fn Child.comes_on(self, day: Day) -> Bool { plan.comes_on(@weekdays, @planned, day) }

pub fn Child.first_visit(self, from: Day) -> Day? {
  claim if result is some(visit) { from <= visit and @wants(visit) }
  claim every day: Day {
    if from <= day < (result else day + 1) { not @wants(day) }
  }

  plan.first_visit(@weekdays, @planned, from)
}

// The date that a weekday's cell is about, with the table on `day`.
pub fn Child.cell_date(self, weekday: Weekday, day: Day) -> Day {
  weekday.on_or_after(max(day, @start))
}

// The weekdays that the child's row shows, with the table on `day`.
pub fn Child.weekdays_at(self, day: Day) -> List<Weekday> {
  claim every weekday: Weekday {
    if @cell_date(weekday, day) returns date { result.has(weekday) == @wants(date) }
  }

  if @planned.is_empty() { return @weekdays }
  Weekday.all.filter(weekday => @comes_on(@cell_date(weekday, day)))
}

pub spec fn Child.takes_a_place(self, rooms: [Room], room: Int, day: Day) -> Bool {
  @is_enrolled and @belongs_to(rooms, room, day) and @wants(day)
}
