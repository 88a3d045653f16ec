// One child's way through the rooms. A room is known here by its position, youngest first.
//
// A child's room is never stored. It's the youngest one that the child hasn't yet left, so no
// choice of dates can put a child in two rooms, or leave a gap between one and the next.
import ./calendar { Day, Weekday }

// `moves` has, for each room, the first day that the child is no longer in it.
pub data Schedule { weekdays: List<Weekday>, start: Day, moves: List<Day> }

pub spec fn Schedule.belongs_to(self, room: Int, day: Day) -> Bool {
  0 <= room < @moves.size
    and @start <= day < @moves[room]
    and every younger in 0..room { @moves[younger] <= day }
}

// Returns none before the child starts, and once the child has left the school.
pub fn Schedule.room_on(self, day: Day) -> Size? {
  claim (result is not none) == (@start <= day and any move in @moves { day < move })
  claim every room: Size { @belongs_to(room, day) == (result == room) }

  if day < @start { return none }
  @moves.find_where(move => day < move)
}

pub fn Schedule.comes_on(self, day: Day) -> Bool {
  calendar.weekday_of(day) is some(weekday) and @weekdays.has(weekday)
}

// The first of the child's weekdays from `from` on, or none if they have no weekdays.
pub fn Schedule.first_visit(self, from: Day) -> Day? {
  claim if result is some(visit) { from <= visit < from + 7 and @comes_on(visit) }
  claim every day: Day {
    if from <= day < (result else day + 1) { not @comes_on(day) }
  }

  for day in from..from + 7 {
    if @comes_on(day) { return day }
  }

  none
}

pub fn Schedule.is_in(self, room: Size, day: Day) -> Bool {
  claim result == (@belongs_to(room, day) and @comes_on(day))

  @room_on(day) == room and @comes_on(day)
}

// The first day that the child has left the school.
pub fn Schedule.end(self) -> Day {
  claim every day: Day { (@room_on(day) is not none) == (@start <= day < result) }

  max(@start, @moves.max() else @start)
}

// The days from `from` up to but not including `until`, in one room.
pub data Stay { key room: Size, from: Day, until: Day }

// The stay that `day` falls in, or the first one if the child starts later.
pub fn Schedule.stay_at(self, day: Day) -> Stay? {
  claim result?.room == @room_on(max(day, @start))
  claim if result is some(stay) { stay.until == @moves[stay.room] }
  claim if result is some(stay) {
    every date: Day {
      @belongs_to(stay.room, date) == (stay.from <= date < stay.until)
    }
  }

  room = try @room_on(max(day, @start))
  Stay { room, from: max(@start, @moves[..room].max() else @start), until: @moves[room] }
}

// The stays that aren't over by `day`, in order.
pub fn Schedule.stays_from(self, day: Day) -> List<Stay> {
  var stays = List<Stay>(), next = day
  while @stay_at(next) is some(stay) {
    next = stay.until
    stays.push(stay)
  }

  stays
}
