// One child's way through the rooms. A room is known here by its position, youngest first.
//
// A child's room is never stored. It's the youngest one that the child hasn't yet left, so no
// choice of dates can put a child in two rooms, or leave a gap between one and the next.
import ./calendar { Day, Weekday }
import ./plan { Plan }

// `moves` has, for each room, the first day that the child is no longer in it.
pub data Schedule { weekdays: List<Weekday>, planned: Plan, start: Day, moves: List<Day> }

pub spec fn Schedule.belongs_to(self, room: Int, day: Day) -> Bool {
  0 <= room < @moves.size
    and @start <= day < @moves[room]
    and every younger in 0..room { @moves[younger] <= day }
}

// Returns none before the child starts, and once the child has left the school.
pub fn Schedule.room_on(self, day: Day) -> Size? {
  claim (result is not none) == (@start <= day and any move in @moves { day < move })
  claim every room: Size { @belongs_to(room, day) == (result == room) }

  if day < @start { return none }
  @moves.find_where(move => day < move)
}

pub fn Schedule.comes_on(self, day: Day) -> Bool { plan.comes_on(@weekdays, @planned, day) }

// The first of the child's weekdays from `from` on, or none if they have no more.
pub fn Schedule.first_visit(self, from: Day) -> Day? {
  claim if result is some(visit) { from <= visit and @comes_on(visit) }
  claim every day: Day {
    if from <= day < (result else day + 1) { not @comes_on(day) }
  }

  plan.first_visit(@weekdays, @planned, from)
}

pub fn Schedule.is_in(self, room: Size, day: Day) -> Bool {
  claim result == (@belongs_to(room, day) and @comes_on(day))

  @room_on(day) == room and @comes_on(day)
}

// The first day that the child has left the school.
pub fn Schedule.end(self) -> Day {
  claim every day: Day { (@room_on(day) is not none) == (@start <= day < result) }

  max(@start, @moves.max() else @start)
}

// The days from `from` up to but not including `until`, in one room.
pub data Stay { key room: Size, from: Day, until: Day }

// The stay that `day` falls in, or the first one if the child starts later.
pub fn Schedule.stay_at(self, day: Day) -> Stay? {
  claim result?.room == @room_on(max(day, @start))
  claim if result is some(stay) { stay.until == @moves[stay.room] }
  claim if result is some(stay) {
    every date: Day {
      @belongs_to(stay.room, date) == (stay.from <= date < stay.until)
    }
  }

  room = try @room_on(max(day, @start))
  Stay { room, from: max(@start, @moves[..room].max() else @start), until: @moves[room] }
}

// The stays that aren't over by `day`, in order.
pub fn Schedule.stays_from(self, day: Day) -> List<Stay> {
  var stays = List<Stay>(), next = day
  while @stay_at(next) is some(stay) {
    next = stay.until
    stays.push(stay)
  }

  stays
}

// The two days are the same day of the week, and nobody's room or attendance differs.
pub spec fn are_alike(schedules: [Schedule], day: Day, other: Day) -> Bool {
  calendar.weekday_of(day) == calendar.weekday_of(other) and every it in schedules {
    it.room_on(day) == it.room_on(other) and it.comes_on(day) == it.comes_on(other)
  }
}

// From `day` to `later` the child stays in one room, and no planned change begins.
spec fn Schedule.is_steady(self, day: Day, later: Day) -> Bool {
  @room_on(day) == @room_on(later) and every date, _ in @planned { not (day < date <= later) }
}

// The first day after `day` that anyone starts, moves, changes a weekday or leaves.
fn next_change(schedules: [Schedule], day: Day) -> Day? {
  claim if result is some(next) { day < next }
  claim every later: Day {
    if day <= later < (result else later + 1) {
      every it in schedules { it.is_steady(day, later) }
    }
  }

  schedules.filter_map(it => it.next_change(day)).min()
}

fn Schedule.next_change(self, day: Day) -> Day? {
  claim if result is some(next) { day < next }
  claim every later: Day {
    if day <= later < (result else later + 1) { @is_steady(day, later) }
  }

  var next: Day? = if day < @start { @start } else { @room_on(day).map(room => @moves[room]) }
  for date, _ in @planned {
    if day < date <= (next else date) { next = date }
  }

  next
}

// Each week is like the last until someone's room or weekdays change. So a search from `from` on
// only needs the week after each of those, however many years lie between them.
pub fn days_to_search(schedules: [Schedule], from: Day) -> List<Day> {
  claim every day in result { from <= day }
  claim every later in 0..result.size {
    every earlier in 0..later { result[earlier] < result[later] }
  }

  claim every day: Day {
    if from <= day { stand_for(result, schedules, day) }
  }

  var days = List<Day>(), start = from
  loop {
    // Each day so far has one in the list that's like it.
    invariant every day: Day {
      if from <= day < start { stand_for(days, schedules, day) }
    }

    next = next_change(schedules, start)
    spec earlier = days
    days += List.filled_by(min(7, (next else start + 7) - start), offset => start + offset)
    prove every day: Day {
      if from <= day < (next else day + 1) { stand_for(days, schedules, day) }
    } by {
      if start <= day < (next else day + 1) {
        prove days[earlier.size + (day - start) % 7] == start + (day - start) % 7
      }
    }

    start = next else return days
  }
}

spec fn stand_for(days: [Day], schedules: [Schedule], day: Day) -> Bool {
  any searched in days { searched <= day and are_alike(schedules, searched, day) }
}
