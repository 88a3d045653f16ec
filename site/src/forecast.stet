// How full each room is on any day. A Forecast can only be made from a whole roster, so nothing
// that the table hides or shows can reach a headcount.
import ./calendar { Day }
import ./room { Room }
import ./roster { Roster }
import ./schedule { Schedule }

pub type Forecast { pub readonly rooms: List<Room>, pub readonly enrolled: List<Schedule> }

pub fn Forecast.new(roster: Roster) -> Forecast {
  claim result.rooms == roster.rooms

  // Every enrolled child is counted once, and a waiting child takes up no place.
  claim result.enrolled
    == roster.children.filter(child => child.is_enrolled).map(child => child.schedule(roster.rooms))

  claim every room: Size {
    every day: Day { result.heads(room, day) == roster.heads(room, day) }
  }

  enrolled = roster.children.filter(child => child.is_enrolled)
  schedules = enrolled.map(child => child.schedule(roster.rooms))
  prove every room: Size {
    every day: Day {
      schedules.count(it => it.belongs_to(room, day) and it.comes_on(day))
        == roster.heads(room, day)
    }
  } by {
    prove every i, child in enrolled {
      (schedules[i].belongs_to(room, day) and schedules[i].comes_on(day))
        == child.takes_a_place(roster.rooms, room, day)
    }

    prove schedules.count(it => it.belongs_to(room, day) and it.comes_on(day))
      == enrolled.count(child => child.takes_a_place(roster.rooms, room, day))
  }

  Forecast { rooms: roster.rooms, enrolled: schedules }
}

pub fn Forecast.heads(self, room: Size, day: Day) -> Size {
  claim result == @enrolled.count(it => it.belongs_to(room, day) and it.comes_on(day))

  @enrolled.count(schedule => schedule.is_in(room, day))
}

// One room on one day. `spare` is negative if the room overflows.
pub data Load { room: Size, day: Day, heads: Size, spare: Int, teachers: Int }

pub fn Forecast.load(self, room: Size, day: Day) -> Load {
  require room < @rooms.size
  claim result.heads == @heads(room, day) and result.heads + result.spare == @rooms[room].capacity
  spec ratio = @rooms[room].children_per_teacher
  claim (result.teachers - 1) * ratio < result.heads <= result.teachers * ratio

  heads = @heads(room, day)
  Load {
    room,
    day,
    heads,
    spare: @rooms[room].capacity - heads,
    teachers: @rooms[room].teachers_for(heads),
  }
}

spec fn Forecast.overflows(self, room: Size, day: Day) -> Bool {
  room < @rooms.size and @heads(room, day) > @rooms[room].capacity
}

spec fn Forecast.is_within_limits(self, day: Day) -> Bool {
  every room in 0..@rooms.size { not @overflows(room, day) }
}

fn Forecast.overflow_on(self, day: Day) -> Load? {
  claim (result is none) == @is_within_limits(day)
  claim if result is some(load) { load.day == day and @overflows(load.room, day) }

  for room in 0..@rooms.size {
    if @heads(room, day) > @rooms[room].capacity { return @load(room, day) }
  }

  none
}

// The first day from `from` on, however far ahead, that any room has more children than places.
pub fn Forecast.first_overflow(self, from: Day) -> Load? {
  claim if result is some(load) { load.day >= from and @overflows(load.room, load.day) }
  claim every day: Day {
    if from <= day and day < (result?.day else day + 1) { @is_within_limits(day) }
  }

  for day in schedule.days_to_search(@enrolled, from) {
    if @overflow_on(day) is some(load) { return load }
  }

  none
}
