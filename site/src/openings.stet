// Whether there's a place for one more child, and for how long.
import ./calendar { Day, Weekday }
import ./changes
import ./child { Child }
import ./forecast { Forecast, Load }
import ./roster { Roster }
import ./schedule { Schedule }

// A week's gap between one child's move and the next one's arrival is no use to a family.
const shortest_opening_days = 28

// The spare places that the director has selected in one room's heading.
pub data Opening { room: Size, weekdays: List<Weekday> }

// The child mustn't have outgrown the room by the first day that they'd really come, either.
pub fn is_right_age(child: Child, roster: Roster, room: Size, day: Day) -> Bool {
  schedule = child.schedule(roster.rooms)
  start = max(day, child.start)
  first_visit = child.weekdays.map(weekday => weekday.on_or_after(start)).min() else start
  day >= changes.old_enough_from(child, roster)
    and Schedule { ..schedule, start: day }.room_on(day) == room
    and schedule.room_on(first_visit) == room
}

// Whether a waiting child is the room's age on `day`, wants each of the selected weekdays, and
// wants none that's full in the week from `day`.
pub fn Opening.fits(self, child: Child, roster: Roster, forecast: Forecast, day: Day) -> Bool {
  require @room < forecast.rooms.size

  // Nobody is offered a place that would overflow the room that week.
  claim if result {
    not child.is_enrolled and every date: Day {
      if day <= date < day + 7
          and calendar.weekday_of(date) is some(weekday)
          and child.weekdays.has(weekday) {
        forecast.heads(@room, date) < forecast.rooms[@room].capacity
      }
    }
  }

  not child.is_enrolled
    and is_right_age(child, roster, @room, day)
    and @weekdays.all(weekday => child.weekdays.has(weekday))
    and child.weekdays.all(weekday => forecast.load(@room, weekday.on_or_after(day)).spare > 0)
}

// The first of the selected weekdays, from `from` on, that has no spare place.
pub fn Opening.next_full_day(self, forecast: Forecast, from: Day) -> Day? {
  // Once every child has left, each week is like the last.
  for day in from..forecast.end(from) + 7 {
    weekday = calendar.weekday_of(day) else continue
    if @weekdays.has(weekday) and forecast.load(@room, day).spare <= 0 { return day }
  }

  none
}

// When the selected weekdays next open up for long enough to offer. That's `day` if it will do,
// and otherwise a Monday.
pub fn Opening.first_free(self, forecast: Forecast, day: Day) -> Day? {
  if forecast.rooms[@room].capacity == 0 { return none }
  var start = day
  while @next_full_day(forecast, start) is some(full) and full < start + shortest_opening_days {
    start = Weekday.monday.on_or_after(full + 1)
  }

  start
}

// Wherever this schedule goes on `day`, there's a place for one more.
spec fn has_place(forecast: Forecast, extra: Schedule, day: Day) -> Bool {
  every room in 0..forecast.rooms.size {
    if extra.is_in(room, day) { forecast.heads(room, day) < forecast.rooms[room].capacity }
  }
}

// The room that this schedule comes to on `day`, if it has no place left.
fn full_room(forecast: Forecast, extra: Schedule, day: Day) -> Load? {
  claim (result is none) == has_place(forecast, extra, day)

  if not extra.comes_on(day) { return none }
  load = forecast.load(try extra.room_on(day), day)
  if load.spare > 0 { none } else { load }
}

// The first day that a child's new schedule takes them to a full room. If the forecast already
// counts them on the same weekdays, `counted` says where, and they don't need a second place there.
pub fn first_clash(forecast: Forecast, extra: Schedule, counted: Schedule? = none) -> Load? {
  claim every day: Day {
    if day < (result?.day else day + 1) { not clashes(forecast, extra, counted, day) }
  }

  claim if result is some(load) {
    extra.is_in(load.room, load.day) and clashes(forecast, extra, counted, load.day)
  }

  for day in extra.start..extra.end() {
    if counted?.room_on(day) == extra.room_on(day) { continue }
    if full_room(forecast, extra, day) is some(load) { return load }
  }

  none
}

pub spec fn clashes(forecast: Forecast, extra: Schedule, counted: Schedule?, day: Day) -> Bool {
  counted?.room_on(day) != extra.room_on(day) and not has_place(forecast, extra, day)
}

// The earliest start from which an extra child overflows no room, all the way through the school.
// That's their own start if it will do, and otherwise a Monday.
pub fn first_lasting_start(forecast: Forecast, extra: Schedule) -> Day? {
  claim if result is some(day) {
    every later in day..extra.end() { has_place(forecast, extra, later) }
  }

  var start = extra.start
  for day in reverse extra.start..extra.end() {
    if full_room(forecast, extra, day) is not none {
      start = Weekday.monday.on_or_after(day + 1)
      break
    }
  }

  if start < extra.end() { start } else { none }
}
