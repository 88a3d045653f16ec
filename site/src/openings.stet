// Whether there's a place for one more child, and for how long.
import ./calendar { Day, Weekday }
import ./changes
import ./child { Child }
import ./forecast { Forecast, Load }
import ./roster { Roster }
import ./schedule { Schedule }

// A week's gap between one child's move and the next one's arrival is no use to a family.
const shortest_opening_days = 28

// The spare places that the director has selected in one room's heading.
pub data Opening { room: Size, weekdays: List<Weekday> }

// Whether a child is the room's age on each of the selected days, both in the week from `day` and
// in the week that they'd start.
pub fn Opening.is_right_age(self, child: Child, roster: Roster, day: Day) -> Bool {
  claim result == every weekday in @weekdays {
    weekday.on_or_after(day) >= calendar.plus_months(child.birthday, roster.youngest_months)
      and child.is_due_in(roster.rooms, @room, weekday.on_or_after(day))
      and child.belongs_to(
        roster.rooms,
        @room,
        weekday.on_or_after(changes.first_day(child, roster, day)),
      )
  }

  schedule = child.schedule(roster.rooms)
  by_age = Schedule { ..schedule, start: changes.old_enough_from(child, roster) }
  first = changes.first_day(child, roster, day)
  @weekdays.all(
    weekday => by_age.room_on(weekday.on_or_after(day)) == @room
      and schedule.room_on(weekday.on_or_after(first)) == @room
  )
}

// Whether the selected days are free, and a waiting child of the right age wants them all, and has
// a place on every day that they want in the week that they'd start.
pub fn Opening.fits(self, child: Child, roster: Roster, forecast: Forecast, day: Day) -> Bool {
  require @room < forecast.rooms.size
  spec first = changes.first_day(child, roster, day)
  claim result
    == (not child.is_enrolled
      and @is_right_age(child, roster, day)
      and (every weekday in @weekdays {
        child.weekdays.has(weekday)
          and forecast.heads(@room, weekday.on_or_after(day)) < forecast.rooms[@room].capacity
      })
      and every date: Day {
        if first <= date < first + 7 { has_place(forecast, child.schedule(roster.rooms), date) }
      })

  not child.is_enrolled
    and @is_right_age(child, roster, day)
    and @weekdays.all(weekday => child.weekdays.has(weekday))
    and @weekdays.all(weekday => forecast.load(@room, weekday.on_or_after(day)).spare > 0)
    and has_places_for_a_week(
      forecast,
      child.schedule(roster.rooms),
      changes.first_day(child, roster, day),
    )
}

fn has_places_for_a_week(forecast: Forecast, extra: Schedule, from: Day) -> Bool {
  claim result == every day: Day {
    if from <= day < from + 7 { has_place(forecast, extra, day) }
  }

  for day in from..from + 7 {
    if full_room(forecast, extra, day) is not none { return false }
  }

  true
}

spec fn Opening.is_full_on(self, forecast: Forecast, day: Day) -> Bool {
  calendar.weekday_of(day) is some(weekday)
    and @weekdays.has(weekday)
    and @room < forecast.rooms.size
    and forecast.heads(@room, day) >= forecast.rooms[@room].capacity
}

// The first of the selected weekdays, from `from` on, that has no spare place.
pub fn Opening.next_full_day(self, forecast: Forecast, from: Day) -> Day? {
  require @room < forecast.rooms.size

  // "Free before" names the first full day, and "stays free" means that there's never one.
  claim if result is some(full) { from <= full and @is_full_on(forecast, full) }
  claim every day: Day {
    if from <= day < (result else day + 1) { not @is_full_on(forecast, day) }
  }

  for day in schedule.days_to_search(forecast.enrolled, from) {
    weekday = calendar.weekday_of(day) else continue
    if @weekdays.has(weekday) and forecast.load(@room, day).spare <= 0 { return day }
  }

  none
}

spec fn Opening.is_free_for_four_weeks(self, forecast: Forecast, from: Day) -> Bool {
  every day: Day {
    if from <= day < from + 28 { not @is_full_on(forecast, day) }
  }
}

// A family is offered the date that they asked about, or a later Monday.
pub spec fn can_be_offered(start: Day, asked: Day) -> Bool {
  start == asked or (start > asked and calendar.weekday_of(start) == :monday)
}

// When the selected weekdays next open up for long enough to offer. That's `day` if it will do,
// and otherwise a Monday.
pub fn Opening.first_free(self, forecast: Forecast, day: Day) -> Day? {
  require @room < forecast.rooms.size
  claim (result is none) == (forecast.rooms[@room].capacity == 0)
  claim if result is some(opens) {
    can_be_offered(opens, day)
      and @is_free_for_four_weeks(forecast, opens)
      and every earlier in day..opens {
        not (can_be_offered(earlier, day) and @is_free_for_four_weeks(forecast, earlier))
      }
  }

  if forecast.rooms[@room].capacity == 0 { return none }
  var start = day
  while @next_full_day(forecast, start) is some(full) and full < start + shortest_opening_days {
    start = Weekday.monday.on_or_after(full + 1)
  }

  start
}

// Wherever this schedule goes on `day`, there's a place for one more.
pub spec fn has_place(forecast: Forecast, extra: Schedule, day: Day) -> Bool {
  every room in 0..forecast.rooms.size {
    if extra.is_in(room, day) { forecast.heads(room, day) < forecast.rooms[room].capacity }
  }
}

// The room that this schedule comes to on `day`, if it has no place left.
fn full_room(forecast: Forecast, extra: Schedule, day: Day) -> Load? {
  claim (result is none) == has_place(forecast, extra, day)

  if not extra.comes_on(day) { return none }
  load = forecast.load(try extra.room_on(day), day)
  if load.spare > 0 { none } else { load }
}

// The first day that a child's new schedule takes them to a full room. If the forecast already
// counts them, `counted` says where and when, and they don't need a second place there.
pub fn first_clash(forecast: Forecast, extra: Schedule, counted: Schedule? = none) -> Load? {
  claim every day: Day {
    if day < (result?.day else day + 1) { not clashes(forecast, extra, counted, day) }
  }

  claim if result is some(load) {
    extra.is_in(load.room, load.day) and clashes(forecast, extra, counted, load.day)
  }

  for day in extra.start..extra.end() {
    if is_counted(extra, counted, day) { continue }
    if full_room(forecast, extra, day) is some(load) { return load }
  }

  none
}

pub fn last_clash(forecast: Forecast, extra: Schedule, counted: Schedule? = none) -> Day? {
  claim if result is some(last) { clashes(forecast, extra, counted, last) }
  claim every day: Day {
    if day > (result else day - 1) { not clashes(forecast, extra, counted, day) }
  }

  for day in reverse extra.start..extra.end() {
    if is_counted(extra, counted, day) { continue }
    if full_room(forecast, extra, day) is not none { return day }
  }

  none
}

fn is_counted(extra: Schedule, counted: Schedule?, day: Day) -> Bool {
  counted is some(it) and it.room_on(day) == extra.room_on(day) and it.comes_on(day)
}

pub spec fn clashes(forecast: Forecast, extra: Schedule, counted: Schedule?, day: Day) -> Bool {
  not is_counted(extra, counted, day) and not has_place(forecast, extra, day)
}

// From `start` on the child still has a day to come, and there's a place on every such day.
pub spec fn has_lasting_place(forecast: Forecast, extra: Schedule, start: Day) -> Bool {
  (any day in start..extra.end() { extra.comes_on(day) })
    and every day in start..extra.end() { has_place(forecast, extra, day) }
}

// The earliest start from which an extra child overflows no room, all the way through the school.
// That's their own start if it will do, and otherwise a Monday.
pub fn first_lasting_start(forecast: Forecast, extra: Schedule) -> Day? {
  claim if result is some(day) {
    can_be_offered(day, extra.start) and has_lasting_place(forecast, extra, day)
  }

  claim every day: Day {
    if can_be_offered(day, extra.start) and has_lasting_place(forecast, extra, day) {
      result is some(earliest) and earliest <= day
    }
  }

  start =
    last_clash(forecast, extra).map(day => Weekday.monday.on_or_after(day + 1)) else extra.start
  if (try extra.first_visit(start)) < extra.end() { start } else { none }
}
