// What an edit does that the director has to be told of, from the roster before it and after it.
import ./calendar { Day, Weekday }
import ./child { Child }
import ./forecast { Forecast, Load }
import ./room { Room }
import ./roster { Roster }
import ./schedule
import ./warnings { has_got_worse, is_first_overflow }
import ./weekday_edits

pub fn new_overflow(before: Roster, after: Roster, today: Day) -> Load? {
  claim is_first_overflow(before, after, today, result)

  (was, now) = (Forecast(before), Forecast(after))
  days = days_to_compare(was, now, today)
  prove every room: Size {
    every day: Day {
      if today <= day and has_got_worse(before, after, room, day) {
        any searched in days {
          searched <= day and has_got_worse(before, after, room, searched)
        }
      }
    }
  }

  for at, day in days {
    invariant every earlier in days[..at] {
      every room: Size { not has_got_worse(before, after, room, earlier) }
    }

    for position, room in now.rooms {
      invariant every younger in 0..position { not has_got_worse(before, after, younger, day) }

      load = now.load(position, day)
      if load.spare >= 0 { continue }
      former = was.rooms.find_where(it => it.id == room.id) else return load
      if load.spare < was.load(former, day).spare { return load }
    }
  }

  none
}

// The first day from `from` up to but not including `until` that any room's headcount differs.
pub fn first_changed_count(before: Roster, after: Roster, from: Day, until: Day) -> Day? {
  require before.rooms == after.rooms
  claim if result is some(day) {
    from <= day < until and not has_same_counts(before, after, day)
  }

  claim every day in from..(result else until) { has_same_counts(before, after, day) }

  (was, now) = (Forecast(before), Forecast(after))
  days = days_to_compare(was, now, from)
  prove every day: Day {
    if from <= day and not has_same_counts(before, after, day) {
      any searched in days {
        searched <= day and not has_same_counts(before, after, searched)
      }
    }
  }

  for at, day in days {
    invariant every earlier in days[..at] { has_same_counts(before, after, earlier) }

    if day >= until { break }
    for room in 0..now.rooms.size {
      if was.heads(room, day) != now.heads(room, day) { return day }
    }
  }

  none
}

spec fn has_same_counts(before: Roster, after: Roster, day: Day) -> Bool {
  every room in 0..after.rooms.size { before.heads(room, day) == after.heads(room, day) }
}

// The enrolled children whose room on `day` would change if the school had these rooms.
pub fn regrouped(roster: Roster, rooms: [Room], day: Day) -> List<Child> {
  roster.children.filter(
    child => child.is_enrolled
      and child.room_on(roster.rooms, day)?.id != child.room_on(rooms, day)?.id
  )
}

// Whether a new birthday takes away the room that an enrolled child had on `day`, or on their first
// day if that's later.
pub fn ages_out(before: Child, after: Child, rooms: [Room], day: Day) -> Bool {
  after.is_enrolled
    and after.birthday != before.birthday
    and before.schedule(rooms).stay_at(day) is not none
    and after.schedule(rooms).stay_at(day) is none
}

pub data DatedEdit { name: Text, weekday: Weekday, from: Day, comes: Bool }

// The cells that an edit of a row has changed from a date, with the table on `day`.
pub fn dated_edits(before: Child, after: Child, today: Day, day: Day) -> List<DatedEdit> {
  if not weekday_edits.is_dated(after, today, day) { return [] }
  Weekday.all.filter_map(weekday => {
    from = after.cell_date(weekday, day)
    comes = after.comes_on(from)
    if comes == before.comes_on(from) {
      none
    } else {
      some(DatedEdit { name: after.name, weekday, from, comes })
    }
  })
}

spec fn count_alike(forecast: Forecast, day: Day, other: Day) -> Bool {
  every room: Size { forecast.heads(room, day) == forecast.heads(room, other) }
}

// Any other day from `from` on has the same counts as an earlier one of these.
fn days_to_compare(was: Forecast, now: Forecast, from: Day) -> List<Day> {
  claim every day in result { from <= day }
  claim every later in 0..result.size {
    every earlier in 0..later { result[earlier] < result[later] }
  }

  claim every day: Day {
    if from <= day {
      any searched in result {
        searched <= day and count_alike(was, searched, day) and count_alike(now, searched, day)
      }
    }
  }

  schedule.days_to_search(was.enrolled + now.enrolled, from)
}
