// Holding a child back, enrolling one, and changing their days. The warning and the roster that
// it's about are made together, so the page can show the one before the other is saved.
import ./calendar { Day, EnteredDay, Weekday }
import ./changes
import ./child { Child }
import ./forecast { Forecast, Load }
import ./openings
import ./refusal { Refusal }
import ./roster { Roster }
import ./schedule { Stay }
import ./warnings { is_further_over, is_true_warning }
import ./weekday_edits { Request }

// A change to one child, the roster that it gives, and the first day that it overflows a room.
pub type Trial {
  pub readonly before: Roster,
  pub readonly after: Roster,
  pub readonly child: Child,
  pub readonly stay: Stay,
  pub readonly clash: Load?,
}
  claim is_true_warning(@before, @after, @clash)

pub fn try_holding_back(roster: Roster, id: Int, day: Day) -> Trial {
  claim if succeeds { identical(result.before, roster) }
  claim if succeeds {
    roster.child(id) is some(child)
      and identical(result.child, changes.held_back(child, roster.rooms, day))
      and changes_only(roster, result.after, result.child)
  }

  child = roster.child(id) else fail Refusal.not_enrolled
  if not child.is_enrolled { fail Refusal.not_enrolled }
  try_replacing(roster, child, changes.held_back(child, roster.rooms, day), day)
}

pub fn try_enrolling(roster: Roster, id: Int, day: Day) -> Trial {
  claim if succeeds { identical(result.before, roster) }
  claim if succeeds {
    roster.child(id) is some(child)
      and identical(result.child, changes.enrolled_from(child, roster, day))
      and changes_only(roster, result.after, result.child)
  }

  // The room that the family is told of is one that the child really comes to, and the first.
  claim if succeeds {
    (any date in result.stay.from..result.stay.until {
      result.child.takes_a_place(roster.rooms, result.stay.room, date)
    }) and every date in result.child.start..result.stay.from { not result.child.wants(date) }
  }

  child = roster.child(id) else fail Refusal.not_waiting
  if child.is_enrolled { fail Refusal.not_waiting }
  enrolled = changes.enrolled_from(child, roster, day)
  visit = enrolled.schedule(roster.rooms).first_visit(enrolled.start) else fail Refusal.no_weekdays
  try_replacing(roster, child, enrolled, visit)
}

// If this trial enrolls a child and overflows a room, the first later start that wouldn't.
// `forecast` is that of the roster before it.
pub fn Trial.later_start(self, forecast: Forecast) -> Day? {
  was_waiting = @before.child(@child.id)?.is_enrolled == false
  if not was_waiting or @clash is none { return none }
  openings.first_lasting_start(forecast, @child.schedule(@before.rooms))
}

pub fn try_changing_days(roster: Roster, id: Int, request: Request, today: Day) -> Trial {
  claim succeeds
    == (roster.child(id) is some(child)
      and child.is_enrolled
      and today <= request.from <= (request.through else request.from)
      and max(request.from, child.start) < child.schedule(roster.rooms).end())

  claim if succeeds { identical(result.before, roster) }
  claim if succeeds {
    roster.child(id) is some(child)
      and weekday_edits.only_days_differ(child, result.child)
      and changes_only(roster, result.after, result.child)
      and every day: Day {
        result.child.wants(day)
          == if request.from <= day <= (request.through else day) {
            request.asks_for(day)
          } else {
            child.wants(day)
          }
      }
  }

  // No headcount is altered until the change begins, or after its last day.
  claim if succeeds {
    every room: Size {
      every day: Day {
        request.from <= day <= (request.through else day)
          or result.after.heads(room, day) == roster.heads(room, day)
      }
    }
  }

  claim if succeeds {
    every room: Size {
      every day: Day {
        is_further_over(roster, result.after, room, day)
          == (request.covers(day)
            and request.asks_for(day)
            and lacks_a_place(roster, id, room, day))
      }
    }
  }

  child = roster.child(id) else fail Refusal.not_enrolled
  if not child.is_enrolled { fail Refusal.not_enrolled }
  if request.from < today { fail Refusal.before_today }
  if not request.covers(request.from) { fail Refusal.through_before_from }
  changed = weekday_edits.with_days(child, request)
  proof weekday_edits.rooms_are_kept(child, changed, roster.rooms)
  try_replacing(roster, child, changed, request.from)
}

// This is the child's room on `day`, and it's full without them.
pub spec fn lacks_a_place(roster: Roster, id: Int, room: Size, day: Day) -> Bool {
  roster.child(id) is some(child)
    and child.belongs_to(roster.rooms, room, day)
    and not child.wants(day)
    and roster.heads(room, day) >= roster.rooms[room].capacity
}

pub spec fn would_overflow(roster: Roster, id: Int, request: Request, day: Day) -> Bool {
  request.covers(day)
    and request.asks_for(day)
    and any room: Size { lacks_a_place(roster, id, room, day) }
}

// A later Monday that the form would take as its "From", with no overflow left to come.
pub spec fn is_fitting_monday(roster: Roster, id: Int, request: Request, monday: Day) -> Bool {
  monday > request.from
    and request.covers(monday)
    and calendar.weekday_of(monday) == :monday
    and (roster.child(id) is some(child)
      and max(monday, child.start) < child.schedule(roster.rooms).end())
    and every day: Day { day < monday or not would_overflow(roster, id, request, day) }
}

// For a request that gets a warning, the first later Monday from which it would be taken with none.
pub fn first_fitting_monday(roster: Roster, id: Int, request: Request, today: Day) -> EnteredDay? {
  claim if succeeds and result is some(monday) { is_fitting_monday(roster, id, request, monday) }
  claim if succeeds and any day: Day { would_overflow(roster, id, request, day) } {
    every other: EnteredDay {
      if is_fitting_monday(roster, id, request, other) {
        result is some(monday) and monday <= other
      }
    }
  }

  trial = try_changing_days(roster, id, request, today)
  child = try roster.child(id)
  (forecast, was, now) =
    (Forecast(roster), child.schedule(roster.rooms), trial.child.schedule(roster.rooms))
  proof weekday_edits.rooms_are_kept(child, trial.child, roster.rooms)
  prove every day: Day {
    openings.clashes(forecast, now, was, day) == would_overflow(roster, id, request, day)
  } by {
    prove now.comes_on(day)
      == if request.covers(day) { request.asks_for(day) } else { child.wants(day) }
    prove now.room_on(day) == was.room_on(day)
    if now.room_on(day) is some(room) {
      prove child.belongs_to(roster.rooms, room, day)
        and forecast.heads(room, day) == roster.heads(room, day)
      prove openings.has_place(forecast, now, day)
        == (not now.comes_on(day) or roster.heads(room, day) < roster.rooms[room].capacity)
    }
  }

  last = try openings.last_clash(forecast, now, counted: was)
  prove would_overflow(roster, id, request, last)
  monday = Weekday.monday.on_or_after(last + 1)
  prove every other: EnteredDay {
    if is_fitting_monday(roster, id, request, other) {
      monday <= other and request.covers(monday) and monday < now.end()
    }
  } by {
    if is_fitting_monday(roster, id, request, other) {
      prove request.from <= last < other
      prove monday <= other
    }
  }

  if request.covers(monday) and monday < now.end() { EnteredDay.of(monday) } else { none }
}

spec fn changes_only(before: Roster, after: Roster, changed: Child) -> Bool {
  after.rooms == before.rooms
    and after.youngest_months == before.youngest_months
    and after.children.size == before.children.size
    and every i, child in before.children {
      after.children[i] == if child.id == changed.id { changed } else { child }
    }
}

fn try_replacing(roster: Roster, child: Child, changed: Child, day: Day) -> Trial {
  proved require roster.child(changed.id) is some(saved) and identical(saved, child)
  proved require changed.is_enrolled
  claim succeeds == (max(day, changed.start) < changed.schedule(roster.rooms).end())
  claim if succeeds {
    identical(result.before, roster) and identical(result.child, changed)
  }

  claim if succeeds { changes_only(roster, result.after, changed) }
  claim if succeeds {
    every room: Size {
      every date: Day {
        result.after.heads(room, date) - Int(changed.takes_a_place(roster.rooms, room, date))
          == roster.heads(room, date) - Int(child.takes_a_place(roster.rooms, room, date))
      }
    }
  }

  claim if succeeds {
    changed.belongs_to(roster.rooms, result.stay.room, max(day, changed.start))
      and result.stay.from <= max(day, changed.start) < result.stay.until
  }

  claim if succeeds and result.clash is some(load) {
    changed.takes_a_place(roster.rooms, load.room, load.day)
      and roster.heads(load.room, load.day) >= roster.rooms[load.room].capacity
  }

  claim if succeeds and not child.is_enrolled {
    every room in 0..roster.rooms.size {
      every date: Day {
        if changed.takes_a_place(roster.rooms, room, date)
            and roster.heads(room, date) >= roster.rooms[room].capacity {
          result.clash is some(load) and load.day <= date
        }
      }
    }
  }

  counted = if child.is_enrolled { some(child.schedule(roster.rooms)) } else { none }
  (forecast, schedule) = (Forecast(roster), changed.schedule(roster.rooms))
  clash = openings.first_clash(forecast, schedule, counted: counted)
  var after = copy roster
  after.update(changed)
  prove every room: Size {
    every date: Day {
      is_further_over(roster, after, room, date)
        == (schedule.is_in(room, date) and openings.clashes(forecast, schedule, counted, date))
    }
  }

  Trial {
    before: roster,
    after,
    child: changed,
    stay: changes.current_stay(changed, roster.rooms, day),
    clash,
  }
}
