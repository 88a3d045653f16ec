// Holding a child back, enrolling one, and changing their days. The warning and the roster that
// it's about are made together, so the page can show the one before the other is saved.
import ./calendar { Day, EnteredDay, Weekday }
import ./changes { Refusal }
import ./child { Child }
import ./forecast { Forecast, Load }
import ./openings { Opening }
import ./roster { Roster }
import ./schedule { Stay }
import ./weekday_edits { Request }

// A change to one child, the roster that it gives, and the first day that it overflows a room.
pub type Trial {
  pub readonly before: Roster,
  pub readonly after: Roster,
  pub readonly child: Child,
  pub readonly stay: Stay,
  pub readonly clash: Load?,
}
  claim is_true_warning(@before, @after, @clash)

// How many of a room's children have no place.
pub spec fn excess(roster: Roster, room: Size, day: Day) -> Int {
  max(0, roster.heads(room, day) - (roster.rooms.get(room)?.capacity else 0))
}

pub spec fn is_further_over(before: Roster, after: Roster, room: Size, day: Day) -> Bool {
  excess(after, room, day) > excess(before, room, day)
}

// With no warning, no room is further over its places on any day. A warning names the first day
// that one is, and that room.
pub spec fn is_true_warning(before: Roster, after: Roster, warning: Load?) -> Bool {
  (if warning is some(load) { is_further_over(before, after, load.room, load.day) } else { true })
    and every room: Size {
      every day: Day {
        if is_further_over(before, after, room, day) { warning is some(load) and load.day <= day }
      }
    }
}

pub fn try_holding_back(roster: Roster, id: Int, day: Day) -> Trial {
  claim if succeeds { identical(result.before, roster) }
  claim if succeeds {
    roster.child(id) is some(child)
      and identical(result.child, changes.held_back(child, roster.rooms, day))
      and changes_only(roster, result.after, result.child)
  }

  child = roster.child(id) else fail Refusal.not_enrolled
  if not child.is_enrolled { fail Refusal.not_enrolled }
  try_replacing(roster, child, changes.held_back(child, roster.rooms, day), day)
}

pub fn try_enrolling(roster: Roster, id: Int, day: Day) -> Trial {
  claim if succeeds { identical(result.before, roster) }
  claim if succeeds {
    roster.child(id) is some(child)
      and identical(result.child, changes.enrolled_from(child, roster, day))
      and changes_only(roster, result.after, result.child)
  }

  // The room that the family is told of is one that the child really comes to, and the first.
  claim if succeeds {
    (any date in result.stay.from..result.stay.until {
      result.child.takes_a_place(roster.rooms, result.stay.room, date)
    }) and every date in result.child.start..result.stay.from { not result.child.wants(date) }
  }

  child = roster.child(id) else fail Refusal.not_waiting
  if child.is_enrolled { fail Refusal.not_waiting }
  enrolled = changes.enrolled_from(child, roster, day)
  visit = enrolled.schedule(roster.rooms).first_visit(enrolled.start) else fail Refusal.no_weekdays
  try_replacing(roster, child, enrolled, visit)
}

pub fn try_changing_days(roster: Roster, id: Int, request: Request, today: Day) -> Trial {
  claim succeeds
    == (roster.child(id) is some(child)
      and child.is_enrolled
      and today <= request.from <= (request.through else request.from)
      and max(request.from, child.start) < child.schedule(roster.rooms).end())

  claim if succeeds { identical(result.before, roster) }
  claim if succeeds {
    roster.child(id) is some(child)
      and identical(result.child, weekday_edits.with_days(child, request))
      and changes_only(roster, result.after, result.child)
  }

  // No headcount is altered until the change begins, or after its last day.
  claim if succeeds {
    every room: Size {
      every day: Day {
        request.from <= day <= (request.through else day)
          or result.after.heads(room, day) == roster.heads(room, day)
      }
    }
  }

  child = roster.child(id) else fail Refusal.not_enrolled
  if not child.is_enrolled { fail Refusal.not_enrolled }
  if request.from < today { fail Refusal.before_today }
  if not request.covers(request.from) { fail Refusal.through_before_from }
  try_replacing(roster, child, weekday_edits.with_days(child, request), request.from)
}

// For a request that gets a warning, the first later Monday from which it would be taken with none.
pub fn first_fitting_monday(roster: Roster, id: Int, request: Request, today: Day) -> EnteredDay? {
  trial = try_changing_days(roster, id, request, today)
  (was, now) = ((try roster.child(id)).schedule(roster.rooms), trial.child.schedule(roster.rooms))
  last = try openings.last_clash(Forecast(roster), now, counted: was)
  monday = Weekday.monday.on_or_after(last + 1)
  if request.covers(monday) and monday < now.end() { EnteredDay.of(monday) } else { none }
}

spec fn changes_only(before: Roster, after: Roster, changed: Child) -> Bool {
  after.rooms == before.rooms
    and after.youngest_months == before.youngest_months
    and after.children.size == before.children.size
    and every i, child in before.children {
      after.children[i] == if child.id == changed.id { changed } else { child }
    }
}

fn try_replacing(roster: Roster, child: Child, changed: Child, day: Day) -> Trial {
  proved require roster.child(changed.id) is some(saved) and identical(saved, child)
  proved require changed.is_enrolled
  claim if succeeds { changes_only(roster, result.after, changed) }
  claim if succeeds {
    changed.belongs_to(roster.rooms, result.stay.room, max(day, changed.start))
      and result.stay.from <= max(day, changed.start) < result.stay.until
  }

  claim if succeeds and result.clash is some(load) {
    changed.takes_a_place(roster.rooms, load.room, load.day)
      and roster.heads(load.room, load.day) >= roster.rooms[load.room].capacity
  }

  claim if succeeds and not child.is_enrolled {
    every room in 0..roster.rooms.size {
      every date: Day {
        if changed.takes_a_place(roster.rooms, room, date)
            and roster.heads(room, date) >= roster.rooms[room].capacity {
          result.clash is some(load) and load.day <= date
        }
      }
    }
  }

  counted = if child.is_enrolled { some(child.schedule(roster.rooms)) } else { none }
  (forecast, schedule) = (Forecast(roster), changed.schedule(roster.rooms))
  clash = openings.first_clash(forecast, schedule, counted: counted)
  var after = copy roster
  after.update(changed)
  prove every room: Size {
    every date: Day {
      is_further_over(roster, after, room, date)
        == (schedule.is_in(room, date) and openings.clashes(forecast, schedule, counted, date))
    }
  }

  Trial {
    before: roster,
    after,
    child: changed,
    stay: changes.current_stay(changed, roster.rooms, day),
    clash,
  }
}

// In their first week, a child who's offered an opening is in that room on the selected days, and
// overflows no room.
pub proof fn an_offer_is_good(opening: Opening, roster: Roster, child: Child, day: Day) {
  require opening.room < roster.rooms.size and not opening.weekdays.is_empty()
  require roster.child(child.id) is some(saved) and identical(saved, child)
  claim if try_enrolling(roster, child.id, day) returns trial
      and opening.fits(child, roster, Forecast(roster), day) returns true {
    takes_the_opening(trial, opening, trial.child.start)
      and if trial.clash is some(load) { load.day >= trial.child.start + 7 }
  }

  if try_enrolling(roster, child.id, day) returns trial
      and opening.fits(child, roster, Forecast(roster), day) returns true {
    first = changes.first_day(child, roster, day)
    prove identical(trial.child, Child {
      ..child,
      is_enrolled: true,
      start: trial.child.start,
      asked_start: child.start,
    }) and trial.child.start == first

    prove opening.is_right_age(child, roster, day)
    prove every weekday in opening.weekdays {
      child.belongs_to(roster.rooms, opening.room, weekday.on_or_after(first))
        and child.wants(weekday.on_or_after(first))
    }

    prove takes_the_opening(trial, opening, first)
    if trial.clash is some(load) {
      prove trial.child.takes_a_place(roster.rooms, load.room, load.day)
      prove child.belongs_to(roster.rooms, load.room, load.day) and child.wants(load.day)
      prove roster.heads(load.room, load.day) >= roster.rooms[load.room].capacity
      prove not openings.has_place(Forecast(roster), child.schedule(roster.rooms), load.day)
    }
  }
}

// Nobody is passed over. If enrolling a child would have them in that room on each selected day of
// the table's week, and overflow nothing in their first week, they're offered the opening.
pub proof fn nobody_is_passed_over(opening: Opening, roster: Roster, child: Child, day: Day) {
  require opening.room < roster.rooms.size and not opening.weekdays.is_empty()
  require roster.child(child.id) is some(saved) and identical(saved, child)
  claim if try_enrolling(roster, child.id, day) returns trial
      and takes_the_opening(trial, opening, day)
      and (if trial.clash is some(load) { load.day >= trial.child.start + 7 })
      and opening.fits(child, roster, Forecast(roster), day) returns is_offered {
    is_offered
  }

  if try_enrolling(roster, child.id, day) returns trial
      and takes_the_opening(trial, opening, day)
      and (if trial.clash is some(load) { load.day >= trial.child.start + 7 } else { true }) {
    first = changes.first_day(child, roster, day)
    prove identical(trial.child, Child {
      ..child,
      is_enrolled: true,
      start: trial.child.start,
      asked_start: child.start,
    }) and trial.child.start == first

    prove every weekday in opening.weekdays {
      first <= weekday.on_or_after(day)
        and child.belongs_to(roster.rooms, opening.room, weekday.on_or_after(day))
        and child.weekdays.has(weekday)
    }

    prove every weekday in opening.weekdays {
      weekday.on_or_after(first) == weekday.on_or_after(day)
    }

    prove opening.is_right_age(child, roster, day)
    prove every room in 0..roster.rooms.size {
      every date in first..first + 7 {
        if child.belongs_to(roster.rooms, room, date) and child.wants(date) {
          roster.heads(room, date) < roster.rooms[room].capacity
        }
      }
    } by {
      if child.belongs_to(roster.rooms, room, date) and child.wants(date) {
        prove trial.child.takes_a_place(roster.rooms, room, date)
      }
    }

    prove every date in first..first + 7 {
      openings.has_place(Forecast(roster), child.schedule(roster.rooms), date)
    }
  }
}

// The child is counted in that room on each selected weekday of the week that begins on `from`.
spec fn takes_the_opening(trial: Trial, opening: Opening, from: Day) -> Bool {
  every weekday in opening.weekdays {
    trial.child.takes_a_place(trial.after.rooms, opening.room, weekday.on_or_after(from))
  }
}

// Going to the date that "Fits from" names, and enrolling the child there, gives no warning.
pub proof fn a_later_start_is_good(roster: Roster, id: Int, day: Day) {
  claim if try_enrolling(roster, id, day) returns now
      and openings.first_lasting_start(
        Forecast(roster),
        now.child.schedule(roster.rooms),
      ) returns some(start)
      and try_enrolling(roster, id, start) returns later {
    later.child.start == start and later.clash is none
  }

  if try_enrolling(roster, id, day) returns now
      and openings.first_lasting_start(
        Forecast(roster),
        now.child.schedule(roster.rooms),
      ) returns some(start)
      and try_enrolling(roster, id, start) returns later {
    schedule = now.child.schedule(roster.rooms)
    prove start >= now.child.start and calendar.weekday_of(start) is not none
    prove later.child.start == start
    if later.clash is some(load) {
      prove later.child.takes_a_place(roster.rooms, load.room, load.day)
      prove now.child.takes_a_place(roster.rooms, load.room, load.day)
      prove openings.has_place(Forecast(roster), schedule, load.day)
      prove roster.heads(load.room, load.day) < roster.rooms[load.room].capacity
    }
  }
}
