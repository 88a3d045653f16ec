// What the page offers holds good when it's taken up, and nothing that would do is passed over.
// This file has only proofs.
import ./calendar { Day, EnteredDay }
import ./changes
import ./child { Child }
import ./forecast { Forecast }
import ./openings { Opening }
import ./roster { Roster }
import ./trials {
  Trial, first_fitting_monday, is_fitting_monday, lacks_a_place, try_changing_days, try_enrolling,
  would_overflow,
}
import ./warnings { is_further_over }
import ./weekday_edits { Request }

// In their first week, a child who's offered an opening is in that room on the selected days, and
// overflows no room.
pub proof fn an_offer_is_good(opening: Opening, roster: Roster, child: Child, day: Day) {
  require opening.room < roster.rooms.size and not opening.weekdays.is_empty()
  require roster.child(child.id) is some(saved) and identical(saved, child)
  claim if try_enrolling(roster, child.id, day) returns trial
      and opening.fits(child, roster, Forecast(roster), day) returns true {
    takes_the_opening(trial, opening, trial.child.start)
      and if trial.clash is some(load) { load.day >= trial.child.start + 7 }
  }

  if try_enrolling(roster, child.id, day) returns trial
      and opening.fits(child, roster, Forecast(roster), day) returns true {
    first = changes.first_day(child, roster, day)
    prove identical(trial.child, Child {
      ..child,
      is_enrolled: true,
      start: trial.child.start,
      asked_start: child.start,
    }) and trial.child.start == first

    prove every weekday in opening.weekdays {
      child.belongs_to(roster.rooms, opening.room, weekday.on_or_after(first))
        and child.wants(weekday.on_or_after(first))
    }

    prove takes_the_opening(trial, opening, first)
    if trial.clash is some(load) {
      prove trial.child.takes_a_place(roster.rooms, load.room, load.day)
      prove child.belongs_to(roster.rooms, load.room, load.day) and child.wants(load.day)
      prove roster.heads(load.room, load.day) >= roster.rooms[load.room].capacity
      prove not openings.has_place(Forecast(roster), child.schedule(roster.rooms), load.day)
    }
  }
}

// Nobody is passed over. If enrolling a child would have them in that room on each selected day of
// the table's week, and overflow nothing in their first week, they're offered the opening.
pub proof fn nobody_is_passed_over(opening: Opening, roster: Roster, child: Child, day: Day) {
  require opening.room < roster.rooms.size and not opening.weekdays.is_empty()
  require roster.child(child.id) is some(saved) and identical(saved, child)
  claim if try_enrolling(roster, child.id, day) returns trial
      and takes_the_opening(trial, opening, day)
      and (if trial.clash is some(load) { load.day >= trial.child.start + 7 })
      and opening.fits(child, roster, Forecast(roster), day) returns is_offered {
    is_offered
  }

  if try_enrolling(roster, child.id, day) returns trial
      and takes_the_opening(trial, opening, day)
      and (if trial.clash is some(load) { load.day >= trial.child.start + 7 } else { true }) {
    first = changes.first_day(child, roster, day)
    prove identical(trial.child, Child {
      ..child,
      is_enrolled: true,
      start: trial.child.start,
      asked_start: child.start,
    }) and trial.child.start == first

    prove every weekday in opening.weekdays {
      first <= weekday.on_or_after(day)
        and child.belongs_to(roster.rooms, opening.room, weekday.on_or_after(day))
        and child.weekdays.has(weekday)
    }

    prove opening.is_right_age(child, roster, day)
    prove every room in 0..roster.rooms.size {
      every date in first..first + 7 {
        if child.belongs_to(roster.rooms, room, date) and child.wants(date) {
          roster.heads(room, date) < roster.rooms[room].capacity
        }
      }
    } by {
      if child.belongs_to(roster.rooms, room, date) and child.wants(date) {
        prove trial.child.takes_a_place(roster.rooms, room, date)
      }
    }

    prove every date in first..first + 7 {
      openings.has_place(Forecast(roster), child.schedule(roster.rooms), date)
    }
  }
}

// The child is counted in that room on each selected weekday of the week that begins on `from`.
spec fn takes_the_opening(trial: Trial, opening: Opening, from: Day) -> Bool {
  every weekday in opening.weekdays {
    trial.child.takes_a_place(trial.after.rooms, opening.room, weekday.on_or_after(from))
  }
}

// Going to the date that "Fits from" names, and enrolling the child there, gives no warning.
pub proof fn a_later_start_is_good(roster: Roster, id: Int, day: Day) {
  claim if try_enrolling(roster, id, day) returns now
      and openings.first_lasting_start(
        Forecast(roster),
        now.child.schedule(roster.rooms),
      ) returns some(start)
      and try_enrolling(roster, id, start) returns later {
    later.child.start == start and later.clash is none
  }

  if try_enrolling(roster, id, day) returns now
      and openings.first_lasting_start(
        Forecast(roster),
        now.child.schedule(roster.rooms),
      ) returns some(start)
      and try_enrolling(roster, id, start) returns later {
    schedule = now.child.schedule(roster.rooms)
    prove start >= now.child.start and calendar.weekday_of(start) is not none
    prove later.child.start == start
    if later.clash is some(load) {
      prove later.child.takes_a_place(roster.rooms, load.room, load.day)
      prove now.child.takes_a_place(roster.rooms, load.room, load.day)
      prove openings.has_place(Forecast(roster), schedule, load.day)
      prove roster.heads(load.room, load.day) < roster.rooms[load.room].capacity
    }
  }
}

// The form takes the Monday that its "Fits from" names, and gives no warning.
pub proof fn a_later_monday_is_good(roster: Roster, id: Int, request: Request, today: Day) {
  claim if first_fitting_monday(roster, id, request, today) returns some(monday) {
    monday > request.from
      and calendar.weekday_of(monday) == :monday
      and not (try_changing_days(roster, id, Request { ..request, from: monday }, today) fails)
  }

  claim if first_fitting_monday(roster, id, request, today) returns some(monday)
      and try_changing_days(roster, id, Request { ..request, from: monday }, today) returns later {
    later.clash is none
  }

  if first_fitting_monday(roster, id, request, today) returns some(monday)
      and try_changing_days(roster, id, Request { ..request, from: monday }, today) returns later
      and later.clash is some(load) {
    prove would_overflow(roster, id, request, load.day)
  }
}

// If any later Monday would end the form's warning, it offers that one or an earlier one.
pub proof fn no_monday_is_passed_over(
  roster: Roster,
  id: Int,
  request: Request,
  today: Day,
  monday: EnteredDay,
) {
  require monday > request.from and calendar.weekday_of(monday) == :monday
  claim if try_changing_days(roster, id, request, today) returns now
      and try_changing_days(roster, id, Request { ..request, from: monday }, today) returns later
      and now.clash is not none
      and later.clash is none
      and first_fitting_monday(roster, id, request, today) returns offer {
    offer is some(offered) and offered <= monday
  }

  if try_changing_days(roster, id, request, today) returns now
      and try_changing_days(roster, id, Request { ..request, from: monday }, today) returns later
      and now.clash is some(load)
      and later.clash is none {
    prove would_overflow(roster, id, request, load.day)
    prove every room: Size {
      every day: Day {
        not (day >= monday
          and request.covers(day)
          and request.asks_for(day)
          and lacks_a_place(roster, id, room, day))
      }
    } by {
      prove not is_further_over(roster, later.after, room, day)
    }

    prove is_fitting_monday(roster, id, request, monday)
  }
}
