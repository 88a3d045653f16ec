// A child's times away. Only changes of weekday are saved, so these are read from them, earliest
// first. A visit is usual if the child came that day the week before, or was away for it then.
import ./calendar { Day, EnteredDay, Weekday }
import ./child { Child }
import ./weekday_edits { Request }

// `missed` has the usual weekdays, from the first visit missed through the last. `dates` are those
// of the planned changes that make it.
pub data TimeAway { missed: Request, dates: List<Day> }

// `usual` is the child as they'd be with none of their times away.
pub data Reading { times: List<TimeAway>, usual: Child }

pub fn read(child: Child) -> Reading {
  claim every time in result.times { is_an_absence(child, time.missed) }

  var times = List<TimeAway>(), usual = copy child, next: Day = 0
  while first_stop(usual, next) is some(from) {
    visit = next_visit(child, from)
    missed = missed_visits(usual, from, visit)
    lasts_a_week = (visit else from + 7) >= from + 7
    if lasts_a_week or missed.weekdays.any(it => is_back(child, it.on_or_after(from))) {
      restored = weekday_edits.with_visits(usual, missed)
      dates = usual.planned.keys().filter(it => child.planned.has(it) and not restored.planned.has(it))
      times.push(TimeAway { missed, dates })
      usual = restored
    }

    next = visit else break
  }

  Reading { times, usual }
}

// The child doesn't come in that period. Nor is one of its weekdays missed again before they do.
pub spec fn is_an_absence(child: Child, missed: Request) -> Bool {
  every day: EnteredDay {
    if missed.covers(day) {
      not child.wants(day)
    } else {
      day < missed.from
        or not missed.asks_for(day)
        or any visit in missed.from..=day { child.wants(visit) }
    }
  }
}

fn stops_on(child: Child, day: Day) -> Bool { child.comes_on(day - 7) and not child.comes_on(day) }

fn first_stop(child: Child, from: Day) -> EnteredDay? {
  dates = child.planned.keys().filter(date => date >= from).sorted()
  EnteredDay.of(try dates.first_where(date => stops_on(child, date)))
}

// That's in the first week, or else on the date of a change.
fn next_visit(child: Child, from: Day) -> Day? {
  claim if result is some(visit) { from <= visit and child.wants(visit) }
  claim every day: Day {
    if from <= day < (result else day + 1) { not child.wants(day) }
  }

  for day in from..from + 7 {
    if child.comes_on(day) { return day }
  }

  var visit: Day? = none
  for date, comes in child.planned {
    if comes and from <= date <= (visit else date) { visit = date }
  }

  visit
}

// The usual visits from `from` on that are before `visit`, as far as the calendar goes.
fn missed_visits(usual: Child, from: EnteredDay, visit: Day?) -> Request {
  last = min((visit else calendar.last_day + 1) - 1, calendar.last_day)
  weekdays = Weekday.all.filter(it => {
    day = it.on_or_after(from)
    day <= last and usual.comes_on(day - 7)
  })

  if visit is none { return Request { weekdays, from, through: none } }
  through = weekdays.map(it => it.on_or_after(last - 6)).max() else panic("`from` is one of them")
  Request { weekdays, from, through }
}

// Whether the weekday that's missed on `day` is back a week later. If that date is in an absence
// that stops another weekday too, the first such date after it decides.
fn is_back(child: Child, day: Day) -> Bool {
  var next = day + 7
  while not child.comes_on(next) {
    visit = next_visit(child, next) else return false
    nearby = List.filled_by(14, offset => next - 7 + offset)
    if not nearby.any(it => stops_on(child, it) and next_visit(child, it) == visit) { return false }
    next = visit + (next - visit).floor_mod(7)
  }

  true
}
