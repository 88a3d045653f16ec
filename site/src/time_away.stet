// A child's times away. Only changes of weekday are saved, so these are read from them, earliest
// first. A visit is usual if the child came that day the week before, or was away for it then.
import ./calendar { Day, EnteredDay, Weekday, last_entered_day }
import ./child { Child }
import ./plan
import ./weekday_edits

// The child misses these usual weekdays, from the first visit missed through the last, or for good.
// `dates` are those of the planned changes that make it.
pub data TimeAway {
  weekdays: List<Weekday>,
  from: EnteredDay,
  through: EnteredDay?,
  dates: List<Day> = [],
}

spec fn TimeAway.covers(self, day: Day) -> Bool { @from <= day <= (@through else day) }

spec fn TimeAway.has_weekday_of(self, day: Day) -> Bool {
  calendar.weekday_of(day) is some(weekday) and @weekdays.has(weekday)
}

// `usual` is the child as they'd be with none of their times away.
pub data Reading { times: List<TimeAway>, usual: Child }

pub fn read(child: Child) -> Reading {
  claim every time in result.times { is_an_absence(child, time) }

  var times = List<TimeAway>(), usual = copy child, next: Day = 0
  while first_stop(usual, next) is some(from) {
    invariant next == 0 or child.wants(next)
    invariant every day: Day {
      if child.wants(day) { usual.wants(day) } else { day < next or not usual.wants(day) }
    }

    visit = child.first_visit(from)
    missed = missed_visits(usual, from, visit)
    lasts_a_week = (visit else from + 7) >= from + 7
    if lasts_a_week or missed.weekdays.any(it => is_back(child, it.on_or_after(from))) {
      prove is_an_absence(child, missed)
      restored = without(usual, missed)
      dates =
        usual.planned.keys().filter(it => child.planned.has(it) and not restored.planned.has(it))
      times.push(TimeAway { ..missed, dates })
      usual = restored
    }

    next = visit else break
  }

  Reading { times, usual }
}

// Adds the visits that a time away misses, and takes away none.
pub fn without(take child: Child, time: TimeAway) -> Child {
  require child.is_enrolled
  spec before = old child
  claim weekday_edits.only_days_differ(before, result)
  claim every day: Day {
    result.wants(day) == (before.wants(day) or (time.covers(day) and time.has_weekday_of(day)))
  }

  for weekday in time.weekdays {
    child = weekday_edits.with_weekday_during(child, weekday, true, time.from, time.through)

    // The change that brought this weekday back now says nothing.
    if time.through is some(last) {
      child = weekday_edits.without_idle_change(child, weekday.on_or_after(last + 1))
    }
  }

  child
}

// The period has no visit, and is the whole of that absence. So it has every date in the absence on
// which the child came the week before, and each of its weekdays up to their next visit.
pub spec fn is_an_absence(child: Child, missed: TimeAway) -> Bool {
  (every day: Day { not (missed.covers(day) and child.wants(day)) }) and every day: EnteredDay {
    if (child.wants(day - 7) or (day >= missed.from and missed.has_weekday_of(day)))
        and every between in min(day, missed.from)..=max(day, missed.from) {
          not child.wants(between)
        } {
      missed.covers(day) and missed.has_weekday_of(day)
    }
  }
}

fn stops_on(child: Child, day: Day) -> Bool { child.comes_on(day - 7) and not child.comes_on(day) }

fn first_stop(child: Child, from: Day) -> EnteredDay? {
  claim if result is some(stop) {
    from <= stop and child.wants(stop - 7) and not child.wants(stop) and every day: EnteredDay {
      if from <= day < stop { child.wants(day) or not child.wants(day - 7) }
    }
  }

  prove every day: EnteredDay {
    child.wants(day) == child.wants(day - 7) or any date, _ in child.planned { date == day }
  } by {
    plan.repeats(child.weekdays, child.planned, day - 7, day)
  }

  dates = child.planned.keys().filter(date => date >= from).sorted()
  EnteredDay.of(try dates.first_where(date => stops_on(child, date)))
}

// The usual visits from `from` on that are before `visit`, as far as the calendar goes.
fn missed_visits(usual: Child, from: EnteredDay, visit: Day?) -> TimeAway {
  require usual.comes_on(from - 7) and from < (visit else from + 1)
  claim result.from == from
  claim every day: Day {
    if result.covers(day) { day < (visit else day + 1) }
  }

  claim every day: EnteredDay {
    if from <= day < (visit else day + 1)
        and (result.has_weekday_of(day) or (day < from + 7 and usual.wants(day - 7))) {
      result.covers(day) and result.has_weekday_of(day)
    }
  }

  last = min(visit.map(day => day - 1) else last_entered_day, last_entered_day)
  weekdays = Weekday.all.filter(
    it => it.on_or_after(from) <= last and usual.comes_on(it.on_or_after(from) - 7)
  )
  prove every day in from..min(from + 7, last + 1) {
    if usual.wants(day - 7) { calendar.weekday_of(day) is some(it) and weekdays.has(it) }
  } by {
    if calendar.weekday_of(day) is some(it) { prove it.on_or_after(from) == day }
  }

  if visit is none { return TimeAway { weekdays, from, through: none } }
  through = weekdays.map(it => it.on_or_after(last - 6)).max() else panic("`from` is one of them")
  prove every day in from..=last {
    if calendar.weekday_of(day) is some(it) and weekdays.has(it) { day <= through }
  } by {
    if calendar.weekday_of(day) is some(it) { prove day <= it.on_or_after(last - 6) }
  }

  TimeAway { weekdays, from, through }
}

// Whether the weekday that's missed on `day` is back a week later. If that date is in an absence
// that stops another weekday too, the first such date after it decides.
fn is_back(child: Child, day: Day) -> Bool {
  var next = day + 7
  while not child.comes_on(next) {
    visit = child.first_visit(next) else return false

    // A weekday can only stop in an absence's first week. The child came in the week before `next`,
    // so this absence began in that week or on `next`, and its stops are within a week of `next`.
    nearby = List.filled_by(2 * 7, offset => next - 7 + offset)
    if not nearby.any(it => stops_on(child, it) and child.first_visit(it) == visit) { return false }
    next = visit + (next - visit).floor_mod(7)
  }

  true
}
