// A child's planned changes as they're listed. Each has a line of its own, unless it's part of a
// time away, or of a stretch that begins and ends for several weekdays together.
import ./calendar { Day, Weekday, weekday_of }
import ./child { Child }
import ./plan
import ./refusal { Refusal }
import ./time_away { TimeAway }
import ./weekday_edits

// The child comes on these weekdays, or doesn't, from `from` through `through`. Without that, it
// lasts until any later line says otherwise. `dates` are those of the changes that say so.
pub data WeekdayChange {
  comes: Bool,
  weekdays: List<Weekday>,
  from: Day,
  through: Day?,
  dates: List<Day>,
}

pub type PlanLine = away(TimeAway) | change(WeekdayChange)

pub fn PlanLine.from(self) -> Day {
  match self {
    :away(time) => time.from
    :change(change) => change.from
  }
}

pub fn PlanLine.through(self) -> Day? {
  match self {
    :away(time) => time.through
    :change(change) => change.through
  }
}

fn PlanLine.dates(self) -> [Day] {
  match self {
    :away(time) => time.dates
    :change(change) => change.dates
  }
}

pub fn has_changes_to_come(child: Child, today: Day) -> Bool {
  child.planned.any((date, _) => date >= today)
}

// A time away that has begun is still one line, so that removing it brings the child back.
pub fn to_come(child: Child, today: Day) -> List<PlanLine> {
  if not has_changes_to_come(child, today) { return [] }
  lines(child).filter(
    line => (line.through() else line.from()) >= today or line.dates().any(date => date >= today)
  )
}

// The child's changes that `after` no longer has. A time away is named if all of its changes go.
pub fn replaced(child: Child, after: Child) -> List<PlanLine> {
  changed = child.planned.keys().filter(date => after.planned.get(date) != child.planned.get(date))
  gone = changed.map(date => Day(date))
  away = time_away.read(child).times
    .filter(it => not it.dates.is_empty() and it.dates.all(date => gone.has(date)))
  rest = gone.filter(date => not away.any(it => it.dates.has(date)))
  in_order(away, weekday_changes(child, rest, []))
}

// The child once that line has been removed.
pub fn without(child: Child, line: PlanLine) -> Child {
  claim if succeeds { weekday_edits.only_days_differ(child, result) }

  // A time away's visits come back, and no other date changes.
  claim if succeeds and line is :away(time) {
    every day: Day {
      result.wants(day)
        == (child.wants(day)
          or (time.from <= day <= (time.through else day)
            and weekday_of(day) is some(weekday)
            and time.weekdays.has(weekday)))
    }
  }

  // No other line alters a day before its own changes.
  claim if succeeds and line is :change(change) {
    every day: Day {
      if every date in change.dates { day < date } { result.wants(day) == child.wants(day) }
    }
  }

  if not lines(child).has(line) { fail Refusal.plan_changed }
  match line {
    :away(time) => time_away.without(child, time)
    :change(change) => without_change(child, change)
  }
}

fn without_change(child: Child, change: WeekdayChange) -> Child {
  claim weekday_edits.only_days_differ(child, result)
  claim every day: Day {
    if every date in change.dates { day < date } { result.wants(day) == child.wants(day) }
  }

  // A weekday that doesn't come back from a time away is dropped with no change of its own.
  usual = time_away.read(child).usual
  var rest = weekday_edits.without_changes(child, change.dates)
  for date in change.dates {
    if usual.comes_on(date - 7) and not child.comes_on(date - 7) {
      rest = weekday_edits.with_change(rest, date, true)
    }
  }

  rest
}

// The times away, and the changes that the child would have without them.
fn lines(child: Child) -> List<PlanLine> {
  reading = time_away.read(child)
  dates = reading.usual.planned.map((date, _) => Day(date))
  away_dates =
    child.planned.map((date, _) => Day(date)).filter(date => not reading.usual.planned.has(date))
  in_order(reading.times, weekday_changes(reading.usual, dates, away_dates))
}

fn in_order(times: [TimeAway], changes: [WeekdayChange]) -> List<PlanLine> {
  all = times.map(it => PlanLine.away(it)) + changes.map(it => PlanLine.change(it))
  all.sorted_by(line => line.from())
}

// Groups the child's changes on these `dates`. `away_dates` are those of any times away that were
// taken out of the child's plan first.
fn weekday_changes(child: Child, dates: [Day], away_dates: [Day]) -> List<WeekdayChange> {
  var rest = dates.sorted(), found = List<WeekdayChange>()
  while rest.first() is some(first) {
    change = stretch(child, rest, first, away_dates) else change_for(child, first, none, [first])
    rest.retain(date => not change.dates.has(date))
    found.push(change)
  }

  found
}

fn change_for(child: Child, from: Day, through: Day?, dates: [Day]) -> WeekdayChange {
  weekdays = Weekday.all.filter(weekday => dates.any(date => weekday_of(date) == weekday))
  WeekdayChange { comes: child.comes_on(from), weekdays, from, through, dates }
}

// The changes that go the same way as `first` within a week, with those that reverse them within a
// week of each other. Returns none if they read better one by one. `dates` are in order.
fn stretch(child: Child, dates: [Day], first: Day, away_dates: [Day]) -> WeekdayChange? {
  comes = child.comes_on(first)
  turns = dates.filter(
    date => date < first + 7 and child.comes_on(date) == comes and child.comes_on(date - 7) != comes
  )
  if not turns.has(first) { return none }
  first_end = try reversal(child, dates, first)
  nearby = turns.filter_map(turn => reversal(child, dates, turn)).filter(end => end > first_end - 7)
  ends = nearby.filter(end => nearby.all(other => end < other + 7))
  through = (ends.max() else panic("the first change's own end is among them")) - 7
  change = change_for(
    child,
    first,
    through,
    dates.filter(date => ends.any(end => plan.reaches(date, end))),
  )

  // A change in between may belong to a time away, and mustn't be removed with this stretch.
  is_interrupted =
    away_dates.any(date => date >= first and ends.any(end => plan.reaches(date, end)))
  if ends.size > 1 and change.dates.size == 2 * ends.size and not is_interrupted {
    change
  } else {
    none
  }
}

fn reversal(child: Child, dates: [Day], date: Day) -> Day? {
  dates.first_where(
    later => plan.reaches(date, later) and child.comes_on(later) != child.comes_on(date)
  )
}
