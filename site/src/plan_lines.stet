// A child's planned changes as they're listed. Each has a line of its own, unless it's part of a
// time away, or of a stretch that begins and ends for several weekdays together.
import ./calendar { Day, EnteredDay, Weekday, weekday_of }
import ./child { Child }
import ./plan
import ./refusal { Refusal }
import ./time_away { TimeAway }
import ./weekday_edits { Request }

pub type Kind = adds | drops | away

// The child comes on these weekdays, or doesn't, from `from` through `through`. Without that, it
// lasts until any later line says otherwise. `dates` are those of the changes that say so.
pub data Line {
  key from: Day,
  through: Day?,
  kind: Kind,
  weekdays: List<Weekday>,
  dates: List<Day>,
}

pub fn has_changes_to_come(child: Child, today: Day) -> Bool {
  child.planned.any((date, _) => date >= today)
}

// A time away that has begun is still one line, so that removing it brings the child back.
pub fn to_come(child: Child, today: Day) -> List<Line> {
  if not has_changes_to_come(child, today) { return [] }
  lines(child)
    .filter(line => (line.through else line.from) >= today or line.dates.any(date => date >= today))
}

// The child's changes that `after` no longer has. A time away is named if all of its changes go.
pub fn replaced(child: Child, after: Child) -> List<Line> {
  changed = child.planned.keys().filter(date => after.planned.get(date) != child.planned.get(date))
  gone = changed.map(date => Day(date))
  away = time_away.read(child).times
    .filter(it => not it.dates.is_empty() and it.dates.all(date => gone.has(date)))
  rest = gone.filter(date => not away.any(it => it.dates.has(date)))
  (away.map(away_line) + weekday_lines(child, child, rest)).sorted_by(line => line.from)
}

// The child once that line has been removed.
pub fn without(child: Child, line: Line) -> Child {
  claim if succeeds { weekday_edits.only_days_differ(child, result) }

  // A time away's visits come back, and no other date changes.
  claim if succeeds and line.kind is :away {
    every day: Day {
      result.wants(day)
        == (child.wants(day)
          or (line.from <= day <= (line.through else day)
            and weekday_of(day) is some(weekday)
            and line.weekdays.has(weekday)))
    }
  }

  // No other line alters a day before its own changes.
  claim if succeeds and line.kind is not :away {
    every day: Day {
      if every date in line.dates { day < date } { result.wants(day) == child.wants(day) }
    }
  }

  if not lines(child).has(line) { fail Refusal.plan_changed }
  if line.kind is :away {
    through = line.through.map(last => EnteredDay(last))
    return weekday_edits.with_visits(child, Request {
      weekdays: line.weekdays,
      from: line.from,
      through,
    })
  }

  // A weekday that doesn't come back from a time away is dropped with no change of its own.
  usual = time_away.read(child).usual
  var rest = weekday_edits.without_changes(child, line.dates)
  for date in line.dates {
    if usual.comes_on(date - 7) and not child.comes_on(date - 7) {
      rest = weekday_edits.with_change(rest, date, true)
    }
  }

  rest
}

// The times away, and the changes that the child would have without them.
fn lines(child: Child) -> List<Line> {
  reading = time_away.read(child)
  others = weekday_lines(child, reading.usual, reading.usual.planned.map((date, _) => date))
  (reading.times.map(away_line) + others).sorted_by(line => line.from)
}

fn away_line(time: TimeAway) -> Line {
  Request { weekdays, from, through } = time.missed
  Line { from, through, kind: :away, weekdays, dates: time.dates }
}

// `dates` are among those of `usual`'s changes.
fn weekday_lines(child: Child, usual: Child, dates: [Day]) -> List<Line> {
  var rest = dates.sorted(), found = List<Line>()
  while rest.first() is some(first) {
    line = stretch(child, usual, rest, first) else line_for(usual, first, none, [first])
    rest.retain(date => not line.dates.has(date))
    found.push(line)
  }

  found
}

fn line_for(child: Child, from: Day, through: Day?, dates: [Day]) -> Line {
  weekdays = Weekday.all.filter(weekday => dates.any(date => weekday_of(date) == weekday))
  Line { from, through, kind: if child.comes_on(from) { :adds } else { :drops }, weekdays, dates }
}

// The changes that go the same way as `first` within a week, with those that reverse them within a
// week of each other. Returns none if they read better one by one. `dates` are in order.
fn stretch(child: Child, usual: Child, dates: [Day], first: Day) -> Line? {
  comes = usual.comes_on(first)
  turns = dates.filter(
    date => date < first + 7 and usual.comes_on(date) == comes and usual.comes_on(date - 7) != comes
  )
  if not turns.has(first) { return none }
  first_end = try reversal(usual, dates, first)
  nearby = turns.filter_map(turn => reversal(usual, dates, turn)).filter(end => end > first_end - 7)
  ends = nearby.filter(end => nearby.all(other => end < other + 7))
  through = (ends.max() else panic("the first change's own end is among them")) - 7
  line =
    line_for(usual, first, through, dates.filter(date => ends.any(end => plan.reaches(date, end))))

  // A change in between may belong to a time away, and mustn't be removed with this stretch.
  is_interrupted = child.planned.any(
    (date, _) => date >= first
      and not usual.planned.has(date)
      and ends.any(end => plan.reaches(date, end))
  )
  if ends.size > 1 and line.dates.size == 2 * ends.size and not is_interrupted {
    line
  } else {
    none
  }
}

fn reversal(child: Child, dates: [Day], date: Day) -> Day? {
  dates.first_where(
    later => plan.reaches(date, later) and child.comes_on(later) != child.comes_on(date)
  )
}
