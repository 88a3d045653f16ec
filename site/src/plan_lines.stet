// A child's planned changes as they're listed. Each has a line of its own, unless it's part of a
// time away, or of a stretch that begins and ends for several weekdays together.
import ./calendar { Day, Weekday, weekday_of }
import ./child { Child }
import ./plan

pub type Kind = adds | drops | away

// The child comes on these weekdays, or doesn't, from `from` through `through`. Without that, it
// lasts until any later line says otherwise. `dates` are those of the changes that say so.
pub data Line {
  key from: Day,
  through: Day?,
  kind: Kind,
  weekdays: List<Weekday>,
  dates: List<Day>,
}

pub fn has_changes_to_come(child: Child, today: Day) -> Bool {
  child.planned.any((date, _) => date >= today)
}

// A time away that has begun is still one line, so that removing it brings the child back.
pub fn to_come(child: Child, today: Day) -> List<Line> {
  lines(child, child.planned.map((date, _) => date))
    .filter(line => line.dates.any(date => date >= today))
}

// The child's changes that `after` no longer has.
pub fn replaced(child: Child, after: Child) -> List<Line> {
  lines(
    child,
    child.planned.keys().filter(date => after.planned.get(date) != child.planned.get(date)),
  )
}

fn lines(child: Child, dates: [Day]) -> List<Line> {
  var rest = dates.sorted(), found = List<Line>()
  while rest.first() is some(first) {
    line = stretch(child, rest, first) else line_for(child, first, none, [first])
    rest.retain(date => not line.dates.has(date))
    found.push(line)
  }

  found
}

fn line_for(child: Child, from: Day, through: Day?, dates: [Day]) -> Line {
  weekdays = Weekday.all.filter(weekday => dates.any(date => weekday_of(date) == weekday))
  Line { from, through, kind: if child.comes_on(from) { :adds } else { :drops }, weekdays, dates }
}

// The changes that go the same way as `first` within a week, with those that reverse them within a
// week of each other. Returns none if they read better one by one. `dates` are in order.
fn stretch(child: Child, dates: [Day], first: Day) -> Line? {
  comes = child.comes_on(first)
  turns = dates.filter(
    date => date < first + 7 and child.comes_on(date) == comes and child.comes_on(date - 7) != comes
  )
  if not turns.has(first) { return none }
  first_end = reversal(child, dates, first) else {
    if not is_away(child, first, none) { return none }
    return Line { ..line_for(child, first, none, turns), kind: :away }
  }

  nearby = turns.filter_map(turn => reversal(child, dates, turn)).filter(end => end > first_end - 7)
  ends = nearby.filter(end => nearby.all(other => end < other + 7))
  through = (ends.max() else panic("the first change's own end is among them")) - 7
  line =
    line_for(child, first, through, dates.filter(date => ends.any(end => plan.reaches(date, end))))
  if is_away(child, first, through) { return Line { ..line, kind: :away } }

  // A change in between may belong to a time away, and mustn't be removed with this stretch.
  if ends.size > 1 and line.dates.size == 2 * ends.size { line } else { none }
}

fn reversal(child: Child, dates: [Day], date: Day) -> Day? {
  dates.first_where(
    later => plan.reaches(date, later) and child.comes_on(later) != child.comes_on(date)
  )
}

// A first visit would be in the first week, or else on the date of a change.
fn is_away(child: Child, from: Day, through: Day?) -> Bool {
  days = List.filled_by(7, offset => from + offset) + child.planned.map((date, _) => Day(date))
  not days.any(day => from <= day <= (through else day) and child.comes_on(day))
}
