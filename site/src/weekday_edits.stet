// The edits that the director can make to a child's weekdays. Each returns the child as changed.
// `day` is the date that the table is set to.
import ./calendar { Day, EnteredDay, Weekday, weekday_of }
import ./child { Child }
import ./plan

// Only the weekdays differ, so the child is in the same room on every date.
pub spec fn only_days_differ(before: Child, after: Child) -> Bool {
  identical(
    Child { ..after, weekdays: [], planned: Map() },
    Child { ..before, weekdays: [], planned: Map() },
  )
}

// Whether an edit of a cell is a planned change, and not just a correction.
pub fn is_dated(child: Child, today: Day, day: Day) -> Bool {
  child.is_enrolled and day > today and day > child.start
}

// Sets one weekday's cell.
pub fn with_weekday(
  take child: Child,
  today: Day,
  day: Day,
  weekday: Weekday,
  comes: Bool,
) -> Child {
  spec before = old child
  spec from = before.cell_date(weekday, day)
  claim only_days_differ(before, result)

  // The edit holds until that weekday's next planned change, and alters no other day to come.
  claim every other: Day {
    if other >= max(today, before.start) and (before.is_enrolled or other >= day) {
      result.wants(other)
        == if plan.holds_on(before.planned, from, other) { comes } else { before.wants(other) }
    }
  }

  // Later changes stay, and so do those of the other weekdays.
  claim every other: plan.ChangeDay {
    if other > from or weekday_of(other) != weekday {
      result.planned.get(other) == before.planned.get(other)
    }
  }

  // A correction lists no new change.
  claim every other, _ in result.planned {
    before.planned.has(other) or (other == from and is_dated(before, today, day))
  }

  date = child.cell_date(weekday, day)
  if child.wants(date) == comes { return child }
  if is_dated(child, today, day) {
    _ = child.planned.swap_remove(date)
    return with_change(child, date, comes)
  }

  child.planned.retain((earlier, _) => not plan.reaches(earlier, date))
  if child.weekdays.has(weekday) != comes {
    child.weekdays = calendar.toggled(child.weekdays, weekday)
  }

  child
}

// Exactly these weekdays, from `from` through `through`, or for good.
pub data Request { weekdays: List<Weekday>, from: EnteredDay, through: EnteredDay? }

pub fn Request.covers(self, day: Day) -> Bool { @from <= day <= (@through else day) }

pub spec fn Request.asks_for(self, day: Day) -> Bool {
  weekday_of(day) is some(weekday) and @weekdays.has(weekday)
}

pub fn with_days(take child: Child, request: Request) -> Child {
  require child.is_enrolled
  spec before = old child
  claim only_days_differ(before, result)
  claim every day: Day {
    result.wants(day)
      == if request.from <= day <= (request.through else day) {
        request.asks_for(day)
      } else {
        before.wants(day)
      }
  }

  for weekday in Weekday.all { child = with_requested(child, request, weekday) }
  child
}

fn with_requested(child: Child, request: Request, weekday: Weekday) -> Child {
  require child.is_enrolled
  claim only_days_differ(child, result)
  claim every day: Day {
    result.wants(day)
      == if request.covers(day) and weekday_of(day) == weekday {
        request.weekdays.has(weekday)
      } else {
        child.wants(day)
      }
  }

  first = weekday.on_or_after(request.from)
  if not request.covers(first) { return child }
  var changed = copy child
  changed.planned.retain((date, _) => not (plan.reaches(first, date) and request.covers(date)))
  changed = with_change(changed, first, request.weekdays.has(weekday))
  last = request.through else return changed
  afterward = weekday.on_or_after(last + 1)
  with_change(changed, afterward, child.wants(afterward))
}

// Plans a change, unless that's how the date stands anyway.
fn with_change(take child: Child, date: Day, comes: Bool) -> Child {
  require child.is_enrolled

  if child.wants(date) != comes { child.planned[date] = comes }
  child
}

pub fn without_changes(take child: Child, dates: [Day]) -> Child {
  claim only_days_differ(old child, result) and result.weekdays == (old child).weekdays
  claim every date: plan.ChangeDay {
    result.planned.get(date) == if dates.has(date) { none } else { (old child).planned.get(date) }
  }

  // No day before the first of them is altered.
  claim every day: Day {
    if every date in dates { day < date } { result.wants(day) == (old child).wants(day) }
  }

  child.planned.retain((date, _) => not dates.has(date))
  child
}
