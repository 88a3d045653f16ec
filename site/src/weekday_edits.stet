// The edits that the director can make to a child's weekdays. Each returns the child as changed.
// `day` is the date that the table is set to.
import ./calendar { Day, EnteredDay, Weekday, is_within, weekday_of }
import ./child { Child }
import ./plan
import ./room { Room }

pub spec fn only_days_differ(before: Child, after: Child) -> Bool {
  identical(
    Child { ..after, weekdays: [], planned: Map() },
    Child { ..before, weekdays: [], planned: Map() },
  )
}

// No change of weekdays moves a child.
pub proof fn rooms_are_kept(before: Child, after: Child, rooms: [Room]) {
  require only_days_differ(before, after)
  claim every room: Size {
    every day: Day {
      after.belongs_to(rooms, room, day) == before.belongs_to(rooms, room, day)
    }
  }

  claim if before.schedule(rooms) returns was and after.schedule(rooms) returns now {
    now.moves == was.moves and now.end() == was.end()
  }
}

// Whether an edit of a cell is a planned change, and not just a correction.
pub fn is_dated(child: Child, today: Day, day: Day) -> Bool {
  child.is_enrolled and day > today and day > child.start
}

// Sets one weekday's cell.
pub fn with_weekday(
  take child: Child,
  today: Day,
  day: Day,
  weekday: Weekday,
  comes: Bool,
) -> Child {
  spec before = old child
  spec from = before.cell_date(weekday, day)
  claim only_days_differ(before, result)

  // The edit holds until that weekday's next planned change, and alters no other day to come.
  claim every other: Day {
    if other >= max(today, before.start) and (before.is_enrolled or other >= day) {
      result.wants(other)
        == if plan.holds_on(before.planned, from, other) { comes } else { before.wants(other) }
    }
  }

  // Later changes stay, and so do those of the other weekdays.
  claim every other: plan.ChangeDay {
    if other > from or weekday_of(other) != weekday {
      result.planned.get(other) == before.planned.get(other)
    }
  }

  // A correction lists no new change.
  claim every other, _ in result.planned {
    before.planned.has(other) or (other == from and is_dated(before, today, day))
  }

  date = child.cell_date(weekday, day)
  if child.comes_on(date) == comes { return child }
  if is_dated(child, today, day) {
    _ = child.planned.swap_remove(date)
    prove every other: Day {
      plan.holds_on(before.planned, date, other) or child.wants(other) == before.wants(other)
    } by {
      follows_the_same_changes(before, child, date, other)
    }

    prove every other: Day {
      plan.holds_on(before.planned, date, other) == plan.holds_on(child.planned, date, other)
    }

    return with_change(child, date, comes)
  }

  child.planned.retain((earlier, _) => not plan.reaches(earlier, date))
  if child.weekdays.has(weekday) != comes {
    child.weekdays = calendar.toggled(child.weekdays, weekday)
  }

  prove every other: Day {
    if weekday_of(other) != weekday
        or (date <= other and not plan.holds_on(before.planned, date, other)) {
      child.wants(other) == before.wants(other)
    }
  } by {
    follows_the_same_changes(before, child, date, other)
  }

  child
}

pub fn toggled(child: Child, today: Day, day: Day, weekday: Weekday) -> Child {
  with_weekday(child, today, day, weekday, not child.comes_on(child.cell_date(weekday, day)))
}

// Editing a cell while looking ahead never frees a place before then, or moves the child.
pub proof fn a_cell_does_not_reach_back(
  child: Child,
  rooms: [Room],
  today: Day,
  day: Day,
  weekday: Weekday,
  comes: Bool,
  room: Size,
  date: Day,
) {
  claim if with_weekday(child, today, day, weekday, comes) returns edited {
    edited.belongs_to(rooms, room, date) == child.belongs_to(rooms, room, date)
      and if today <= date < weekday.on_or_after(day) {
        edited.takes_a_place(rooms, room, date) == child.takes_a_place(rooms, room, date)
      }
  }
}

// Exactly these weekdays, from `from` through `through`, or for good.
pub data Request { weekdays: List<Weekday>, from: EnteredDay, through: EnteredDay? }

pub fn Request.covers(self, day: Day) -> Bool { is_within(day, @from, @through) }

pub spec fn Request.asks_for(self, day: Day) -> Bool {
  weekday_of(day) is some(weekday) and @weekdays.has(weekday)
}

pub fn with_days(take child: Child, request: Request) -> Child {
  require child.is_enrolled
  spec before = old child
  claim only_days_differ(before, result)
  claim every day: Day {
    result.wants(day)
      == if request.from <= day <= (request.through else day) {
        request.asks_for(day)
      } else {
        before.wants(day)
      }
  }

  for at, weekday in Weekday.all {
    invariant every day: Day {
      child.wants(day)
        == if request.covers(day) and weekday_of(day) is some(it) and Int(it) < at {
          request.asks_for(day)
        } else {
          before.wants(day)
        }
    }

    comes = request.weekdays.has(weekday)
    child = with_weekday_during(child, weekday, comes, request.from, request.through)
  }

  child
}

// Drops the change on `date`, if the child would come on the same days without it.
pub fn without_idle_change(take child: Child, date: Day) -> Child {
  spec before = old child
  claim only_days_differ(before, result)
  claim every day: Day { result.wants(day) == before.wants(day) }

  rest = without_changes(child, [date])
  if rest.comes_on(date) != child.comes_on(date) { return child }
  prove every day: Day { rest.wants(day) == child.wants(day) } by {
    follows_the_same_changes(child, rest, date, day)
  }

  rest
}

// Turns one weekday on or off from `from` through `through`, or for good.
pub fn with_weekday_during(
  child: Child,
  weekday: Weekday,
  comes: Bool,
  from: EnteredDay,
  through: EnteredDay?,
) -> Child {
  require child.is_enrolled
  claim only_days_differ(child, result)
  claim every day: Day {
    result.wants(day)
      == if is_within(day, from, through) and weekday_of(day) == weekday {
        comes
      } else {
        child.wants(day)
      }
  }

  first = weekday.on_or_after(from)
  if not is_within(first, from, through) { return child }
  var changed = copy child
  changed.planned.retain(
    (date, _) => not (plan.reaches(first, date) and is_within(date, from, through))
  )
  prove every day: Day {
    if day < first or weekday_of(day) != weekday { changed.wants(day) == child.wants(day) }
  }

  prove every it: plan.ChangeDay {
    is_within(it, from, through) or child.planned.get(it) == changed.planned.get(it)
  }

  changed = with_change(changed, first, comes)
  prove every day: Day {
    if is_within(day, from, through) and weekday_of(day) == weekday { changed.wants(day) == comes }
  }

  prove every it: plan.ChangeDay {
    is_within(it, from, through) or child.planned.get(it) == changed.planned.get(it)
  }

  last = through else return changed
  afterward = weekday.on_or_after(last + 1)
  changed = with_change(changed, afterward, child.comes_on(afterward))
  prove changed.wants(afterward) == child.wants(afterward)
  prove every it: plan.ChangeDay {
    if afterward < it { child.planned.get(it) == changed.planned.get(it) }
  }

  prove every day: Day {
    if day > last and weekday_of(day) == weekday { changed.wants(day) == child.wants(day) }
  } by {
    prove if day > last and weekday_of(day) == weekday { plan.reaches(afterward, day) }
    follows_the_same_changes(child, changed, afterward, day)
  }

  changed
}

// Plans a change, unless that's how the date stands anyway.
pub fn with_change(take child: Child, date: Day, comes: Bool) -> Child {
  require child.is_enrolled
  spec before = old child
  claim only_days_differ(before, result)
  claim every other: plan.ChangeDay {
    other == date or result.planned.get(other) == before.planned.get(other)
  }

  claim every day: Day {
    result.wants(day)
      == if plan.holds_on(before.planned, date, day) { comes } else { before.wants(day) }
  }

  if child.comes_on(date) != comes { child.planned[date] = comes }
  child
}

pub fn without_changes(take child: Child, dates: [Day]) -> Child {
  claim only_days_differ(old child, result) and result.weekdays == (old child).weekdays
  claim every date: plan.ChangeDay {
    result.planned.get(date) == if dates.has(date) { none } else { (old child).planned.get(date) }
  }

  // No day before the first of them is altered.
  claim every day: Day {
    if every date in dates { day < date } { result.wants(day) == (old child).wants(day) }
  }

  child.planned.retain((date, _) => not dates.has(date))
  child
}

// Two children come alike on `day` if that weekday is the same for both up to then. They also do if
// it has the same changes since `date`, and either has had one or stood the same on `date`.
proof fn follows_the_same_changes(one: Child, other: Child, date: Day, day: Day) {
  claim if (every it: plan.ChangeDay {
    if plan.reaches(it, day) { one.planned.get(it) == other.planned.get(it) }
  })
      and (if weekday_of(day) is some(weekday) {
        one.weekdays.has(weekday) == other.weekdays.has(weekday)
      }) {
    one.wants(day) == other.wants(day)
  }

  claim if plan.reaches(date, day)
      and (every it: plan.ChangeDay {
        if date < it { one.planned.get(it) == other.planned.get(it) }
      })
      and (one.wants(date) == other.wants(date) or not plan.holds_on(one.planned, date, day)) {
    one.wants(day) == other.wants(day)
  }
}
