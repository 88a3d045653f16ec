// Planned changes to a child's weekdays, and the days that the child comes as a result.
import ./calendar { Day, Weekday, weekday_of }

// A change falls on its own weekday, which can be up to a week after the date that was entered.
pub type ChangeDay = Day where 10_957 <= it <= 47_481 + 7 and (it + 3) % 7 < 5

// For the date of each change, whether it starts that date's weekday or stops it.
pub type Plan = Map<ChangeDay, Bool>

// `day` is `date`, or the same day of a later week.
pub fn reaches(date: Day, day: Day) -> Bool {
  claim if weekday_of(date) is not none {
    result == (date <= day and weekday_of(day) == weekday_of(date))
  }

  date <= day and date.floor_mod(7) == day.floor_mod(7)
}

// The date of the change that's in force on `day`.
fn latest_change(planned: Plan, day: Day) -> ChangeDay? {
  claim if result is some(date) { planned.has(date) and reaches(date, day) }
  claim every date, _ in planned {
    if reaches(date, day) { result is some(latest) and date <= latest }
  }

  var latest: ChangeDay? = none
  for date, _ in planned {
    if reaches(date, day) and date >= (latest else date) { latest = date }
  }

  latest
}

// A weekday follows its latest change, and `weekdays` until it has had one.
pub fn comes_on(weekdays: [Weekday], planned: Plan, day: Day) -> Bool {
  claim if every date, _ in planned { not reaches(date, day) } {
    result == (weekday_of(day) is some(weekday) and weekdays.has(weekday))
  }

  claim every date, comes in planned {
    if holds_on(planned, date, day) { result == comes }
  }

  if latest_change(planned, day) is some(date) { return planned.get(date) == true }
  weekday_of(day) is some(weekday) and weekdays.has(weekday)
}

// What's set for `date` still holds on `day`, which is before that weekday's next change.
pub spec fn holds_on(planned: Plan, date: Day, day: Day) -> Bool {
  date <= day and weekday_of(day) == weekday_of(date) and every next, _ in planned {
    not (date < next <= day and weekday_of(next) == weekday_of(date))
  }
}

// A weekday stays as it was the week before, unless a change is planned for that date.
pub proof fn repeats(weekdays: [Weekday], planned: Plan, earlier: Day, day: Day) {
  claim if reaches(earlier, day)
      and every date, _ in planned { not (earlier < date and reaches(date, day)) } {
    comes_on(weekdays, planned, day) == comes_on(weekdays, planned, earlier)
  }
}

// The first day from `from` on that the child comes, or none if they never do again. That's in the
// first week, or else on the date of a change.
pub fn first_visit(weekdays: [Weekday], planned: Plan, from: Day) -> Day? {
  claim if result is some(visit) { from <= visit and comes_on(weekdays, planned, visit) }
  claim every day: Day {
    if from <= day < (result else day + 1) { not comes_on(weekdays, planned, day) }
  }

  for day in from..from + 7 {
    if comes_on(weekdays, planned, day) { return day }
  }

  var visit: Day? = none
  for date, comes in planned {
    if comes and from <= date <= (visit else date) { visit = date }
  }

  prove every date, comes in planned {
    if comes and from <= date { visit is some(first) and first <= date }
  }

  prove every day: Day {
    if from <= day < (visit else day + 1) { not comes_on(weekdays, planned, day) }
  } by {
    if from <= day < (visit else day + 1) {
      repeats(weekdays, planned, from + (day - from).floor_mod(7), day)
    }
  }

  visit
}
