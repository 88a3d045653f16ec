// Planned changes to a child's weekdays, and the days that the child comes as a result.
import ./calendar { Day, Weekday, weekday_of }

// A change falls on its own weekday, which can be up to a week after the date that was entered.
pub type ChangeDay = Day where 10_957 <= it <= 47_481 + 7 and (it + 3) % 7 < 5

// For the date of each change, whether it starts that date's weekday or stops it.
pub type Plan = Map<ChangeDay, Bool>

// `day` is `date`, or the same day of a later week.
pub fn reaches(date: Day, day: Day) -> Bool {
  claim if weekday_of(date) is not none {
    result == (date <= day and weekday_of(day) == weekday_of(date))
  }

  date <= day and date.floor_mod(7) == day.floor_mod(7)
}

// The date of the change that's in force on `day`.
fn latest_change(planned: Plan, day: Day) -> ChangeDay? {
  claim if result is some(date) { planned.has(date) and reaches(date, day) }
  claim every date, _ in planned {
    if reaches(date, day) { result is some(latest) and date <= latest }
  }

  var latest: ChangeDay? = none
  for date, _ in planned {
    if reaches(date, day) and date >= (latest else date) { latest = date }
  }

  latest
}

// A weekday follows its latest change, and `weekdays` until it has had one.
pub fn comes_on(weekdays: [Weekday], planned: Plan, day: Day) -> Bool {
  claim if every date, _ in planned { not reaches(date, day) } {
    result == (weekday_of(day) is some(weekday) and weekdays.has(weekday))
  }

  claim every date, comes in planned {
    if holds_on(planned, date, day) { result == comes }
  }

  if latest_change(planned, day) is some(date) { return planned.get(date) == true }
  weekday_of(day) is some(weekday) and weekdays.has(weekday)
}

// What's set for `date` still holds on `day`, which is before that weekday's next change.
pub spec fn holds_on(planned: Plan, date: Day, day: Day) -> Bool {
  date <= day and weekday_of(day) == weekday_of(date) and every next, _ in planned {
    not (date < next <= day and weekday_of(next) == weekday_of(date))
  }
}
