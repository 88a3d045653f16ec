// School days. The rules count in day numbers, and a Date is only for reading and showing one.
import time { Date }

// The number of days since January 1, 1970.
pub type Day = Int

// A day that someone may enter. The limit catches a mistyped year, and keeps the forecast short.
pub type EnteredDay = Day where 10_957 <= it <= 47_481, "must be in the years 2000 to 2099"

pub const last_entered_day: EnteredDay = 47_481

pub table Weekday | short: Str | label: Str {
  monday          | "Mon"      | "Monday"
  tuesday         | "Tue"      | "Tuesday"
  wednesday       | "Wed"      | "Wednesday"
  thursday        | "Thu"      | "Thursday"
  friday          | "Fri"      | "Friday"
}

pub fn date_of(day: Day) -> Date { Date.from_day_number(day) }

pub fn entered_day(date: Date) -> EnteredDay? { EnteredDay.of(date.day_number()) }

// A period with no `through` never ends.
pub fn is_within(day: Day, from: Day, through: Day?) -> Bool { from <= day <= (through else day) }

// Day 0 was a Thursday. Adding after the first remainder can't overflow, so a claim covers any day.
fn days_since_monday(day: Day) -> Int { (day.floor_mod(7) + 3) % 7 }

// Returns none for a Saturday or a Sunday.
pub fn weekday_of(day: Day) -> Weekday? {
  // Every claim about a weekday rests on this. Day 4 was Monday, January 5, 1970.
  claim every weekday: Weekday {
    (result == weekday) == ((day - 4).floor_mod(7) == Int(weekday))
  }

  match days_since_monday(day) {
    0 => :monday
    1 => :tuesday
    2 => :wednesday
    3 => :thursday
    4 => :friday
    else => none
  }
}

pub fn Weekday.on_or_after(self, day: Day) -> Day {
  claim day <= result < day + 7 and weekday_of(result) == self

  day + (Int(self) - days_since_monday(day)).floor_mod(7)
}

pub fn school_day_on_or_after(day: Day) -> Day {
  claim day <= result <= day + 2 and weekday_of(result) is not none
  claim every skipped in day..result { weekday_of(skipped) is none }

  if weekday_of(day) is none { Weekday.monday.on_or_after(day) } else { day }
}

pub fn monday_of(day: Day) -> Day { day - days_since_monday(day) }

// If the new month is too short for the day, this gives its last day.
pub fn plus_months(day: Day, months: Int) -> Day {
  spec from = date_of(day)
  spec to = date_of(result)
  claim to.year * 12 + to.month == from.year * 12 + from.month + months
  claim to.day == min(from.day, time.month_length(to.year, to.month))
  claim if months > 0 { result > day }

  (date_of(day).plus_months(months) else panic("entered days are far from year 9999")).day_number()
}

pub fn months_between(from: Day, to: Day) -> Int { date_of(from).months_until(date_of(to)) }

pub fn first_of_month(day: Day) -> Day { date_of(day).with_day(1).day_number() }

pub fn september_first_on_or_after(day: Day) -> Day {
  claim day <= result < day + 366 and date_of(result).month == 9 and date_of(result).day == 1

  this_year = plus_months(first_of_month(day), 9 - date_of(day).month)
  if this_year >= day { this_year } else { plus_months(this_year, 12) }
}

// Adds the weekday or takes it out, and returns them in the week's order.
pub fn toggled(weekdays: [Weekday], weekday: Weekday) -> List<Weekday> {
  claim result.has(weekday) != weekdays.has(weekday)
  claim every other: Weekday { other == weekday or result.has(other) == weekdays.has(other) }

  Weekday.all.filter(other => weekdays.has(other) != (other == weekday))
}
