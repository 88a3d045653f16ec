// How dates, ages and rooms are put into words.
import locale
import ./calendar { Day, date_of }
import ./roster { Roster }

// As in "Mar 4, 2027".
pub fn date(day: Day) -> Text { locale.date(date_of(day)) }

// As in "Mar 4".
pub fn short_date(day: Day) -> Text { locale.date(date_of(day), :month_and_day) }

// As in "Thu, Mar 4, 2027".
pub fn weekday_and_date(day: Day) -> Text {
  "{locale.date(date_of(day), :short_weekday)}, {date(day)}"
}

pub fn age(months: Int) -> Text {
  if months < 24 { return "{months}m" }
  if months % 12 == 0 { "{months / 12}y" } else { "{months / 12}y {months % 12}m" }
}

pub fn age_range(roster: Roster, room: Size) -> Text {
  from = if room == 0 { roster.youngest_months } else { roster.rooms[room - 1].until_months }
  "{age(from)} to {age(roster.rooms[room].until_months)}"
}

pub fn spare(places: Int) -> Text {
  if places > 0 { "{places} free" } else if places == 0 { "full" } else { "{-places} over" }
}
