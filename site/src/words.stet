// How dates, ages and rooms are put into words.
import locale
import ./calendar { Day, date_of }
import ./forecast { Load }
import ./room { Room }
import ./roster { Roster }

// As in "Mar 4, 2027".
pub fn date(day: Day) -> Text { locale.date(date_of(day)) }

// As in "Mar 4".
pub fn short_date(day: Day) -> Text { locale.date(date_of(day), :month_and_day) }

// As in "Thu, Mar 4, 2027".
pub fn weekday_and_date(day: Day) -> Text {
  "{locale.date(date_of(day), :short_weekday)}, {date(day)}"
}

pub fn age(months: Int) -> Text {
  if months < 24 { return "{months}m" }
  if months % 12 == 0 { "{months / 12}y" } else { "{months / 12}y {months % 12}m" }
}

pub fn age_range(roster: Roster, room: Size) -> Text {
  from = if room == 0 { roster.youngest_months } else { roster.rooms[room - 1].until_months }
  "{age(from)} to {age(roster.rooms[room].until_months)}"
}

pub fn spare(places: Int) -> Text {
  if places > 0 { "{places} free" } else if places == 0 { "full" } else { "{-places} over" }
}

pub fn distance(days: Int) -> Text {
  match days {
    0 => "Today"
    1..=13 => "{days.with_noun("day", "days")} ahead"
    else => "{days / 7} weeks ahead"
  }
}

pub fn room_on_day(rooms: [Room], load: Load) -> Text {
  "{rooms[load.room].name} on {weekday_and_date(load.day)}"
}
