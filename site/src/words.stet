// How dates, ages and rooms are put into words.
import locale
import ./calendar { Day, Weekday, date_of }
import ./effects { DatedEdit }
import ./forecast { Load }
import ./plan_lines { PlanLine }
import ./refusal { Refusal }
import ./room { Room }
import ./roster { Roster }
import ./schedule { Stay }
import ./trials { Trial }
import ./weekday_edits { Request }

// As in "Mar 4, 2027".
pub fn date(day: Day) -> Text { locale.date(date_of(day)) }

// As in "Mar 4".
pub fn short_date(day: Day) -> Text { locale.date(date_of(day), :month_and_day) }

// As in "Mar".
pub fn month(day: Day) -> Text { locale.date(date_of(day), :short_month) }

// As in "Thu, Mar 4, 2027".
pub fn weekday_and_date(day: Day) -> Text {
  "{locale.date(date_of(day), :short_weekday)}, {date(day)}"
}

// "Until" could be read as including the day of the move, so this names the day before.
pub fn through(stay: Stay) -> Text { "through {date(stay.until - 1)}" }

pub fn age(months: Int) -> Text {
  if months < 24 { return "{months}m" }
  if months % 12 == 0 { "{months / 12}y" } else { "{months / 12}y {months % 12}m" }
}

pub fn age_range(roster: Roster, room: Size) -> Text {
  from = if room == 0 { roster.youngest_months } else { roster.rooms[room - 1].until_months }
  "{age(from)} to {age(roster.rooms[room].until_months)}"
}

pub fn spare(places: Int) -> Text {
  if places > 0 { "{places} free" } else if places == 0 { "full" } else { "{-places} over" }
}

pub fn distance(days: Int) -> Text {
  match days {
    0 => "Today"
    1..=13 => "{days.with_noun("day", "days")} ahead"
    else => "{days / 7} weeks ahead"
  }
}

pub fn room_on_day(rooms: [Room], load: Load) -> Text {
  "{rooms[load.room].name} on {weekday_and_date(load.day)}"
}

pub fn refusal(reason: Refusal) -> Text {
  match reason {
    :no_such_room => "Choose one of the rooms."
    :out_of_range => "A date has to be in the years 2000 to 2099."
    :starts_before_birth => "A child can't start before they're born."
    :ends_before_start => "A child's last day can't be before their first."
    :no_from => "Choose a date for “From”."
    :before_today => "“From” can't be before today."
    :through_before_from => "“Through” can't be before “From”."
    :has_left => "This child has left or outgrown the school by then."
    :in_another_room => "That date was for a room that this child is no longer in."
    :child_gone => "Nothing was saved, because that child is no longer on the roster."
    :not_enrolled => "This child is no longer enrolled."
    :not_waiting => "This child is no longer on the waiting list."
    :no_weekdays => "Choose this child's weekdays to see whether there's a place."
    :advice_changed => "Another tab has just changed the roster. Check the advice, and save again."
    :plan_changed => "Nothing was saved, because another tab has just changed those days."
    :unreadable_roster => "That wasn't saved. Open a backup or start over first."
    :before_arrival(day) => "The move has to come after the first day in that room, {date(day)}."
    :after_last_day(day) => "This child's last day is {date(day)}."
    :set_by_last_day(day) => "This child's last day is {date(day)}. Change that instead."
  }
}

// As in "Tue and Thu".
pub fn weekdays(days: [Weekday]) -> Text { locale.list(days.map(day => "{day.short}")) }

// As in "from Jul 1 through Aug 13, 2027".
pub fn period(from: Day, last: Day?) -> Text {
  end = last else return "from {date(from)}"
  if end == from { return "on {date(from)}" }
  first = if date_of(from).year == date_of(end).year { short_date(from) } else { date(from) }
  "from {first} through {date(end)}"
}

// As in "Drops Tuesdays from Jun 8, 2027".
pub fn planned(line: PlanLine) -> Text {
  when = period(line.from(), line.through())
  :change(change) = line else return "Away {when}"
  days = if change.weekdays is [weekday] { "{weekday.label}s" } else { weekdays(change.weekdays) }
  "{if change.comes { "Adds" } else { "Drops" }} {days} {when}"
}

pub fn hold(trial: Trial) -> Text {
  "{trial.child.name} stays in {trial.after.rooms[trial.stay.room].name} {through(trial.stay)}."
}

pub fn enrollment(trial: Trial) -> Text {
  room = trial.after.rooms[trial.stay.room].name
  "{trial.child.name} starts in {room} on {date(trial.stay.from)}."
}

pub fn request(name: Str, asked: Request) -> Text {
  what = if asked.weekdays.is_empty() { "is away" } else { "comes {weekdays(asked.weekdays)}" }
  "{name} {what} {period(asked.from, asked.through)}."
}

// What else an edit would do, or "" if there's nothing.
pub fn side_effects(dropped: [PlanLine], first_changed_count: Day?) -> Text {
  var sentences = List<Text>()
  if not dropped.is_empty() {
    sentences.push("That removes what's planned: {dropped.map(planned).join("; ")}.")
  }

  if first_changed_count is some(day) {
    first = weekday_and_date(day)
    sentences.push("That also changes headcounts before the table's date, starting on {first}.")
  }

  sentences.join(" ")
}

// A paste can cover every row, so the children are named only if they're few.
pub fn dated_edits(edits: [DatedEdit]) -> Text? {
  first = try edits.min_by(it => it.from)
  if edits.size == 1 {
    verb = if first.comes { "comes" } else { "doesn't come" }
    return "{first.name} {verb} on {first.weekday.label}s from {date(first.from)}."
  }

  var names = List<Text>()
  for it in edits {
    if not names.has(it.name) { names.push(it.name) }
  }

  who = if names.size > 3 { "{names.size} children" } else { locale.list(names) }
  "The weekdays change for {who} from {date(first.from)}."
}

pub fn figures(load: Load) -> Text {
  teachers = load.teachers.with_noun("teacher", "teachers")
  "{load.heads.with_noun("head", "heads")}, {spare(load.spare)}, {teachers}"
}
