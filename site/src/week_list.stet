// The teachers' lists for the five school days from one date, as the lines of a spreadsheet.
import csv
import locale
import ./calendar { Day, Weekday }
import ./child { Child }
import ./forecast { Forecast }
import ./room { Room }
import ./roster { Roster }
import ./words

// Without this, a spreadsheet may not read the file as UTF-8.
const byte_order_mark = "\u{feff}"

// `label` is a child's name or a total's, and `days` has a cell for each weekday.
data Line { label: Text, days: List<Text> }

// `shown` has, for each room, the children whose rows the table is showing under it.
pub fn csv_text(roster: Roster, day: Day, shown: [List<Child>]) -> Text {
  require shown.size == roster.rooms.size

  // `Writer.for_people` would put every cell in quotes on a line that has a negative Spare.
  var file = csv.Writer.for_programs(',')
  dates = Weekday.all.map(it => "{it.short} {words.short_date(it.on_or_after(day))}")
  file.write_row(["Room", "Child"] + dates)
  for position, room in roster.rooms {
    for line in room_lines(roster, position, day, shown[position]) {
      file.write_row([without_formula(room.name), without_formula(line.label)] + line.days)
    }
  }

  "{byte_order_mark}{file.take_text()}"
}

// A spreadsheet would run a cell that starts with one of these signs, unless it has a ' in front.
fn without_formula(name: Str) -> Text {
  if name.trim().bytes.first() is some('=' | '+' | '-' | '@') { "'{name}" } else { name }
}

fn room_lines(roster: Roster, room: Size, day: Day, shown: [Child]) -> List<Line> {
  children = shown + arrivals(roster, room, day)
  children.map(child => child_line(child, roster.rooms, room, day)) + totals(roster, room, day)
}

// Those who come to the room that week, but aren't under it in the table until after `day`.
fn arrivals(roster: Roster, room: Size, day: Day) -> List<Child> {
  var found = roster.children.filter(
    child => child.schedule(roster.rooms).room_on(day) != room
      and visits(child, roster.rooms, room, day).has(true)
  )

  locale.sort_by(edit found, child => child.name)
  found
}

fn child_line(child: Child, rooms: [Room], room: Size, day: Day) -> Line {
  days: List<Text> = visits(child, rooms, room, day).map(comes => if comes { "x" } else { "" })
  Line { label: child.name, days }
}

// For each weekday's column, whether the child comes to the room on its date.
fn visits(child: Child, rooms: [Room], room: Size, day: Day) -> List<Bool> {
  schedule = child.schedule(rooms)
  Weekday.all.map(it => child.is_enrolled and schedule.is_in(room, it.on_or_after(day)))
}

// These count the whole room, whichever of its children are listed.
fn totals(roster: Roster, room: Size, day: Day) -> List<Line> {
  forecast = Forecast(roster)
  loads = Weekday.all.map(it => forecast.load(room, it.on_or_after(day)))
  [
    Line { label: "Heads", days: loads.map(load => "{load.heads}") },
    Line { label: "Spare", days: loads.map(load => "{load.spare}") },
    Line { label: "Teachers", days: loads.map(load => "{load.teachers}") },
  ]
}
