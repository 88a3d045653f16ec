// The teachers' lists for the five school days from one date, as the lines of a spreadsheet.
import csv
import locale
import ./calendar { Day, Weekday }
import ./child { Child }
import ./forecast { Forecast }
import ./room { Room }
import ./roster { Roster }
import ./words

// Without this, a spreadsheet may not read the file as UTF-8.
const byte_order_mark = "\u{feff}"

// `label` is a child's name or a total's, and `days` has a cell for each weekday.
data WeekLine { label: Text, days: List<Text> }

// `shown` has, for each room, the children whose rows the table is showing under it.
pub fn csv_text(roster: Roster, day: Day, shown: [List<Child>]) -> Text {
  require shown.size == roster.rooms.size

  // `Writer.for_people` would put every cell in quotes on a line that has a negative Spare.
  var file = csv.Writer.for_programs(',')
  dates = Weekday.all.map(it => "{it.short} {words.short_date(it.on_or_after(day))}")
  file.write_row(["Room", "Child"] + dates)
  for position, room in roster.rooms {
    for line in room_lines(roster, position, day, shown[position]) {
      file.write_row([without_formula(room.name), without_formula(line.label)] + line.days)
    }
  }

  "{byte_order_mark}{file.take_text()}"
}

// A spreadsheet would run a cell that starts with one of these signs, unless it has a ' in front.
fn without_formula(name: Str) -> Text {
  if name.trim().bytes.first() is some('=' | '+' | '-' | '@') { "'{name}" } else { name }
}

fn room_lines(roster: Roster, room: Size, day: Day, shown: [Child]) -> List<WeekLine> {
  require room < roster.rooms.size

  // The rows that are showing keep their order. Then come all who arrive, once each, and the
  // totals.
  claim result.size >= shown.size + 3
  claim every at, child in shown { result[at] == child_line(child, roster.rooms, room, day) }
  claim is_permutation(
    result[shown.size..result.size - 3],
    roster.children
      .filter(child => arrives(child, roster.rooms, room, day))
      .map(child => child_line(child, roster.rooms, room, day)),
  )

  claim result[result.size - 3..] == totals(roster, room, day)

  own = shown.map(child => child_line(child, roster.rooms, room, day))
  arriving = roster.children.filter(child => arrives(child, roster.rooms, room, day))
  var added = arriving.map(child => child_line(child, roster.rooms, room, day))
  locale.sort_by(edit added, line => line.label)
  own + added + totals(roster, room, day)
}

// Whether the child comes to the room that week, though the table doesn't have them under it yet.
fn arrives(child: Child, rooms: [Room], room: Size, day: Day) -> Bool {
  claim result
    == (not child.belongs_to(rooms, room, day)
      and any weekday: Weekday { child.takes_a_place(rooms, room, weekday.on_or_after(day)) })

  child.schedule(rooms).room_on(day) != room and child_line(child, rooms, room, day).days.has("x")
}

fn child_line(child: Child, rooms: [Room], room: Size, day: Day) -> WeekLine {
  claim result.label == child.name and result.days.size == 5

  // There's an x on just the dates that the child really comes to the room.
  claim every weekday: Weekday {
    result.days[Int(weekday)]
      == if child.takes_a_place(rooms, room, weekday.on_or_after(day)) { "x" } else { "" }
  }

  schedule = child.schedule(rooms)
  days: List<Text> = Weekday.all.map(
    it => if child.is_enrolled and schedule.is_in(room, it.on_or_after(day)) { "x" } else { "" }
  )

  WeekLine { label: child.name, days }
}

// These count the whole room, whichever of its children are listed.
fn totals(roster: Roster, room: Size, day: Day) -> List<WeekLine> {
  require room < roster.rooms.size
  claim result.size == 3 and result.all(line => line.days.size == 5)
  claim result[0].label == "Heads" and result[1].label == "Spare" and result[2].label == "Teachers"
  spec ratio = roster.rooms[room].children_per_teacher
  claim every weekday: Weekday {
    heads = roster.heads(room, weekday.on_or_after(day))
    result[0].days[Int(weekday)] == "{heads}"
      and result[1].days[Int(weekday)] == "{roster.rooms[room].capacity - heads}"
      and result[2].days[Int(weekday)] == "{(heads + ratio - 1) / ratio}"
  }

  forecast = Forecast(roster)
  loads = Weekday.all.map(it => forecast.load(room, it.on_or_after(day)))
  prove every weekday: Weekday {
    load = loads[Int(weekday)]
    load.heads == roster.heads(room, weekday.on_or_after(day))
      and load.spare == roster.rooms[room].capacity - load.heads
      and load.teachers == (load.heads + ratio - 1) / ratio
  }

  [
    WeekLine { label: "Heads", days: loads.map(load => "{load.heads}") },
    WeekLine { label: "Spare", days: loads.map(load => "{load.spare}") },
    WeekLine { label: "Teachers", days: loads.map(load => "{load.teachers}") },
  ]
}
