// The table's rows and sections, as they stand on one day.
import fields
import time { Date }
import ./calendar { Day, Weekday, date_of }
import ./child { Child }
import ./room { Name, Room }

pub type Section = room(Size) | starting_later | waiting | left

// Every section, in the table's order.
pub fn sections(rooms: [Room]) -> List<Section> {
  List.filled_by(rooms.size, room => Section.room(room)) + [:starting_later, :waiting, :left]
}

pub fn section_of(child: Child, rooms: [Room], day: Day) -> Section {
  claim (result is :waiting) == not child.is_enrolled
  claim if child.is_enrolled {
    every room: Size {
      (result == :room(room)) == (child.schedule(rooms).room_on(day) == room)
    }
  }

  if not child.is_enrolled { return :waiting }
  if child.schedule(rooms).room_on(day) is some(room) { return :room(room) }
  if day < child.start { :starting_later } else { :left }
}

// The table groups its rows by this number, and shows the groups in its order.
pub fn Section.rank(self, rooms: [Room]) -> Int {
  match self {
    :room(room) => 2 * room
    :starting_later => 2 * rooms.size
    :waiting => 2 * rooms.size + 1
    :left => 2 * rooms.size + 2
  }
}

// A field for each column. `room` and `moves_up` are blank once the child has left.
pub data Row {
  id: Int,
  section: Int,
  name: Name,
  birthday: Date,
  age_months: Int?,
  room: Text,
  start: Date,
  moves_up: Date?,
  monday: Bool,
  tuesday: Bool,
  wednesday: Bool,
  thursday: Bool,
  friday: Bool,
}

pub Row is fields.Fields

pub fn row_for(child: Child, rooms: [Room], day: Day) -> Row {
  stay = child.schedule(rooms).stay_at(day)
  Row {
    id: child.id,
    section: section_of(child, rooms, day).rank(rooms),
    name: child.name,
    birthday: date_of(child.birthday),
    age_months: if day < child.birthday {
      none
    } else {
      calendar.months_between(child.birthday, day)
    },
    room: stay.map(it => rooms[it.room].name) else "",
    start: date_of(child.start),
    moves_up: stay.map(it => date_of(it.until)),
    monday: child.weekdays.has(:monday),
    tuesday: child.weekdays.has(:tuesday),
    wednesday: child.weekdays.has(:wednesday),
    thursday: child.weekdays.has(:thursday),
    friday: child.weekdays.has(:friday),
  }
}
