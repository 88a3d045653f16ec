// The table's rows and sections, as they stand on one day.
import fields
import time { Date }
import ./calendar { Day, Weekday, date_of }
import ./child { Child, Identity }
import ./forecast { Forecast }
import ./openings { Opening }
import ./room { Name, Room }
import ./roster { Roster }
import ./weekday_edits

pub type Section = room(Size) | starting_later | waiting | left

// Every section, in the table's order.
pub fn sections(rooms: [Room], opening: Opening?) -> List<Section> {
  all = List.filled_by(rooms.size, room => Section.room(room)) + [:starting_later, :waiting, :left]
  all.sorted_by(section => section.rank(rooms, opening))
}

pub fn section_of(child: Child, rooms: [Room], day: Day) -> Section {
  claim (result is :waiting) == not child.is_enrolled
  claim if child.is_enrolled {
    every room: Size {
      (result == :room(room)) == (child.schedule(rooms).room_on(day) == room)
    }
  }

  if not child.is_enrolled { return :waiting }
  if child.schedule(rooms).room_on(day) is some(room) { return :room(room) }
  if day < child.start { :starting_later } else { :left }
}

// The table groups its rows by this number, and shows the groups in its order. While an opening is
// selected, the waiting list comes straight after that room. So the other sections take the even
// numbers, which leaves an odd one for it after each, and none of theirs changes when it moves.
pub fn Section.rank(self, rooms: [Room], opening: Opening?) -> Int {
  match self {
    :room(room) => 2 * room
    :starting_later => 2 * rooms.size
    :waiting => 2 * (opening?.room else rooms.size) + 1
    :left => 2 * rooms.size + 2
  }
}

// A field for each column. `room` and `moves_up` are blank once the child has left.
pub data Row {
  id: Int,
  section: Int,
  name: Name,
  birthday: Date,
  age_months: Int?,
  room: Text,
  start: Date,
  moves_up: Date?,
  monday: Bool,
  tuesday: Bool,
  wednesday: Bool,
  thursday: Bool,
  friday: Bool,
}

pub Row is fields.Fields

pub fn Row.identity(self) -> Identity {
  Identity { id: @id, name: @name, birthday: @birthday.day_number() }
}

// An opening filters the waiting list, and never hides an enrolled child.
pub fn listed(roster: Roster, forecast: Forecast, day: Day, opening: Opening?) -> List<Child> {
  claim every child in roster.children {
    if child.is_enrolled or opening is none { result.has(child) }
  }

  // It lists just the waiting children who fit, once each.
  claim if opening is some(it) {
    result
      == roster.children.filter(child => child.is_enrolled or it.fits(child, roster, forecast, day))
  } else {
    result == roster.children
  }

  selected = opening else return roster.children
  roster.children.filter(child => child.is_enrolled or selected.fits(child, roster, forecast, day))
}

pub fn row_for(child: Child, rooms: [Room], day: Day, opening: Opening?) -> Row {
  claim every position, room in rooms {
    if child.belongs_to(rooms, position, max(day, child.start)) {
      result.room == room.name and result.moves_up == date_of(child.leaves(rooms, position))
    }
  }

  claim every weekday: Weekday {
    result.comes_on(weekday) == child.wants(weekday.on_or_after(max(day, child.start)))
  }

  stay = child.schedule(rooms).stay_at(day)
  weekdays = child.weekdays_at(day)
  Row {
    id: child.id,
    section: section_of(child, rooms, day).rank(rooms, opening),
    name: child.name,
    birthday: date_of(child.birthday),
    age_months: if day < child.birthday {
      none
    } else {
      calendar.months_between(child.birthday, day)
    },
    room: stay.map(it => rooms[it.room].name) else "",
    start: date_of(child.start),
    moves_up: stay.map(it => date_of(it.until)),
    monday: weekdays.has(:monday),
    tuesday: weekdays.has(:tuesday),
    wednesday: weekdays.has(:wednesday),
    thursday: weekdays.has(:thursday),
    friday: weekdays.has(:friday),
  }
}

pub fn Row.comes_on(self, weekday: Weekday) -> Bool {
  [@monday, @tuesday, @wednesday, @thursday, @friday][Int(weekday)]
}
