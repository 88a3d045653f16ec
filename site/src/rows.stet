// The table's rows and sections, as they stand on one day.
import fields
import time { Date }
import ./calendar { Day, EnteredDay, Weekday, date_of }
import ./changes
import ./child { Child, Identity }
import ./forecast { Forecast }
import ./openings { Opening }
import ./refusal { Refusal }
import ./room { Name, Room }
import ./roster { Roster }
import ./weekday_edits

pub type Section = room(Size) | starting_later | waiting | left

// Every section, in the table's order.
pub fn sections(rooms: [Room], opening: Opening?) -> List<Section> {
  all = List.filled_by(rooms.size, room => Section.room(room)) + [:starting_later, :waiting, :left]
  all.sorted_by(section => section.rank(rooms, opening))
}

pub fn section_of(child: Child, rooms: [Room], day: Day) -> Section {
  claim (result is :waiting) == not child.is_enrolled
  claim if child.is_enrolled {
    every room: Size {
      (result == :room(room)) == (child.schedule(rooms).room_on(day) == room)
    }
  }

  if not child.is_enrolled { return :waiting }
  if child.schedule(rooms).room_on(day) is some(room) { return :room(room) }
  if day < child.start { :starting_later } else { :left }
}

// The table groups its rows by this number, and shows the groups in its order. While an opening is
// selected, the waiting list comes straight after that room.
pub fn Section.rank(self, rooms: [Room], opening: Opening?) -> Int {
  match self {
    :room(room) => 2 * room
    :starting_later => 2 * rooms.size
    :waiting => 2 * (opening?.room else rooms.size) + 1
    :left => 2 * rooms.size + 2
  }
}

// A field for each column. `room` and `moves_up` are blank once the child has left.
pub data Row {
  id: Int,
  section: Int,
  name: Name,
  birthday: Date,
  age_months: Int?,
  room: Text,
  start: Date,
  moves_up: Date?,
  monday: Bool,
  tuesday: Bool,
  wednesday: Bool,
  thursday: Bool,
  friday: Bool,
}

pub Row is fields.Fields

pub fn Row.identity(self) -> Identity {
  Identity { id: @id, name: @name, birthday: @birthday.day_number() }
}

// An opening filters the waiting list, and never hides an enrolled child.
pub fn listed(roster: Roster, forecast: Forecast, day: Day, opening: Opening?) -> List<Child> {
  claim every child in roster.children {
    if child.is_enrolled or opening is none { result.has(child) }
  }

  // It lists just the waiting children who fit, once each.
  claim if opening is some(it) {
    result
      == roster.children.filter(child => child.is_enrolled or it.fits(child, roster, forecast, day))
  } else {
    result == roster.children
  }

  selected = opening else return roster.children
  roster.children.filter(child => child.is_enrolled or selected.fits(child, roster, forecast, day))
}

pub fn row_for(child: Child, rooms: [Room], day: Day, opening: Opening?) -> Row {
  claim every position, room in rooms {
    if child.belongs_to(rooms, position, max(day, child.start)) {
      result.room == room.name and result.moves_up == date_of(child.leaves(rooms, position))
    }
  }

  claim every weekday: Weekday {
    result.comes_on(weekday) == child.wants(weekday.on_or_after(max(day, child.start)))
  }

  stay = child.schedule(rooms).stay_at(day)
  weekdays = child.weekdays_at(day)
  Row {
    id: child.id,
    section: section_of(child, rooms, day).rank(rooms, opening),
    name: child.name,
    birthday: date_of(child.birthday),
    age_months: if day < child.birthday {
      none
    } else {
      calendar.months_between(child.birthday, day)
    },
    room: stay.map(it => rooms[it.room].name) else "",
    start: date_of(child.start),
    moves_up: stay.map(it => date_of(it.until)),
    monday: weekdays.has(:monday),
    tuesday: weekdays.has(:tuesday),
    wednesday: weekdays.has(:wednesday),
    thursday: weekdays.has(:thursday),
    friday: weekdays.has(:friday),
  }
}

fn Row.comes_on(self, weekday: Weekday) -> Bool {
  [@monday, @tuesday, @wednesday, @thursday, @friday][Int(weekday)]
}

// Applies what was typed or pasted into a child's row. Only the cells that differ are applied,
// since another tab may have changed the rest. But the room and the move-up date would follow a new
// birthday, and the weekdays a new start, so they're also applied if they're among the `pasted`
// fields.
pub fn edited(
  take child: Child,
  rooms: [Room],
  today: Day,
  day: Day,
  before: Row,
  after: Row,
  pasted: [Text],
) -> Child {
  spec was = old child

  // No edit of a row enrolls a child, or changes a cell that wasn't edited.
  claim if succeeds {
    (result.id, result.is_enrolled, result.last_day) == (was.id, was.is_enrolled, was.last_day)
      and (after.name != before.name or result.name == was.name)
      and (after.birthday != before.birthday or result.birthday == was.birthday)
      and (after.start != before.start or result.start == was.start)
      and (sets_room(before, after, pasted)
        or sets_move(before, after, pasted)
        or result.chosen_moves == was.chosen_moves)
  }

  // Each cell that was edited gets what was typed.
  claim if succeeds {
    (after.name == before.name or result.name == after.name.trim())
      and (after.birthday == before.birthday or result.birthday == after.birthday.day_number())
      and (after.start == before.start or result.start == after.start.day_number())
  }

  claim if succeeds and today <= day {
    every weekday: Weekday {
      if result.cell_date(weekday, day) returns date {
        result.wants(date)
          == if sets_weekday(before, after, pasted, weekday) {
            after.comes_on(weekday)
          } else {
            was.wants(date)
          }
      }
    }
  }

  // Planned changes keep their dates when any other cell is edited.
  claim if succeeds
      and every weekday: Weekday { not sets_weekday(before, after, pasted, weekday) } {
    result.weekdays == was.weekdays and identical(result.planned, was.planned)
  }

  claim if succeeds and roster.are_in_order(rooms) {
    every position, room in rooms {
      if room.name != after.room {
        true
      } else if not sets_move(before, after, pasted) {
        not sets_room(before, after, pasted)
          or result.belongs_to(rooms, position, max(day, result.start))
      } else if after.moves_up?.day_number() is some(move) {
        result.leaves(rooms, position) == min(move, (result.last_day else move) + 1)
      } else {
        not result.chosen_moves.has(room.id)
      }
    }
  }

  // A move-up date is for the room that's beside it, and never ends the child's stay in another.
  // Blanking one can also restore other rooms' usual dates.
  claim if succeeds and roster.are_in_order(rooms) and not sets_room(before, after, pasted) {
    every room in rooms {
      room.name == after.room
        or result.chosen_moves.get(room.id) == was.chosen_moves.get(room.id)
        or (after.moves_up is none and not result.chosen_moves.has(room.id))
    }
  }

  if after.name != before.name { child.name = after.name.trim() }
  birthday = edited_day(child.birthday, before.birthday, after.birthday)
  start = edited_day(child.start, before.start, after.start)
  child = changes.with_dates(child, birthday, start, child.last_day)
  child = with_weekday_cells(child, today, day, before, after, pasted)

  if sets_room(before, after, pasted) {
    room = rooms.find_where(it => it.name == after.room) else fail Refusal.no_such_room
    child = changes.in_room(child, rooms, day, room)
  }

  if not sets_move(before, after, pasted) { return child }
  (stay, move) = (changes.current_stay(child, rooms, day), after.moves_up?.day_number())
  if rooms[stay.room].name != after.room { fail Refusal.in_another_room }
  if move == stay.until { child } else { changes.with_move(child, rooms, day, move) }
}

fn with_weekday_cells(
  take child: Child,
  today: Day,
  day: Day,
  before: Row,
  after: Row,
  pasted: [Text],
) -> Child {
  spec was = old child
  claim weekday_edits.only_days_differ(was, result)
  claim if today <= day {
    every weekday: Weekday {
      if was.cell_date(weekday, day) returns date {
        result.wants(date)
          == if sets_weekday(before, after, pasted, weekday) {
            after.comes_on(weekday)
          } else {
            was.wants(date)
          }
      }
    }
  }

  claim if every weekday: Weekday { not sets_weekday(before, after, pasted, weekday) } {
    identical(result, was)
  }

  for at, weekday in Weekday.all {
    invariant weekday_edits.only_days_differ(was, child)
    invariant if today <= day {
      every other: Weekday {
        if was.cell_date(other, day) returns date {
          child.wants(date)
            == if Int(other) < at and sets_weekday(before, after, pasted, other) {
              after.comes_on(other)
            } else {
              was.wants(date)
            }
        }
      }
    }

    if not sets_weekday(before, after, pasted, weekday) { continue }
    child = weekday_edits.with_weekday(child, today, day, weekday, after.comes_on(weekday))
  }

  child
}

// Whether this edit chooses a room that an enrolled child has left by `day`.
pub fn moves_down(
  child: Child,
  rooms: [Room],
  day: Day,
  before: Row,
  after: Row,
  pasted: [Text],
) -> Bool {
  room = rooms.find_where(it => it.name == after.room) else return false
  child.is_enrolled and sets_room(before, after, pasted) and child.leaves(rooms, room) <= day
}

// The blank cells of a child who has left say nothing when they're pasted over other blanks.
fn sets_room(before: Row, after: Row, pasted: [Text]) -> Bool {
  after.room != before.room or (pasted.has("room") and after.room != "")
}

fn sets_move(before: Row, after: Row, pasted: [Text]) -> Bool {
  after.moves_up != before.moves_up or (pasted.has("moves_up") and after.moves_up is not none)
}

fn sets_weekday(before: Row, after: Row, pasted: [Text], weekday: Weekday) -> Bool {
  after.comes_on(weekday) != before.comes_on(weekday) or pasted.has(weekday.name)
}

fn edited_day(current: EnteredDay, before: Date, after: Date) -> EnteredDay {
  if after == before { current } else { changes.entered(after.day_number()) }
}
