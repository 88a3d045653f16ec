// A slow, plain model of the rules, which goes through the days one by one. The proofs stop at the
// rules, and allow a refusal, so tests compare the page itself with this. It must share none of the
// rules' code, however alike they look.
import time { Date }
import ./calendar { Day }
import ./child { Child }
import ./fixtures
import ./room { Room }
import ./roster { Roster }
import ./weekday_edits { Request }

pub const today = fixtures.day("2027-03-01")

fn months_after(day: Day, months: Int) -> Day {
  (Date.from_day_number(day).plus_months(months) else panic("too far ahead")).day_number()
}

pub fn weekday_number(day: Day) -> Int { Date.from_day_number(day).weekday() }

fn in_words(date: Date) -> Text {
  weekday = "Mon Tue Wed Thu Fri".words().list()[date.weekday() - 1]
  month = "Jan Feb Mar Apr May Jun Jul Aug Sep Oct Nov Dec".words().list()[date.month - 1]
  "{weekday}, {month} {date.day}, {date.year}"
}

pub fn plain_room(child: Child, day: Day, rooms: [Room] = fixtures.rooms) -> Size? {
  if day < child.start or day > (child.last_day else day) { return none }
  for position, room in rooms {
    var usual = months_after(child.birthday, room.until_months)
    while weekday_number(usual) != 1 { usual += 1 }
    if day < (child.chosen_moves.get(room.id) else usual) { return position }
  }

  if child.last_day is none { none } else { rooms.size - 1 }
}

pub fn plainly_comes(child: Child, day: Day) -> Bool {
  var comes = child.weekdays.any(weekday => Int(weekday) + 1 == weekday_number(day))
  for date in child.planned.keys().sorted() {
    if date <= day and (day - date) % 7 == 0 { comes = child.planned.get(date) == true }
  }

  comes
}

pub fn plain_heads(roster: Roster, room: Size, day: Day) -> Int {
  roster.children.count(
    child => child.is_enrolled
      and plainly_comes(child, day)
      and plain_room(child, day, roster.rooms) == room
  )
}

fn plain_excess(roster: Roster, id: Int, day: Day) -> Int {
  room = roster.rooms.find_where(it => it.id == id) else return 0
  max(0, plain_heads(roster, room, day) - roster.rooms[room].capacity)
}

pub fn plain_warning(before: Roster, after: Roster) -> Text? {
  for day in today..today + 2500 {
    for room in after.rooms {
      if plain_excess(after, room.id, day) > plain_excess(before, room.id, day) {
        return "{room.name} on {in_words(Date.from_day_number(day))}"
      }
    }
  }

  none
}

// The child as held back or enrolled, or none if that has to be refused.
pub fn plain_next_step(take child: Child, day: Day) -> Child? {
  var date = max(day, child.start)
  if not child.is_enrolled {
    while date < months_after(child.birthday, 3) or weekday_number(date) > 5 { date += 1 }
    week = List.filled_by(7, i => date + i)
    _ = try plain_room(child, try week.first_where(visit => plainly_comes(child, visit)))
    return Child { ..child, is_enrolled: true, start: date, asked_start: child.start }
  }

  room = try plain_room(child, date)
  while plain_room(child, date) == room { date += 1 }
  if child.last_day == date - 1 { return none }
  child.chosen_moves[fixtures.rooms[room].id] = months_after(date, 1)
  child
}

// The days on which a request brings the first child to a room that's already full.
pub fn plain_clashes(roster: Roster, request: Request) -> List<Day> {
  child = roster.children[0]
  List
    .filled_by(2500, i => request.from + i)
    .filter(
      day => day <= (request.through else day)
        and request.weekdays.any(weekday => Int(weekday) + 1 == weekday_number(day))
        and not plainly_comes(child, day)
        and plain_room(child, day) is some(room)
        and plain_heads(roster, room, day) >= roster.rooms[room].capacity
    )
}

pub fn plain_first_change(before: Roster, after: Roster, until: Day) -> Text? {
  for day in today..until {
    if [0, 1, 2].any(room => plain_heads(before, room, day) != plain_heads(after, room, day)) {
      return in_words(Date.from_day_number(day))
    }
  }

  none
}

// The lines of the week's file after its first, with the table in its usual order.
pub fn plain_week(roster: Roster, day: Day) -> List<Text> {
  week =
    List.filled_by(7, i => day + i).sorted_by(weekday_number).filter(it => weekday_number(it) <= 5)
  by_name = roster.children.filter(child => child.is_enrolled).sorted_by(child => child.name[..])
  var lines = List<Text>()
  for position, room in roster.rooms {
    var added = List<Text>()
    for child in by_name {
      marks = week.map(
        date => if plain_room(child, date) == position and plainly_comes(child, date) {
          "x"
        } else {
          ""
        }
      )
      line = "{room.name},{child.name},{marks.join(",")}"
      if plain_room(child, day) == position {
        lines.push(line)
      } else if marks.has("x") {
        added.push(line)
      }
    }

    heads = week.map(date => plain_heads(roster, position, date))
    ratio = room.children_per_teacher
    lines += added + [
      "{room.name},Heads,{heads.map(n => "{n}").join(",")}",
      "{room.name},Spare,{heads.map(n => "{room.capacity - n}").join(",")}",
      "{room.name},Teachers,{heads.map(n => "{(n + ratio - 1) / ratio}").join(",")}",
    ]
  }

  lines
}
