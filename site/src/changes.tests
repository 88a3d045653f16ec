import ./fixtures { day, enrolled, rooms, school, waiting }

// Ada usually leaves Infants on March 15, 2027, and Toddlers on September 11, 2028.
const ada = enrolled("Ada", "2025-09-10")
const march = day("2027-03-01")

fn moves(child: Child) -> List<Text> {
  child.schedule(rooms).moves[..2].map(move => calendar.date_of(move).text())
}

test "holding a child back delays only the next move, by a month each time" {
  once = held_back(ada, rooms, march)
  expect moves(once) == ["2027-04-15", "2028-09-11"]
  expect moves(held_back(once, rooms, march)) == ["2027-05-15", "2028-09-11"]
  expect moves(held_back(ada, rooms, day("2027-03-15"))) == ["2027-03-15", "2028-10-11"]
  expect with_move(once, rooms, march, none) == ada
}

test "a child who's leaving or has left can't be held back" {
  leaving = Child { ..ada, last_day: day("2027-03-05") }
  expect held_back(leaving, rooms, march) fails Refusal.after_last_day(_)
  expect held_back(leaving, rooms, day("2027-03-08")) fails Refusal.has_left
}

test "dates that can't be right are refused" {
  expect with_move(ada, rooms, day("2027-04-01"), day("2027-03-15")) fails Refusal.before_arrival(_)
  expect with_move(ada, rooms, march, 50_000) fails Refusal.out_of_range
  expect with_dates(ada, march, march - 1, none) fails Refusal.starts_before_birth
  expect with_dates(ada, ada.birthday, march, march - 1) fails Refusal.ends_before_start
}

type Position = Int where 0 <= it <= 2
type Ahead = Int where 0 <= it <= 2000

test "a child is always in the room that they were last put in" (steps: List<(Position, Ahead)>) {
  var child = ada
  for (room, ahead) in steps {
    child = in_room(child, rooms, march + ahead, room)
    expect child.schedule(rooms).room_on(march + ahead) == room
  }
}

test "moving a child up early leaves the days before alone, and moving them back undoes it" {
  early = in_room(ada, rooms, march, 1)
  expect moves(early) == ["2027-03-01", "2028-09-11"]
  expect in_room(early, rooms, march, 0) == ada
  expect moves(in_room(ada, rooms, day("2027-04-05"), 0)) == ["2027-05-05", "2028-09-11"]
}

test "moving a child back after a jump of two rooms gives back the room that they skipped" {
  jumped = in_room(ada, rooms, march, 2)
  expect moves(jumped) == ["2027-03-01", "2027-03-01"]
  expect moves(in_room(jumped, rooms, march + each(0, 1), 0)) == ["2027-03-15", "2028-09-11"]
}

test "Delete restores the rooms that a move skips, and keeps the dates of the others" {
  child = held_back(ada, rooms, day("2030-01-07"))
  leaving = with_last_day(child, each(none, some(march + 2), some(march + 900)))
  jumped = Child { ..in_room(child, rooms, march + each(7, 14), 2), last_day: leaving.last_day }
  expect with_move(jumped, rooms, march, none) == leaving

  later = held_back(ada, rooms, day("2028-01-03"))
  expect with_move(held_back(later, rooms, march), rooms, march, none) == later
}

test "a skipped room is given back to a child who has outgrown the one that they return to" {
  (child, later) = (each(ada, held_back(ada, rooms, march)), day("2027-03-22"))
  jumped = in_room(child, rooms, later, 2)
  expect moves(in_room(jumped, rooms, later, 0)) == ["2027-04-22", "2028-09-11"]
}

test "moving a child up and back keeps a later move that was set by hand" {
  held = held_back(ada, rooms, day("2028-01-03"))
  expect in_room(in_room(held, rooms, march, 1), rooms, march, 0) == held
}

test "a child is enrolled from the latest of the table's date, the date asked for and being old enough" {
  bo = waiting("Bo", "2026-11-20")
  expect enrolled_from(bo, school([]), march).start == march

  // Bo is three months old on a Saturday.
  expect enrolled_from(bo, school([]), day("2027-01-11")).start == day("2027-02-22")
  expect enrolled_from(Child { ..bo, start: march + 7 }, school([]), march).start == march + 7
}

test "a child keeps their place through their last day, whether that's early or late" {
  last_day = day(each("2027-06-04", "2031-08-22"))
  expect with_last_day(ada, last_day).schedule(rooms).end() == last_day + 1
}

test "taking back a last day brings back the date that it overrode, even one set by hand" {
  child = each(ada, held_back(ada, rooms, day("2030-01-07")))
  leaving = with_last_day(child, day(each("2027-06-04", "2030-10-15", "2031-08-22")))
  expect with_last_day(leaving, none) == child
}

test "a last day still holds after a birthday is corrected, or an older room is added" {
  last_day = day("2030-09-13")
  leaving = with_last_day(ada, last_day)
  older = with_dates(leaving, day("2024-09-10"), ada.start, last_day)
  expect older.schedule(rooms).end() == last_day + 1

  // She's five on September 10, 2029, and then goes on to the new room.
  more_rooms = rooms + [Room { ..rooms[2], id: 4, name: "Kindergarten", until_months: 66 }]
  schedule = with_last_day(older, last_day).schedule(more_rooms)
  expect schedule.stay_at(last_day)
    == Stay { room: 3, from: day("2029-09-10"), until: last_day + 1 }
}
