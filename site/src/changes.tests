import ./fixtures { day, enrolled, rooms, school, waiting }

// Ada usually leaves Infants on March 15, 2027, and Toddlers on September 11, 2028.
const ada = enrolled("Ada", "2025-09-10")
const march = day("2027-03-01")

fn moves(child: Child) -> List<Text> {
  child.schedule(rooms).moves[..2].map(move => calendar.date_of(move).text())
}

test "holding a child back delays only the next move, by a month each time" {
  once = held_back(ada, rooms, march)
  expect moves(once) == ["2027-04-15", "2028-09-11"]
  expect moves(held_back(once, rooms, march)) == ["2027-05-15", "2028-09-11"]
  expect moves(held_back(ada, rooms, day("2027-03-15"))) == ["2027-03-15", "2028-10-11"]
  expect with_move(once, rooms, march, none) == ada
}

test "a child who's leaving or has left can't be held back" {
  leaving = Child { ..ada, last_day: day("2027-03-05") }
  expect held_back(leaving, rooms, march) fails Refusal.after_last_day(_)
  expect held_back(leaving, rooms, day("2027-03-08")) fails Refusal.has_left
}

test "dates that can't be right are refused" {
  expect with_move(ada, rooms, day("2027-04-01"), day("2027-03-15")) fails Refusal.before_arrival(_)
  expect with_move(ada, rooms, march, 50_000) fails Refusal.out_of_range
  expect with_dates(ada, march, march - 1, none) fails Refusal.starts_before_birth
  expect with_dates(ada, ada.birthday, march, march - 1) fails Refusal.ends_before_start
}

type Position = Int where 0 <= it <= 2
type Ahead = Int where 0 <= it <= 2000

test "a child is always in the room that they were last put in" (steps: List<(Position, Ahead)>) {
  var child = ada
  for (room, ahead) in steps {
    child = in_room(child, rooms, march + ahead, room)
    expect child.schedule(rooms).room_on(march + ahead) == room
  }
}

test "moving a child up early leaves the days before alone, and moving them back undoes it" {
  early = in_room(ada, rooms, march, 1)
  expect moves(early) == ["2027-03-01", "2028-09-11"]
  expect in_room(early, rooms, march, 0) == ada
  expect moves(in_room(ada, rooms, day("2027-04-05"), 0)) == ["2027-05-05", "2028-09-11"]
}

test "a child is enrolled from the latest of the table's date, the date asked for and being old enough" {
  bo = waiting("Bo", "2026-11-20")
  expect enrolled_from(bo, school([]), march).start == march

  // Bo is three months old on a Saturday.
  expect enrolled_from(bo, school([]), day("2027-01-11")).start == day("2027-02-22")
  expect enrolled_from(Child { ..bo, start: march + 7 }, school([]), march).start == march + 7
}

test "a child keeps their place through their last day, whether that's early or late" {
  last_day = day(each("2027-06-04", "2031-08-22"))
  expect with_last_day(ada, rooms, last_day).schedule(rooms).end() == last_day + 1
}
