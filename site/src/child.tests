import ./fixtures { day, enrolled, rooms }

fn stays(child: Child, from: Str = "2027-01-01") -> List<Text> {
  child.schedule(rooms)
    .stays_from(day(from))
    .map(
      stay => "{rooms[stay.room].name} {calendar.date_of(stay.from)} {calendar.date_of(stay.until)}"
    )
}

test "a child moves up on the Monday on or after outgrowing a room" {
  // Ada is 18 months old on a Wednesday, three on a Sunday and five on a Tuesday.
  expect stays(enrolled("Ada", "2025-09-10")) == [
    "Infants 2027-01-04 2027-03-15",
    "Toddlers 2027-03-15 2028-09-11",
    "Pre-K 2028-09-11 2030-09-16",
  ]
  expect rooms[0].usual_move(day("2025-09-15")) == day("2027-03-15")
}

test "a room can keep its children until September" {
  expect Room { ..rooms[2], waits_for_september: true }.usual_move(day("2022-02-10"))
    == day("2027-09-01")
}

test "a child is only in a room on their own weekdays, from their first day to their last" {
  schedule =
    Child { ..enrolled("Ada", "2025-09-10", "M--T-"), last_day: day("2027-01-14") }.schedule(rooms)
  present = List.filled_by(40, i => day("2026-12-20") + i).filter(d => schedule.is_in(0, d))
  expect present.map(d => calendar.date_of(d).day) == [4, 7, 11, 14]
}

test "a child who's kept past the next room's age skips that room" {
  var ada = enrolled("Ada", "2025-09-10")
  ada.chosen_moves[1] = day("2029-01-01")
  expect stays(ada) == ["Infants 2027-01-04 2029-01-01", "Pre-K 2029-01-01 2030-09-16"]
  expect stays(ada, from: "2030-09-16") == []
}
