import ./fixtures { day, enrolled, rooms, school }
import ./room { Room }

const today = day("2027-03-01")

test "the youngest room is named on a tie, and the days before today don't count" {
  before = school([enrolled("Cy", "2025-01-10"), enrolled("Bo", "2026-06-10")])
  var after = copy before
  after.set_rooms(3, rooms.map(room => Room { ..room, capacity: 0 }))
  expect new_overflow(before, after, today).map(load => (load.room, load.day)) == (0, today)
}

test "a room that was over already isn't reported for moving down the list" {
  before = school(List.filled(4, enrolled("Cy", "2025-01-10")))
  var after = copy before
  after.set_rooms(3, [Room { ..rooms[0], id: 4, name: "Newborns", until_months: 9 }] + rooms)
  expect new_overflow(before, after, today) is none
}
