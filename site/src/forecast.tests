import ./calendar { Weekday }
import ./child { Child }
import ./fixtures { day, enrolled, planning, rooms, school, waiting }
import ./openings { Opening }

test "heads, spare places and teachers follow the children from room to room" {
  forecast = Forecast(school([
    enrolled("Ada", "2025-09-10", "M-W--"),
    enrolled("Bo", "2025-01-10"),
    enrolled("Cy", "2025-02-10", "MT---"),
    waiting("Di", "2025-02-10"),
  ]))
  for (date, figures) in [
    ("2027-03-08", (2, 1, 1)), ("2027-03-15", (3, 0, 2)), ("2027-03-18", (1, 2, 1)),
    ("2027-03-20", (0, 3, 0)),
  ] {
    load = forecast.load(1, day(date))
    expect (load.heads, load.spare, load.teachers) == figures
  }
}

test "the first overflow is on a day that the extra child really comes, even years ahead" {
  var children = List.filled(4, enrolled("Quad", "2026-01-10"))
  children.push(enrolled("Ada", "2026-06-10", "---T-"))
  forecast = Forecast(school(children))

  // Ada is three on Sunday, June 10, 2029, and joins the other four in Pre-K that week.
  overflow = forecast.first_overflow(day("2029-02-01"))
  expect overflow == Load { room: 2, day: day("2029-06-14"), heads: 5, spare: -1, teachers: 2 }
  expect forecast.first_overflow(day("2031-01-10")) is none
}

test "each date is counted by its own weekdays, in whatever order they were planned" {
  bo = planning(enrolled("Bo", "2026-06-10", "-T---"), "+2027-09-07 -2027-06-08 +2027-06-11")
  forecast = Forecast(school([bo]))
  for (date, heads) in [
    ("2027-06-01", 1), ("2027-06-04", 0), ("2027-06-08", 0), ("2027-06-11", 1), ("2027-08-31", 0),
    ("2027-09-07", 1),
  ] {
    expect forecast.heads(0, day(date)) == heads
  }
}

test "the first overflow can come from a planned change, in a week when nobody moves" {
  var children = List.filled(2, enrolled("Twin", "2026-06-10"))
  children.push(planning(enrolled("Bo", "2026-06-10", "-----"), "+2027-07-15 -2027-07-22"))
  forecast = Forecast(school(children))
  expect forecast.first_overflow(day("2027-03-01"))?.day == day("2027-07-15")
  expect forecast.first_overflow(day("2027-07-16")) is none
}

expect Forecast(school([])).first_overflow(day("2027-01-04")) is none

type Offset = Int where 0 <= it <= 1500
data Drawn { age: Offset, weekdays: List<Weekday>, is_enrolled: Bool, moves: [Offset?; 2] }

test "whatever the moves, the rooms' heads add up to the enrolled children who come that day" (
  drawn: List<Drawn>,
  weekday: Weekday,
) {
  today = weekday.on_or_after(day("2027-03-01"))
  children = drawn.map(it => {
    var child = Child {
      ..enrolled("Ada", "2025-01-01"),
      birthday: today - it.age,
      weekdays: it.weekdays,
      is_enrolled: it.is_enrolled,
    }

    for i, move in it.moves {
      if move is some(offset) { child.chosen_moves[rooms[i].id] = today - 750 + offset }
    }

    child
  })

  forecast = Forecast(school(children))
  expect [0, 1, 2].sum(room => forecast.heads(room, today))
    == drawn.count(it => it.is_enrolled and it.weekdays.has(weekday))
}

// Counting each day to 2099 would take more steps than a test is allowed.
test "no date in 2099 slows the searches that follow every edit" {
  (zed, far) = (enrolled("Zed", "2026-06-01"), day("2099-12-31"))
  child = each(
    Child { ..zed, last_day: far },
    Child { ..zed, birthday: far, start: far },
    Child { ..zed, chosen_moves: Map.of([1], id => (id, far)) },
  )
  var roster = Roster(3, rooms.map(room => Room { ..room, capacity: 999 }))
  for _ in 0..300 { roster.add(child) }
  (forecast, opening) = (Forecast(roster), Opening { room: 2, weekdays: Weekday.all })
  is_opening = each(true, false)
  for from in day("2027-03-01")..day("2029-03-01") {
    if is_opening {
      expect opening.next_full_day(forecast, from) is none
    } else {
      expect forecast.first_overflow(from) is none
    }
  }
}
