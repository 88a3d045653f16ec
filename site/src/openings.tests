import ./fixtures { day, days, enrolled, rooms, school, waiting }
import ./room { Room }

// Infants has two places. Both are taken on Tuesdays until Ada moves up, on March 15.
const two_infants = school([enrolled("Ada", "2025-09-10", "-T---"), enrolled("Bo", "2026-06-10")])

fn fits(child: Child, selected: Str, on: Str) -> Bool {
  Opening { room: 0, weekdays: days(selected) }.fits(
    child,
    two_infants,
    Forecast(two_infants),
    day(on),
  )
}

test "a child has to want the selected days, and every day they want has to be free" {
  cy = waiting("Cy", "2026-05-01", "-T-T-")
  expect not fits(cy, "---T-", "2027-03-08")
  expect fits(cy, "---T-", "2027-03-15") and fits(cy, "-T-T-", "2027-03-15")
  expect not fits(cy, "---TF", "2027-03-15")
  expect not fits(Child { ..cy, is_enrolled: true }, "---T-", "2027-03-15")
}

test "a child has to be the room's age on the table's date" {
  baby = waiting("Di", "2026-12-16", "M----")
  expect not fits(baby, "M----", "2027-03-15") and fits(baby, "M----", "2027-03-16")
  toddler = waiting("Ed", "2025-09-15", "M----")
  expect fits(toddler, "M----", "2027-03-08") and not fits(toddler, "M----", "2027-03-15")
  expect not fits(toddler, "M----", "2027-03-12")
  expect not fits(Child { ..toddler, start: day("2027-03-15") }, "M----", "2027-03-08")
}

test "a child who'd move up in their first week needs a place in the next room too" {
  // Ed would come to Infants on Thursday, March 11, and to Toddlers on the Monday after.
  ed = waiting("Ed", "2025-09-15", "M--T-")
  thursdays = Opening { room: 0, weekdays: [:thursday] }
  for (toddlers, is_offered) in [(2, true), (3, false)] {
    roster = school(List.filled(toddlers, enrolled("Cy", "2025-01-10")))
    expect thursdays.fits(ed, roster, Forecast(roster), day("2027-03-11")) == is_offered
  }
}

test "a child who doesn't fit yet is told when they first would" {
  cy = waiting("Cy", "2026-05-01", "-T-T-").schedule(rooms)
  expect first_clash(Forecast(two_infants), cy)?.day == day("2027-01-05")
  expect first_lasting_start(Forecast(two_infants), cy) == day("2027-03-15")
  di = waiting("Di", "2026-05-01", "M-W-F").schedule(rooms)
  expect first_clash(Forecast(two_infants), di) is none
  expect first_lasting_start(Forecast(two_infants), di) == di.start
}

test "a place that's free now may be needed by younger children who move up" {
  forecast = Forecast(school(List.filled(4, enrolled("Quad", "2025-09-10"))))
  ed = waiting("Ed", "2025-06-01", "--W--").schedule(rooms)
  clash = first_clash(forecast, ed)
  expect clash?.room == 1 and clash?.day == day("2027-03-17")
  expect first_lasting_start(forecast, ed) is none
}

test "a child isn't said to fit from a Monday that's after their last visit" {
  // Every Tuesday of hers is full, unless she stays for the one after Ada has moved up.
  for (last_day, start) in [
    ("2027-03-08", none), ("2027-03-15", none), ("2027-03-16", some("2027-03-15")),
  ] {
    cy = Child { ..waiting("Cy", "2026-05-01", "-T---"), last_day: day(last_day) }
    expect first_lasting_start(Forecast(two_infants), cy.schedule(rooms))
      == start.map(it => day(it))
  }
}

test "a gap of under four weeks doesn't count as opening up" {
  tuesdays = Opening { room: 0, weekdays: [:tuesday] }

  // Cy takes Ada's place, and moves up on November 1.
  for (start, opens) in [("2027-04-05", "2027-11-01"), ("2027-04-12", "2027-03-15")] {
    var with_cy = two_infants
    with_cy.add(Child { ..enrolled("Cy", "2026-05-01"), start: day(start) })
    expect tuesdays.first_free(Forecast(with_cy), day("2027-03-01")) == day(opens)
  }
}

test "a room with no places never opens up" {
  closed = Forecast(Roster(3, [Room { ..rooms[0], capacity: 0 }]))
  expect Opening { room: 0, weekdays: [:tuesday] }.first_free(closed, day("2027-03-01")) is none
}

test "a day that's only full before a child would start doesn't count against them" {
  cy = waiting("Cy", "2026-05-01", "-T-T-")
  expect not fits(Child { ..cy, start: day("2027-03-09") }, "---T-", "2027-03-08")
  expect fits(Child { ..cy, start: day("2027-03-10") }, "---T-", "2027-03-08")
}
