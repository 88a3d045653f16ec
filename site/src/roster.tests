import ./fixtures { day, enrolled, rooms, school }

test "a removed child's id isn't given out again" {
  var roster = school([enrolled("Ada", "2025-09-10"), enrolled("Bo", "2025-10-10")])
  roster.remove(2)
  roster.remove(2)
  expect roster.add(enrolled("Cy", "2025-11-10")) == 3
  expect roster.children.map(child => child.name) == ["Ada", "Cy"]
}

test "removing a room forgets the dates that were chosen for it" {
  var ada = enrolled("Ada", "2025-09-10")
  ada.chosen_moves[1] = day("2027-05-03")
  ada.chosen_moves[2] = day("2028-05-01")
  var roster = school([ada])
  roster.set_rooms(3, [rooms[0], rooms[2]])
  expect roster.children[0].chosen_moves.keys() == [1]
}

test "a saved roster reads back, unless it breaks a rule" {
  roster = school([enrolled("Ada", "2025-09-10"), enrolled("Bo", "2025-10-10")])
  saved = json.encode(roster)
  expect json.try_decode<Roster>(saved.replace("Toddlers", "Infants")) is none
  expect json.try_decode<Roster>(saved) == roster
  expect json.try_decode<Roster>(saved.replace(`"id":2,"name":"Bo"`, `"id":1,"name":"Bo"`)) is none
  expect json.try_decode<Roster>(saved.replace(`"until_months":36`, `"until_months":18`)) is none
}

test "planned changes read back, unless one is on a weekend or belongs to a waiting child" {
  roster = school([fixtures.planning(enrolled("Bo", "2025-10-10"), "-2027-06-11")])
  (saved, friday) = (json.encode(roster), day("2027-06-11"))
  expect json.try_decode<Roster>(saved) == roster
  expect json.try_decode<Roster>(saved.replace("{friday}", "{friday + 1}")) is none
  expect json.try_decode<Roster>(saved.replace(`"is_enrolled":true`, `"is_enrolled":false`)) is none
}

type Gap = Int where 0 <= it <= 2

test "whatever ids a saved roster has, it takes more children and still reads back" (
  low: Gap,
  high: Gap,
  spare: Gap,
) {
  next_id = Int.max_value() - spare
  ids = [Int.min_value(), low - 1, 2, next_id - 1 - high]
  children = ids.map(id => Child { ..enrolled("Ada", "2025-09-10"), id })
  var roster = Roster { youngest_months: 3, rooms, children, next_id }
  for name in ["Bo", "Cy", "Di", "Ed"] {
    id = roster.add(enrolled(name, "2025-10-10"))
    expect roster.child(id)?.name == name
  }

  expect roster.children.size == 8 and children.all(child => roster.child(child.id) == child)
  expect json.try_decode<Roster>(json.encode(roster)) == roster

  // So does a backup that replaces it.
  replaced = roster.replaced_by(roster)
  expect replaced.children.map(it => it.name).sorted()
    == roster.children.map(it => it.name).sorted()
  expect json.try_decode<Roster>(json.encode(replaced)) == replaced
}
