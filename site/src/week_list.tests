import random
import test_tabs { BrowserTab, css, open_tab, wait }
import time { Date }
import ./fixtures { enrolled }
import ./page_steps {
  cell, change_days, fold, go_to, open_on_phone, open_school, open_small_school, opening, search,
  sections, selected, set_cell, week_lines,
}
import ./plain_model { plain_room, plain_week, today }
import ./random_schools { draw_school }

with test_tabs

fn toddlers(tab: BrowserTab) -> List<Text> {
  week_lines(tab).filter(it => it.starts_with("Toddlers,"))
}

const this_week = """
  Room,Child,Mon Mar 1,Tue Mar 2,Wed Mar 3,Thu Mar 4,Fri Mar 5
  Infants,Ada,,x,x,x,
  Infants,Bo,x,x,x,x,x
  Infants,Heads,1,2,2,2,1
  Infants,Spare,1,0,0,0,1
  Infants,Teachers,1,2,2,2,1
  Toddlers,Cy,x,x,x,x,x
  Toddlers,Di,x,x,x,x,
  Toddlers,Ed,x,,x,,x
  Toddlers,Heads,3,2,3,2,2
  Toddlers,Spare,0,1,0,1,1
  Toddlers,Teachers,2,1,2,1,1
  Pre-K,Heads,0,0,0,0,0
  Pre-K,Spare,4,4,4,4,4
  Pre-K,Teachers,0,0,0,0,0
  """

test "this week's file has every room, with its children and its totals" {
  tab = open_small_school()
  expect week_lines(tab).join("\n") == this_week
  expect tab.downloads().map(file => file.name) == ["week-2027-03-01.csv"]
  expect tab.is_disabled("Undo")
}

test "a child who moves up that week is in both rooms, each on its own dates" {
  tab = open_small_school()
  go_to(tab, "2027-03-11")
  expect week_lines(tab)[..10] == [
    "Room,Child,Mon Mar 15,Tue Mar 16,Wed Mar 17,Thu Mar 11,Fri Mar 12",
    "Infants,Ada,,,,x,",
    "Infants,Bo,x,x,x,x,x",
    "Infants,Heads,1,1,1,2,1",
    "Infants,Spare,1,1,1,0,1",
    "Infants,Teachers,1,1,1,2,1",
    "Toddlers,Cy,x,x,x,x,x",
    "Toddlers,Ed,x,,x,,x",
    "Toddlers,Ada,,x,x,,",
    "Toddlers,Heads,2,2,3,1,2",
  ]
  expect tab.downloads()[0].name == "week-2027-03-11.csv"
}

test "a child who starts that week comes after the room's own rows, and isn't there before" {
  tab = open_small_school()
  set_cell(tab, "Gil", "name", "Abe")
  go_to(tab, "2027-04-06")
  for control in [cell("Abe", "name"), "Enroll from Apr 6, 2027"] { tab.click(control) }
  go_to(tab, "2027-04-05")
  expect sections(tab).has("Starting later: Abe")
  expect toddlers(tab)[..5] == [
    "Toddlers,Ada,,x,x,x,",
    "Toddlers,Cy,x,x,x,x,x",
    "Toddlers,Ed,x,,x,,x",
    "Toddlers,Abe,,x,,x,",
    "Toddlers,Heads,2,3,3,3,2",
  ]
  go_to(tab, "2027-03-29")
  expect not week_lines(tab).any(it => it.contains("Abe"))
}

test "those who arrive go by name whatever the sort, and only if they come that week" {
  start = fixtures.day("2027-03-03")
  tab = open_school(fixtures.school([
    Child { ..enrolled("Zed", "2025-01-10"), start },
    Child { ..enrolled("Émile", "2025-01-10", "M---F"), start },
    Child { ..enrolled("de Vries", "2025-01-10", "--W--"), start },
    Child { ..enrolled("Not yet", "2025-01-10", "MT---"), start },
    Child { ..fixtures.waiting("Waiting", "2025-01-10"), start },
  ]))
  if each(false, true) { tab.click("Child") }
  expect toddlers(tab)[..4] == [
    "Toddlers,de Vries,,,x,,",
    "Toddlers,Émile,,,,,x",
    "Toddlers,Zed,,,x,x,x",
    "Toddlers,Heads,0,0,2,1,2",
  ]
}

test "a fold or a search keeps a child who arrives after the table's date, but not on it" {
  tab = open_small_school()
  (date, first_line) = each(
    ("2027-03-13", "Toddlers,Ada,,x,x,x,"),  // This is a Saturday.
    ("2027-03-15", "Toddlers,Heads,2,2,3,2,2"),
  )
  go_to(tab, date)
  if each(false, true) { tab.click(fold("Toddlers")) } else { search(tab, "bo") }
  expect toddlers(tab)[0] == first_line
}

test "the children are in the table's order, and a room that's over has a negative spare" {
  tab = open_small_school()
  tab.click(cell("Di", "name"))
  tab.press("alt+h")
  go_to(tab, "2027-03-15")
  tab.click("Moves up")
  expect toddlers(tab) == [
    "Toddlers,Di,x,x,x,x,",
    "Toddlers,Ed,x,,x,,x",
    "Toddlers,Cy,x,x,x,x,x",
    "Toddlers,Ada,,x,x,x,",
    "Toddlers,Heads,3,3,4,3,2",
    "Toddlers,Spare,0,0,-1,0,1",
    "Toddlers,Teachers,2,2,2,2,1",
  ]
}

test "a child who's away keeps their line, with those dates blank" {
  tab = open_small_school()
  change_days(tab, "Cy", "-----", "2027-07-01", "2027-08-13")
  for (date, cy, heads) in [
    ("2027-06-28", "Toddlers,Cy,x,x,x,,", "Toddlers,Heads,2,2,3,1,1"),
    ("2027-07-05", "Toddlers,Cy,,,,,", "Toddlers,Heads,1,1,2,1,1"),
  ] {
    go_to(tab, date)
    lines = toddlers(tab)
    expect lines.has(cy) and lines.has(heads)
  }
}

test "a name is quoted and keeps its accents, and Undo still takes back the last edit" {
  tab = open_small_school()
  set_cell(tab, "Bo", "name", `Lee, Zoë "Bo"`)
  expect week_lines(tab)[2] == `Infants,"Lee, Zoë ""Bo""",x,x,x,x,x`
  tab.click("Undo")
  expect sections(tab)[0] == "Infants: Ada Bo"
}

test "a room's name is quoted too, and no name starts a formula" {
  (name, written) = each(
    ("Ones, Twos", `"Ones, Twos"`),
    ("Bo + Al", "Bo + Al"),
    ("=1+1", "'=1+1"),
    ("+Bo", "'+Bo"),
    ("-Bo", "'-Bo"),
    ("@Bo,Al", `"'@Bo,Al"`),
  )
  var roster = Roster(3, [Room { ..fixtures.rooms[0], name }])
  roster.add(enrolled(name, "2026-06-10"))
  expect week_lines(open_school(roster))[1..3]
    == ["{written},{written},x,x,x,x,x", "{written},Heads,1,1,1,1,1"]
}

test "a search or a fold shortens the list, but an opening doesn't, and each is left in place" {
  set_time_limit(120s)
  tab = open_small_school()
  (control, text, hidden) = each(
    (none, "d", "Bo Cy"),
    (none, "nobody", "Ada Bo Cy Di Ed"),
    (some(fold("Infants")), "", "Ada Bo"),
    (some(fold("Infants")), "bo", "Ada Cy Di Ed"),
    (some(opening("Toddlers", "Tuesday")), "", ""),
    (some(opening("Toddlers", "Tuesday")), "d", "Bo Cy"),
  )
  if control is some(it) { tab.click(it) }
  search(tab, text)
  before = tab.screen()
  kept = this_week.lines().filter(it => not hidden.words().any(name => it.contains(",{name},")))
  expect week_lines(tab).join("\n") == kept.join("\n")
  expect tab.screen() == before
}

test "a room that's folded for its opening is listed, unless she has folded it too" {
  set_time_limit(120s)
  (tuesday, title) = (opening("Toddlers", "Tuesday"), fold("Toddlers"))
  (controls, keys, is_listed) = each(
    ([tuesday][..], "", true),
    ([title][..], "", false),
    ([title, tuesday][..], "", false),
    ([tuesday, title, title][..], "", false),
    ([tuesday][..], "left left enter enter", false),
    ([tuesday][..], "left left space space", false),
    ([tuesday, fold("Infants")][..], "enter", true),
    ([opening("Infants", "Monday"), tuesday][..], "", true),
  )
  tab = open_small_school()
  go_to(tab, "2027-03-11")
  unfolded = week_lines(tab)
  for control in controls { tab.click(control) }
  for key in keys.words() { tab.press(key) }
  expect sections(tab)[1] == "Toddlers: "
  expect week_lines(tab)
    == unfolded.filter(it => is_listed or not (it.contains(",Cy,") or it.contains(",Ed,")))
  expect tab.attribute(tuesday, "aria-pressed") == "{controls.has(tuesday)}"
}

test "downloading doesn't save the sample, or lose what Redo would bring back" {
  set_time_limit(120s)
  tab = open_tab("/")
  expect week_lines(tab).count(it => it.contains(",Heads,")) == 4
  expect tab.stored(:local, "roster") is none
  set_cell(tab, "Theo Marsh", "name", "Theo")
  tab.click("Undo")
  _ = week_lines(tab)
  expect tab.is_disabled("Undo") and not tab.is_disabled("Redo")
}

test "the keys alone download the week, and leave the cursor where it was" {
  tab = open_small_school()
  tab.press_in("Roster", "control+end")
  expect selected(tab) == "Ivy"
  tab.press_in("Add a child", "tab")
  for _ in 0..2 { tab.press("enter") }
  expect tab.downloads().map(file => file.name) == ["week-2027-03-01.csv"]
  expect tab.is_focused("More") and selected(tab) == "Ivy"
}

test "on a phone, the item is on the screen, and a tap downloads the week" {
  set_time_limit(120s)
  width = each(320, 390)
  tab = open_on_phone(width, 667)
  tab.tap("More")
  wait(1s)
  item = tab.bounding_box("Download this week")
  expect item.x >= 0.0 and item.x + item.width <= F64(width)
  tab.tap("Download this week")
  expect tab.downloads()[0].body == "\u{feff}{this_week.replace("\n", "\r\n")}\r\n".bytes
}

test "the week's file agrees with a plain model, in the weeks when someone starts or moves" {
  set_time_limit(120s)
  var chance = random.new(each(0..4))
  roster = draw_school(edit chance)
  tab = open_school(roster)
  for child in roster.children {
    var move: Day = child.start
    while move < today + 1900 and plain_room(child, move) == plain_room(child, child.start) {
      move += 1
    }

    for change in [child.start, move] {
      day = max(today, change - chance.below(8))
      go_to(tab, "{Date.from_day_number(day)}")
      expect week_lines(tab)[1..] == plain_week(roster, day)
    }
  }
}
