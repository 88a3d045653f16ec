import test_tabs { css, in_row, open_blank_tab, open_tab, wait }
import ./fixtures
import ./page_steps {
  cell, figures, go_to, messages, open_school, open_small_school, opening, planned, sections,
  set_last_day, small_school, toggle_at,
}
import ./room { Room }

with test_tabs

test "the first visit shows the sample school" { expect open_tab("/").count(css("tr.child")) == 62 }

test "each child has a row in their room, and an empty room keeps its heading" {
  tab = open_small_school()
  expect sections(tab)
    == ["Infants: Ada Bo", "Toddlers: Cy Di Ed", "Pre-K: ", "Waiting list: Flo Gil Hal Ivy"]
  expect tab.texts(css(".about"))[1] == "3 children · 18m to 3y · 3 places · 1 teacher to 2"
  expect tab.texts(in_row("Di", css("td")))[..6]
    == ["Di", "Mar 5, 2024", "2y 11m", "Jan 4, 2027", "Toddlers", "Mar 8, 2027"]
  expect tab.count(in_row("Di", css(".counted"))) == 4
    and tab.count(in_row("Di", css("[aria-label='No Fridays']"))) == 1
}

test "a heading counts the enrolled children for each weekday, and not those who are waiting" {
  tab = open_small_school()
  expect figures(tab, 1, "heads") == "3, 2, 3, 2, 2"
  expect figures(tab, 1, "spare") == "full, 1 free, full, 1 free, 1 free"
  expect figures(tab, 1, "teachers") == "2, 1, 2, 1, 1"
  expect figures(tab, 2, "teachers") == "0, 0, 0, 0, 0"
  expect tab.count(in_row("Gil", css("[aria-label$='not counted']"))) == 2
}

test "sorting by next move orders the rows within each room" {
  tab = open_small_school()
  tab.click("Moves up")
  expect sections(tab)[1] == "Toddlers: Di Ed Cy"
}

test "on a phone, the page fits and a room's weekdays are in view" {
  tab = open_small_school()
  tab.resize(390, 800)
  expect not tab.overflows_horizontally(css("html"))
  friday = tab.bounding_box(opening("Infants", "Friday"))
  expect friday.x + friday.width <= 390.0
}

test "on a phone of any width, the weekdays cut no column to a sliver" {
  tab = open_small_school()
  for width in [320, 360, 375, 390, 430, 480, 540, 600, 667, 700] {
    tab.resize(width, 800)
    headers = tab.bounding_boxes(css(".roster thead th"))
    edge = headers[6].x
    expect headers[..6].all(it => it.x + 2.0 >= edge or it.x + it.width <= edge + 2.0)
  }

  // A tap on a weekday leaves the names in view, and the columns under it can still be reached.
  tab.resize(390, 800)
  tab.click(in_row("Ada", css("[aria-label='No Fridays']")))
  tab.click(opening("Toddlers", "Friday"))
  expect tab.bounding_box(cell("Ada", "name")).x > 0.0
  tab.click(cell("Ada", "name"))
  tab.press("right")
  birthday = tab.bounding_box(cell("Ada", "birthday"))
  expect birthday.x + birthday.width <= tab.bounding_box(opening("Infants", "Monday")).x
}

test "on a phone, the bar leaves the table more room than it takes, and its tools share a line" {
  set_time_limit(120s)
  tab = open_small_school()
  set_last_day(tab, "Bo", "2031-05-28")
  for month in 4..10 { toggle_at(tab, "2027-0{month}-01", "Bo", :wednesday) }

  expect planned(tab).size == 6
  for width in [320, 360, 390, 540, 700, 701] {
    tab.resize(width, 667)
    (bar, tools) = (tab.bounding_box(css(".child-bar")), tab.bounding_boxes(css(".tools > button")))
    expect bar.height <= 180.0 and tab.bounding_box(css(".roster")).height >= 260.0
    expect tools.size == 4
      and tools.all(it => (it.y - tools[0].y).abs() < 4.0 and it.x + it.width <= bar.x + bar.width)
  }

  tab.resize(320, 667)
  _ = messages(tab)
  tab.click("Remove: Adds Wednesdays from Sep 1, 2027")
  tab.click("Change days…")
  expect planned(tab).size == 5 and not tab.overflows_horizontally(css("dialog"))
}

test "random use never breaks the page" {
  set_time_limit(120s)
  tab = open_small_school()
  tab.run_random_steps(150)
}

test "in the sample school, each headcount is the number of that room's marks in its column" {
  tab = open_tab("/")

  // Children move in the middle of the last two dates' weeks.
  go_to(tab, each("2027-03-08", "2027-03-26", "2027-08-28"))
  for room in 0..4 {
    marks =
      List.filled_by(5, day => "{tab.count(css("td:nth-child({7 + day}) .counted.room-{room}"))}")
    expect figures(tab, room, "heads") == marks.join(", ")
  }
}

test "README.md's example runs as it's told, on any day of the week" {
  set_time_limit(120s)
  days_gone = each(0..7)
  tab = open_blank_tab()
  wait(24h * days_gone)
  tab.visit("/")
  expect tab.value("Show the roster on") == "2027-03-0{1 + days_gone}"
  at_first = tab.texts(css(".figures"))
  for weekday in ["Tuesday", "Thursday"] { tab.click(opening("Toddlers", weekday)) }
  expect tab.texts(css(".opening > *")) == [
    "Toddlers on Tue and Thu: full on Mar {[2, 2, 4, 4, 9, 9, 9][days_gone]}",
    "12 waiting · 4 the right age · 0 whose days fit",
  ]
  tab.click("Opens up Apr 26, 2027")
  expect tab.is_visible("Toddlers on Tue and Thu: stays free")
  expect sections(tab)[2] == "Waiting list: Nora Castillo"
  tab.click(cell("Nora Castillo", "name"))
  expect tab.is_visible("There's a place in every room on the way.")
  tab.click("Enroll from Apr 26, 2027")
  expect tab.has_text(css("tbody.room-1"), "Nora Castillo")
  spare = tab.texts(css("tbody.room-1 .heading td .spare"))
  expect spare[1] == "full" and spare[3] == "full"
  tab.click("Back to today")
  expect sections(tab).has("Starting later: Nora Castillo")
  expect tab.texts(css(".figures")) == at_first
}

test "the seventh room has the first one's color, wherever a room is drawn" {
  var roster = small_school, rooms = fixtures.rooms
  for id in 4..=7 {
    rooms.push(Room { ..rooms[2], id, name: "Year {id}", until_months: 18 * id })
  }

  roster.set_rooms(3, rooms)
  roster.add(fixtures.enrolled("Jo", "2017-03-01", "M----"))
  tab = open_school(roster)
  expect tab.texts(css("tbody.room-0 .heading strong")) == ["Infants", "Year 7"]
  expect tab.texts(css("tbody.room-5 .heading strong")) == ["Year 6"]
  expect tab.texts(css("tbody:not([class]) .heading strong")) == ["Waiting list"]
  expect tab.texts(css(".year-rooms .room-0 b")) == ["Infants", "Year 7"]
  expect tab.count(in_row("Jo", css(".room-name.room-0, .mark.room-0"))) == 2
  tab.click("Rooms and limits")
  expect tab.count(css(".room-0:is([aria-label='Room 1'], [aria-label='Room 7'])")) == 2
}
