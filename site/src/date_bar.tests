import test_tabs { css, in_row, wait }
import ./fixtures { enrolled }
import ./page_steps {
  figures, go_to, open_school, open_small_school, search, sections, small_school,
}

with test_tabs

test "a later date regroups the children and recounts the rooms, and saves nothing" {
  tab = open_small_school()
  saved = tab.stored(:local, "roster")
  at_first = sections(tab)
  tab.click("Next week")
  expect sections(tab)[..3] == ["Infants: Ada Bo", "Toddlers: Cy Ed", "Pre-K: Di"]
  go_to(tab, "2027-03-15")
  expect sections(tab)[..3] == ["Infants: Bo", "Toddlers: Ada Cy Ed", "Pre-K: Di"]
  expect figures(tab, 1, "heads") == "2, 2, 3, 2, 2"
  expect tab.texts(in_row("Ada", css(".age, .move"))) == ["18m", "Sep 11, 2028"]
  expect tab.is_visible("2 weeks ahead")
  go_to(tab, "2030-02-01")
  expect sections(tab)[2..]
    == ["Pre-K: Ada Bo", "Waiting list: Flo Gil Hal Ivy", "Moved on: Cy Di Ed"]
  tab.click("Back to today")
  expect sections(tab) == at_first and tab.stored(:local, "roster") == saved
}

test "from a Thursday, the first three columns are next week's" {
  tab = open_small_school()
  go_to(tab, "2027-03-04")
  expect tab.texts(css("th.weekday small")) == ["Mar 8", "Mar 9", "Mar 10", "Mar 4", "Mar 5"]
  expect figures(tab, 1, "heads") == "2, 1, 2, 2, 2" and figures(tab, 2, "heads") == "1, 1, 1, 0, 0"
  expect tab.texts(in_row("Di", css(".mark.room-2"))) == ["→P", "→P", "→P"]
}

test "the steps land on Mondays and on the first of the month, and stop at today" {
  tab = open_small_school()
  for (step, date) in [
    ("Next month", "2027-04-01"), ("Next week", "2027-04-05"), ("Previous month", "2027-04-01"),
    ("Previous week", "2027-03-29"), ("Previous week", "2027-03-22"),
    ("Previous month", "2027-03-01"),
  ] {
    tab.click(step)
    expect tab.value("Show the roster on") == date
  }

  expect tab.is_disabled("Previous week")
}

test "a date in the past is turned down" {
  tab = open_small_school()
  go_to(tab, "2026-12-01")
  tab.press("enter")
  expect tab.is_visible("Choose a date from today to the end of 2099.")
  expect tab.value("Show the roster on") == "2027-03-01"
}

test "a page that's left open overnight moves on to the new day" {
  tab = open_small_school()
  wait(16h)
  expect tab.value("Show the roster on") == "2027-03-02" and tab.is_visible("Today")
  expect tab.count(css(".weeks .past")) == 3
}

test "the first overflow is named, and a click goes to it" {
  var roster = small_school
  roster.add(enrolled("Jo", "2025-11-01", "--W--"))
  roster.remove(2)
  tab = open_school(roster)
  tab.click("First overflow: Toddlers on Wed, May 5, 2027")
  expect figures(tab, 1, "spare") == "1 free, 1 free, 1 over, 1 free, 1 free"
  go_to(tab, "2031-01-06")
  expect tab.is_visible("First overflow: Toddlers on Wed, May 5, 2027")
}

test "a search hides rows, and changes nothing in the headings" {
  tab = open_small_school()
  headings = tab.texts(css(".heading"))
  search(tab, "ed")
  expect sections(tab) == ["Infants: ", "Toddlers: Ed", "Pre-K: ", "Waiting list: "]
  expect tab.texts(css(".heading")) == headings
  search(tab, "nobody")
  expect tab.count(css("tr.child")) == 0 and tab.texts(css(".heading")) == headings
}
