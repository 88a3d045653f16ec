import json
import test_tabs { css, open_tab }
import ./fixtures { enrolled, school }
import ./page_steps {
  add_child, cell, fill_new_child, go_to, open_school, open_small_school, row, search, sections,
  small_school,
}

with test_tabs

test "a parent's request is answered as it's typed, and adding the child takes no place" {
  tab = open_small_school()
  figures = tab.texts(css(".figures"))
  search(tab, "Ada")
  fill_new_child(tab, " Jo ")
  tab.click("Thu")
  expect tab.is_visible(
    "That would overflow Infants on Tue, Mar 2, 2027. There's a lasting place from Mar 15, 2027."
  )
  tab.type("Wants to start", "2027-03-16")
  expect tab.is_visible("There's a place in Infants from Mar 16, 2027, and in every room after it.")
  tab.click("Add to the waiting list")
  expect sections(tab)[3] == "Waiting list: Flo Gil Hal Ivy Jo"
  expect row(tab, "Jo") == "Jo | Oct 1, 2026 | 5m | Mar 16, 2027 | Infants | Apr 3, 2028"
  expect tab.texts(css(".figures")) == figures and tab.is_visible("Enroll from Mar 16, 2027")
}

test "a parent is answered for the date that they ask about, even if the table is further ahead" {
  tab = open_small_school()
  go_to(tab, "2027-04-05")
  tab.click("Add a child")
  tab.type("Birthday or due date", "2026-10-01")
  tab.click("Tue")
  expect tab.is_visible("There's a place in Infants from Apr 5, 2027, and in every room after it.")
  tab.type("Wants to start", "2027-03-08")
  expect tab.is_visible(
    "That would overflow Infants on Tue, Mar 9, 2027. There's a lasting place from Mar 15, 2027."
  )
}

test "a half-filled form says what's missing, and a new child is scrolled into view" {
  tab = open_tab("/")
  tab.click("Add a child")
  tab.type("Name", "Zed")
  tab.type("Birthday or due date", "2027-10-01")
  tab.click("Add to the waiting list")
  expect tab.is_visible("Give the child's name, and choose at least one weekday.")
  tab.click("Fri")
  tab.click("Add to the waiting list")
  expect tab.is_visible("A child can't start before they're born.")
  tab.type("Wants to start", "2028-01-03")
  tab.click("Add to the waiting list")
  expect tab.bounding_box(cell("Zed", "name")).overlaps(tab.bounding_box(css(".roster")))
}

test "a parent isn't promised a room that the child will have left by their first visit" {
  // Infants is full. Each child outgrows a room on March 8, and would first come on the 9th.
  (birthday, reply) = each(
    ("2025-09-05", "There's a place in Toddlers from Mar 8, 2027, and in every room after it."),
    ("2022-03-05", "This child has left or outgrown the school by then."),
  )
  tab = open_school(school([enrolled("Bo", "2026-06-10"), enrolled("Jo", "2026-06-10")]))
  tab.click("Add a child")
  tab.type("Birthday or due date", birthday)
  tab.type("Wants to start", "2027-03-03")
  tab.click("Tue")
  expect tab.texts(css(".answer")) == [reply]
}

test "a child can be added to a roster whose next id is the largest Int" {
  tab = open_small_school()
  saved = json.encode(small_school)
  expect saved.contains(`"next_id":10`)
  tab.store(:local, "roster", saved.replace(`"next_id":10`, `"next_id":` + "{Int.max_value()}"))
  for name in ["Jo", "Kit"] {
    add_child(tab, name)
    tab.reload()
  }

  expect sections(tab)[3] == "Waiting list: Flo Gil Hal Ivy Jo Kit"
}

test "a baby who isn't born yet is offered a place from when they're old enough" {
  tab = open_small_school()
  fill_new_child(tab, "Jo", birthday: "2027-06-01")
  tab.type("Wants to start", "2027-07-05")
  expect tab.is_visible("There's a place in Infants from Sep 1, 2027, and in every room after it.")
  tab.click("Add to the waiting list")
  expect row(tab, "Jo") == "Jo | Jun 1, 2027 | due | Jul 5, 2027 | Infants | Dec 4, 2028"
  expect tab.is_visible("Enroll from Sep 1, 2027")
}
