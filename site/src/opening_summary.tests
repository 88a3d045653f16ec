import test_tabs { css, open_tab, wait }
import ./fixtures { school, waiting }
import ./page_steps { cell, go_to, open_school, open_small_school, opening, sections, set_cell }

with test_tabs

test "an opening filters the waiting list, and changes no figure and nothing that's saved" {
  tab = open_small_school()
  (at_first, figures) = (sections(tab), tab.texts(css(".figures")))
  saved = tab.stored(:local, "roster")
  tab.click(opening("Toddlers", "Tuesday"))

  // Flo is a baby, and Hal also needs Wednesday, which is full.
  expect sections(tab) == ["Infants: Ada Bo", "Toddlers: ", "Waiting list: Gil Ivy", "Pre-K: "]
  tab.click(opening("Toddlers", "Thursday"))
  expect sections(tab)[2] == "Waiting list: Gil"

  // Bo joins Ada and Cy on December 13.
  expect tab.texts(css(".opening > *")) == [
    "Toddlers on Tue and Thu: free before Dec 14, 2027",
    "4 waiting · 3 the right age · 1 whose days fit",
  ]
  expect tab.texts(css(".figures")) == figures and tab.stored(:local, "roster") == saved
  tab.click("Show everyone")
  expect sections(tab) == at_first
}

test "days that are full say when they open up, and the list follows the date" {
  tab = open_small_school()
  tab.click(opening("Toddlers", "Friday"))
  tab.click(opening("Infants", "Tuesday"))
  expect sections(tab)[..3] == ["Infants: ", "Waiting list: ", "Toddlers: Cy Di Ed"]
  expect tab.is_visible("Infants on Tue: full on Mar 2")
  tab.click("Opens up Mar 15, 2027")
  expect tab.is_visible("Infants on Tue: stays free")
  expect sections(tab)[1] == "Waiting list: Flo" and not tab.has_text(css(".roster"), "Opens up")
  expect tab.is_visible("4 waiting · 1 the right age · 1 whose days fit")
  go_to(tab, "2027-11-01")
  expect tab.is_visible("4 waiting · 0 the right age · 0 whose days fit")
}

test "an opening is called full only if the full day is in the table's week" {
  tab = open_small_school()
  tab.click(opening("Toddlers", "Thursday"))
  go_to(tab, "2027-12-09")
  expect tab.is_visible("Toddlers on Thu: free before Dec 16, 2027")
  go_to(tab, "2027-12-10")
  expect tab.is_visible("Toddlers on Thu: full on Dec 16")
    and tab.is_visible("Opens up Jan 10, 2028")
}

test "a child isn't offered an opening that's gone by the week that they'd start" {
  tab = open_small_school()

  // Bo takes the last place on December 13, which is the Monday after a start on the 8th.
  (start, offered) = each(("2027-12-07", "Gil"), ("2027-12-08", ""), ("2027-12-20", ""))
  set_cell(tab, "Gil", "start", start)
  go_to(tab, "2027-03-15")
  tab.click(opening("Toddlers", "Thursday"))
  expect tab.is_visible("Toddlers on Thu: free before Dec 16, 2027")
  expect sections(tab)[2] == "Waiting list: {offered}"
}

test "an opening can be selected and cleared from the keyboard" {
  tab = open_small_school()
  tab.click(cell("Cy", "move"))
  for key in ["right", "right", "up", "space"] { tab.press(key) }
  expect sections(tab)[2] == "Waiting list: Gil Ivy"
  for key in ["right", "right", "right", "enter"] { tab.press(key) }
  expect sections(tab)[2] == "Waiting list: Ivy"
  for key in ["space", "left", "left", "left", "space"] { tab.press(key) }
  expect sections(tab)[3] == "Waiting list: Flo Gil Hal Ivy"
}

test "the children who fit come into view, wherever the room's heading was" {
  tab = open_tab("/")
  tab.resize(1280, 680)

  // The heading is at the bottom of the table's box, or stuck to its top.
  tab.scroll_by(css(".roster"), 0.0, each(0.0, 640.0))
  tab.click(opening("Toddlers", "Tuesday"))
  wait(1s)
  (box, heading) = (tab.bounding_box(css(".roster")), tab.bounding_box(css(".room-1 .heading")))
  answer = tab.bounding_box(css(".no-rows"))
  expect heading.y + 2.0 * heading.height <= answer.y + 1.0
  expect answer.y + answer.height <= box.y + box.height + 1.0
}

test "a child is offered the room whose age they are on the selected day" {
  (birthday, date, offered) = each(
    // The table is on a Saturday, and Jo moves to Toddlers on the Monday.
    ("2025-11-01", "2027-05-01", "Toddlers"),
    // Jo would come to Infants on Thursday, and has moved by Tuesday's column.
    ("2025-11-01", "2027-04-29", "Toddlers"),
    // The table is on a Monday, and Jo is three months old on the Tuesday.
    ("2026-12-02", "2027-03-01", "Infants"),
  )
  tab = open_school(school([waiting("Jo", birthday, "-T-T-")]))
  go_to(tab, date)
  for room in ["Infants", "Toddlers"] {
    tab.click(opening(room, "Tuesday"))
    expect tab.is_visible("Enroll Jo") == (room == offered)
  }
}
