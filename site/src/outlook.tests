import test_tabs { css, open_tab }
import ./page_steps { cell, fold, opening }

with test_tabs

// The sample isn't saved until it's edited, so this would even notice a save that changed nothing.
test "no way of looking ahead saves anything" {
  tab = open_tab("/")
  for control in [
    "Next month",
    "Next week",
    "Previous week",
    "Previous month",
    opening("Toddlers", "Tuesday"),
    "Opens up Apr 26, 2027",
    "Show everyone",
    "Back to today",
    cell("Sam Adeyemi", "name"),
    css(".child-bar .link"),
    fold("Toddlers"),
  ] {
    tab.click(control)
    expect tab.stored(:local, "roster") is none
  }

  // The cursor is on a room's heading, where Space and Enter select an opening.
  for key in ["]", "[", "alt+t", "right", "space", "right", "enter"] { tab.press(key) }
  expect tab.has_text(css(".opening"), "Toddlers on Mon and Tue")
  tab.press("escape")
  page_steps.go_to(tab, "2028-01-03")
  for key in ["home", "down", "end", "up"] { tab.press_in("Week", key) }
  expect tab.value("Show the roster on") == "2028-02-14"
  expect tab.stored(:local, "roster") is none and tab.is_disabled("Undo")
}

test "a click on one of the map's weeks saves nothing" {
  tab = open_tab("/")
  tab.click(css(".week:nth-child(11) > span:first-of-type > i:first-child"))
  expect tab.value("Show the roster on") == "2027-05-10" and tab.stored(:local, "roster") is none
}
