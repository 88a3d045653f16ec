import json
import random
import test_tabs { css, open_tab, wait }
import ./calendar
import ./fixtures
import ./page_steps {
  begin_edit, cell, fold, go_to, open_small_school, opening, planned, saved_roster, search,
  sections, selected,
}

with test_tabs

test "the cursor stays in view on reaching a child who has planned changes" {
  tab = open_tab("/")
  tab.resize(375, 667)
  tab.click(cell("Arjun Mehta", "name"))
  for _ in 0..9 { tab.press("down") }
  wait(1s)
  (name, box) = (tab.bounding_box(cell("Wren Halloran", "name")), tab.bounding_box(css(".roster")))
  expect planned(tab).size == 1 and name.y + name.height <= box.y + box.height
}

test "removing the selected child selects nobody, until Undo brings them back" {
  tab = open_small_school()
  for control in [cell("Cy", "name"), "Remove from the roster", "Remove"] { tab.click(control) }
  expect selected(tab) == ""
  tab.click("Undo")
  expect sections(tab)[1] == "Toddlers: Cy Di Ed" and selected(tab) == "Cy"
}

// What can move or hide a row, without her choosing another child.
type Upset = date | no_opening | hold | birthday | removal | removal_elsewhere | undo

test "until she chooses another, the cursor and the bar are on her child, or else on nobody" {
  set_time_limit(120s)
  var chance = random.new(each(0..12))
  tab = open_small_school()
  tab.click(opening("Toddlers", "Thursday"))
  if chance.below(2) == 0 { tab.click(fold("Toddlers")) }
  if chance.below(3) == 0 { search(tab, "a") }
  shown = tab.texts(css(".name"))
  name = shown[chance.below(shown.size)]
  tab.click(cell(name, "name"))
  for _ in 0..6 {
    match Upset.all[chance.below(Upset.all.size)] {
      :date => go_to(tab, "{calendar.date_of(fixtures.day("2027-03-01") + chance.below(400))}")
      :no_opening => tab.press_in("Roster", "escape")
      :hold => tab.press_in("Roster", "alt+h")
      :birthday => if selected(tab) != "" {
        begin_edit(tab, name, "birthday", ["2026-11-02", "2024-12-02"][chance.below(2)])
        tab.press("tab")
      }
      :removal => if selected(tab) != "" {
        for control in ["Remove from the roster", "Remove"] { tab.click(control) }
      }
      :removal_elsewhere => {
        var roster = saved_roster(tab)
        roster.remove(1 + chance.below(9))
        tab.store(:local, "roster", json.encode(roster))
      }
      :undo => tab.press_in("Roster", "control+z")
    }

    wait(11s)
    expected = if tab.texts(css(".name")).has(name) { name } else { "" }
    expect selected(tab) == expected
    expect tab.texts(css("tr:has([aria-selected=true]) .name")).join("") == expected
  }
}

// If the folds' tasks ran first, the cursor would wait on the heading of Toddlers.
test "the cursor finds its heading before the opening's room unfolds" {
  tab = open_small_school()
  for control in [fold("Waiting list"), opening("Toddlers", "Tuesday"), cell("Gil", "name")] {
    tab.click(control)
  }

  tab.click("Show everyone")
  expect selected(tab) == "" and tab.texts(css(".has-cursor strong")) == ["Waiting list"]
}
