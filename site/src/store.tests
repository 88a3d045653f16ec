import json
import test_tabs { BrowserTab, css }
import ./fixtures
import ./page_steps { cell, open_small_school, small_school }
import ./room { Months, Room }

with test_tabs

// Everything that waits for an answer and then saves, unless it's meant to replace the rooms.
table Form    | button: Str {
  rooms       | "Save"
  new_child   | "Add to the waiting list"
  last_day    | "Save"
  removal     | "Remove"
  no_children | "Replace"
}

fn Form.fill_in(self, tab: BrowserTab) {
  tab.click(cell("Cy", "name"))
  match self {
    :rooms => {
      tab.click("Rooms and limits")
      tab.click(css("[aria-label='Room 1'] [type=checkbox]"))
    }
    :new_child => {
      tab.click("Add a child")
      tab.type("Name", "Jo")
      tab.type("Birthday or due date", "2026-10-01")
      tab.click("Tue")
    }
    :last_day => {
      tab.click(css("button.other-changes"))
      tab.type("Last day", "2027-06-04")
    }
    :removal => tab.click("Remove from the roster")
    :no_children => for control in ["More", "Start with no children…"] { tab.click(control) }
  }
}

type Meanwhile = fewer_places | another_room | youngest_age | another_child

test "no form takes back what another tab saved while it was open" {
  set_time_limit(120s)
  (form, meanwhile) = (Form.all[each(0..5)], Meanwhile.all[each(0..4)])
  var newer = small_school, limits = fixtures.rooms, youngest: Months = 3
  match meanwhile {
    :fewer_places => limits[1].capacity = 2
    :another_room => limits.push(Room { ..limits[2], id: 4, name: "Sixes", until_months: 72 })
    :youngest_age => youngest = 6
    :another_child => newer.add(fixtures.waiting("Kit", "2026-01-01"))
  }

  newer.set_rooms(youngest, limits)
  tab = open_small_school()
  form.fill_in(tab)
  tab.store(:local, "roster", json.encode(newer), is_heard: each(true, false))
  tab.click(form.button)

  kept = json.decode<Roster>(tab.stored(:local, "roster") else "")
  expect kept.youngest_months == youngest and kept.rooms[1..] == limits[1..]
  expect kept.children.any(child => child.name == "Kit")
    == (meanwhile is :another_child and form is not :no_children)

  // Only two changes to the rooms are in conflict, so every other form is saved.
  expect (kept == newer) == (form is :rooms and meanwhile is not :another_child)
}
