import json
import test_tabs { BrowserTab, css, open_tab }
import ./child { Child }
import ./fixtures
import ./page_steps {
  add_child, begin_edit, cell, choose_in_menu, fill_days, fill_last_day, fill_new_child, go_to,
  messages, open_backup, open_small_school, saved_roster, sections, selected, set_cell, set_room,
  shown_days, small_school, toggle_at,
}
import ./room { Months, Room }

with test_tabs

// Everything that waits for an answer and then saves, unless it's meant to replace the rooms.
table Form    | button: Str {
  rooms       | "Save"
  new_child   | "Add to the waiting list"
  last_day    | "Save"
  days        | "Save"
  removal     | "Remove"
  no_children | "Replace"
}

fn Form.fill_in(self, tab: BrowserTab) {
  tab.click(cell("Cy", "name"))
  match self {
    :rooms => {
      tab.click("Rooms and limits")
      tab.click(css("[aria-label='Room 1'] [type=checkbox]"))
    }
    :new_child => fill_new_child(tab, "Jo")
    :last_day => fill_last_day(tab, "Cy", "2027-06-04")
    :days => fill_days(tab, "Cy", "MT---", "2027-06-07")
    :removal => tab.click("Remove from the roster")
    :no_children => choose_in_menu(tab, "Start with no children…")
  }
}

type Meanwhile = fewer_places | another_room | youngest_age | another_child

test "no form takes back what another tab saved while it was open" {
  set_time_limit(120s)
  (form, meanwhile) = (Form.all[each(0..6)], Meanwhile.all[each(0..4)])
  var newer = small_school, limits = fixtures.rooms, youngest: Months = 3
  match meanwhile {
    :fewer_places => limits[1].capacity = 2
    :another_room => limits.push(Room { ..limits[2], id: 4, name: "Sixes", until_months: 72 })
    :youngest_age => youngest = 6
    :another_child => newer.add(fixtures.waiting("Kit", "2026-01-01"))
  }

  newer.set_rooms(youngest, limits)
  tab = open_small_school()
  form.fill_in(tab)
  tab.store(:local, "roster", json.encode(newer), is_heard: each(true, false))
  tab.click(form.button)

  kept = saved_roster(tab)
  expect kept.youngest_months == youngest and kept.rooms[1..] == limits[1..]
  expect kept.children.any(child => child.name == "Kit")
    == (meanwhile is :another_child and form is not :no_children)

  // Only two changes to the rooms are in conflict, so every other form is saved.
  expect (kept == newer) == (form is :rooms and meanwhile is not :another_child)
}

const child_gone = "Nothing was saved, because that child is no longer on the roster."

fn load_the_sample(tab: BrowserTab) {
  choose_in_menu(tab, "Load the sample school…")
  tab.click("Replace")
}

test "a question or a form changes nobody in the sample that another tab has loaded" {
  set_time_limit(120s)
  (tab, other) = (open_small_school(), open_tab("/"))
  form = each(Form.removal, Form.days)
  if form is :days {
    fill_days(tab, "Bo", "-----", "2027-07-01", "2027-08-13")
  } else {
    form.fill_in(tab)
  }

  load_the_sample(other)
  loaded = saved_roster(other)
  tab.click(form.button)
  expect saved_roster(tab) == loaded and tab.is_visible(child_gone)
  expect tab.count(css("tr.child")) == 62 and other.count(css("tr.child")) == 62
}

test "Remove Jo? leaves the child that another tab added after undoing Jo" {
  (tab, other) = (open_small_school(), open_tab("/"))
  add_child(other, "Jo")
  for control in [cell("Jo", "name"), "Remove from the roster"] { tab.click(control) }
  other.click("Undo")
  add_child(other, "Kit")
  tab.click("Remove")
  expect sections(tab)[3] == "Waiting list: Flo Gil Hal Ivy Kit"
  expect tab.is_visible(child_gone)
}

test "Remove Cy? removes Cy, and keeps what another tab has changed meanwhile" {
  (tab, other) = (open_small_school(), open_tab("/"))
  Form.removal.fill_in(tab)
  toggle_at(other, "2027-03-01", "Ada", :monday)
  if each(false, true) { set_cell(other, "Cy", "name", "Cyrus") }
  tab.click("Remove")
  expect sections(tab)[1] == "Toddlers: Di Ed"
  expect shown_days(tab, "Ada") == "MTWT-"
}

test "Remove Cy? still means Cy with a new birthday, but not with a new name as well" {
  (tab, other) = (open_small_school(), open_tab("/"))
  is_renamed = each(false, true)
  Form.removal.fill_in(tab)
  set_cell(other, "Cy", "birthday", "Jan 11, 2025")
  if is_renamed { set_cell(other, "Cy", "name", "Cyrus") }
  tab.click("Remove")
  expect sections(tab)[1] == if is_renamed { "Toddlers: Cyrus Di Ed" } else { "Toddlers: Di Ed" }
  expect messages(tab).join("") == if is_renamed { child_gone } else { "" }
}

test "a click on a weekday goes to its row's child, whatever their name and birthday now are" {
  tab = open_small_school()
  var newer = small_school
  newer.update(Child { ..newer.children[2], name: "Cyrus", birthday: fixtures.day("2025-01-11") })
  tab.store(:local, "roster", json.encode(newer), is_heard: false)
  toggle_at(tab, "2027-03-01", "Cy", :monday)
  expect shown_days(tab, "Cyrus") == "-TWTF"
}

// Everything that's opened for one child, and waits.
table Pending  | button: Str {
  removal      | "Remove"
  days         | "Save"
  last_day     | "Save"
  waiting_list | "Go ahead"
  younger_room | "Go ahead"
}

type Loss = removed | undone | replaced | erased

// Where it can, a namesake with the same birthday takes Jo's place.
test "whatever is open for a child, and however they're taken away, it saves nothing and says so" {
  set_time_limit(120s)
  (pending, loss) = (Pending.all[each(0..5)], Loss.all[each(0..4)])
  (tab, other) = (open_small_school(), open_tab("/"))
  add_child(other, "Jo")
  other.click("Enroll from Mar 1, 2027")
  go_to(tab, "2028-06-05")
  tab.click(cell("Jo", "name"))
  match pending {
    :removal => tab.click("Remove from the roster")
    :days => fill_days(tab, "Jo", "-----", "2028-06-05")
    :last_day => fill_last_day(tab, "Jo", "2028-06-09")
    :waiting_list => tab.click("Put back on the waiting list")
    :younger_room => set_room(tab, "Jo", "Infants")
  }

  match loss {
    :removed => for control in ["Remove from the roster", "Remove"] { other.click(control) }
    :undone => {
      for _ in 0..2 { other.click("Undo") }
      add_child(other, "Jo")
      other.click("Enroll from Mar 1, 2027")
    }
    :replaced => {
      open_backup(other, json.encode(saved_roster(other)))
      other.click("Replace")
    }
    :erased => tab.store(:local, "roster", none)
  }

  left = tab.stored(:local, "roster")
  if tab.is_visible(pending.button) { tab.click(pending.button) }
  expect tab.stored(:local, "roster") == left and tab.is_visible(child_gone)
}

test "an open cell's edit goes to nobody else, once another tab has replaced the roster" {
  tab = open_small_school()
  begin_edit(tab, "Cy", "name", "Cyrus")
  is_heard = each(true, false)
  replacement = json.encode(small_school.replaced_by(small_school))
  tab.store(:local, "roster", replacement, is_heard: is_heard)
  tab.press("enter")
  expect tab.stored(:local, "roster") == replacement and selected(tab) == ""
  expect tab.is_visible(if is_heard { "“Cyrus” wasn't kept." } else { child_gone })
}

// The page hasn't yet heard of the damage, so each edit has to find it out before it saves.
test "no edit replaces a roster that can't be read" {
  set_time_limit(120s)
  tab = open_small_school()
  for form in Form.all {
    if form is :no_children { continue }
    start_again(tab)
    form.fill_in(tab)
    expect_refused(tab, () => tab.click(form.button))
  }

  for (name, button) in [
    ("Cy", "Hold back a month"),
    ("Cy", "Put back on the waiting list"),
    ("Gil", "Enroll from Mar 1, 2027"),
  ] {
    start_again(tab)
    tab.click(cell(name, "name"))
    expect_refused(tab, () => tab.click(button))
  }

  start_again(tab)
  tab.click(cell("Cy", "name"))
  expect_refused(tab, () => tab.paste("Roster", "Cyrus"))

  // Undo and Redo each have a step to take, and the cursor is on a weekday.
  for key in ["space", "control+z", "control+shift+z"] {
    start_again(tab)
    tab.click(cell("Cy", "name"))
    for earlier in ["end", "space", "space", "control+z"] { tab.press(earlier) }
    tab.store(:local, "roster", "damaged", is_heard: false)
    tab.press(key)
    expect tab.stored(:local, "roster") == "damaged"
  }
}

fn start_again(tab: BrowserTab) {
  tab.store(:local, "roster", json.encode(small_school))
  tab.reload()
}

fn expect_refused(tab: BrowserTab, try_editing: fn()) {
  tab.store(:local, "roster", "damaged", is_heard: false)
  try_editing()
  expect tab.stored(:local, "roster") == "damaged"
  expect tab.is_visible("That wasn't saved. Open a backup or start over first.")
}
