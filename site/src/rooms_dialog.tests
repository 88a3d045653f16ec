import random
import test_tabs { BrowserTab, css, open_tab, role }
import ./page_steps {
  cell, figures, fill_room, go_to, messages, open_school, open_small_school, opening, saved_roster,
  sections, small_school,
}
import ./fixtures
import ./plain_model { plain_room, today }
import ./random_schools { Edit, draw_school }

with test_tabs

test "new limits change the spare places, the teachers and the move-up dates" {
  tab = open_small_school()
  tab.click("Rooms and limits")
  fill_room(tab, 2, ["Bunnies", "36", "2", "3"])
  tab.click(css("[aria-label='Room 2'] [type=checkbox]"))
  tab.click("Save")
  expect figures(tab, 1, "spare") == "1 over, full, 1 over, full, full"
  expect figures(tab, 1, "teachers") == "1, 1, 1, 1, 1"
  expect tab.is_visible("First overflow: Bunnies on Mon, Mar 1, 2027")
  expect tab.texts(cell("Di", "move")) == ["Sep 1, 2027"]
}

test "a new room takes its place by age" {
  tab = open_small_school()
  tab.click("Rooms and limits")
  tab.click("Add a room")
  fill_room(tab, 4, ["Waddlers", "27", "5", "4"])
  tab.click("Save")
  expect sections(tab)[..3] == ["Infants: Ada Bo", "Waddlers: Cy", "Toddlers: Di Ed"]
}

test "a removed room's children go to the next one, even while its opening is selected" {
  tab = open_small_school()
  tab.click(opening("Toddlers", "Tuesday"))
  tab.click("Rooms and limits")
  tab.click(css("[aria-label='Room 2'] button"))
  tab.click("Save")
  expect sections(tab) == ["Infants: Ada Bo", "Pre-K: Cy Di Ed", "Waiting list: Flo Gil Hal Ivy"]
}

test "rooms that are half filled in, in conflict or canceled aren't saved" {
  tab = open_small_school()
  tab.click("Rooms and limits")
  for (texts, problem) in [
    (["Toddlers", "36", "", "2"], Problem.incomplete),
    (["Infants ", "36", "3", "2"], Problem.same_name),
    (["Toddlers", "18", "3", "2"], Problem.ages),
    (["Toddlers", "3", "3", "2"], Problem.ages),
  ] {
    fill_room(tab, 2, texts)
    tab.click("Save")
    expect tab.texts(css("dialog .alert")) == [problem.message]
  }

  tab.click("Cancel")
  expect tab.count(role(:dialog)) == 0 and tab.is_disabled("Undo")
}

test "a baby can't be enrolled before the youngest age that the school takes" {
  tab = open_small_school()
  tab.click("Rooms and limits")
  tab.type("Youngest age taken, in months", "13")
  tab.click("Save")
  tab.click(cell("Flo", "name"))
  expect tab.is_visible("Enroll from Jun 1, 2027")
}

test "a form that was left open doesn't put back the limits that another tab has changed" {
  (first, second) = (open_small_school(), open_tab("/"))
  for tab in [first, second] { tab.click("Rooms and limits") }
  fill_room(first, 1, ["Babies"])
  fill_room(second, 2, ["Toddlers", "36", "2"])
  for tab in [second, first] { tab.click("Save") }
  expect figures(second, 1, "spare") == "1 over, full, 1 over, full, full"
  expect first.has_text(css("dialog .alert"), "Another tab has changed the rooms.")
}

test "the form names the children that it would move today, and then the overflow" {
  tab = open_small_school()
  go_to(tab, each("2027-03-01", "2027-06-07"))
  tab.click("Rooms and limits")
  fill_room(tab, 1, ["Babies"])
  expect tab.count(css(".regrouped li")) == 0
  fill_room(tab, 1, ["Infants", "27"])
  expect tab.texts(css(".regrouped li")) == ["Cy, from Toddlers to Infants"]
  tab.click("Save")
  expect messages(tab) == ["That overflows Infants on Tue, Mar 2, 2027."]
}

test "rooms can be added whatever ids the others have" {
  var roster = small_school, rooms = fixtures.rooms
  rooms[2].id = Int.max_value() - each(0, 1)
  roster.set_rooms(3, rooms)
  tab = open_school(roster)
  for control in ["Rooms and limits", "Add a room", "Add a room"] { tab.click(control) }
  fill_room(tab, 4, ["Waddlers", "27", "5", "4"])
  fill_room(tab, 5, ["Twos", "33", "5", "4"])
  tab.click("Save")
  expect sections(tab)[1..4] == ["Waddlers: Cy", "Twos: Ed", "Toddlers: Di"]
}

test "the rooms' form names just the children that a plain model regroups" {
  set_time_limit(120s)
  var chance = random.new(each(0..6))
  drawn = draw_school(edit chance)
  var started = copy drawn
  for child in drawn.children[1..] { started.update(Child { ..child, start: today }) }
  tab = open_school(started)
  for kind in [Edit.limits, :new_room, :fewer_rooms] {
    before = saved_roster(tab)
    kind.make(tab, edit chance)
    named = tab.texts(css(".regrouped b"))
    tab.click("Save")
    after = saved_roster(tab)
    expect named
      == before.children
        .filter(
          child => child.is_enrolled
            and plain_room(child, today, before.rooms).map(room => before.rooms[room].id)
              != plain_room(child, today, after.rooms).map(room => after.rooms[room].id)
        )
        .map(child => child.name)
  }
}
