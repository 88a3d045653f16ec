import json
import random
import test_tabs { BrowserTab, css, open_tab, wait }
import ./fixtures
import ./page_steps { cell, fold, go_to, messages, open_school, opening, small_school }
import ./room { Room }
import ./roster { Roster }

with test_tabs

test "going to the first heading by the keys scrolls back to its room" {
  tab = open_tab("/")
  tab.resize(1400, 800)
  tab.click(cell("Sam Adeyemi", "name"))
  tab.press("control+home")
  wait(1s)
  expect tab.bounding_box(cell("Arjun Mehta", "name")).overlaps(tab.bounding_box(css(".roster")))
}

// A heading that's been scrolled past stays at the top, under the later ones.
fn is_uncovered(tab: BrowserTab, inner: Str) -> Bool {
  wait(1s)
  own = tab.bounding_box(css(".heading:has({inner})"))
  later = css("tbody:has({inner}) ~ tbody .heading")
  tab.count(later) == 0
    or tab.bounding_boxes(later).all(other => other.y + 1.0 >= own.y + own.height)
}

test "no key leaves the cursor on a heading that's under another" {
  set_time_limit(120s)
  tab = open_tab("/")
  tab.resize(1400, each(500, 800))
  if each(false, true) { tab.click(fold("Infants")) }
  for (key, presses) in [("control+home", 1), ("control+up", 1), ("pageup", 14)] {
    tab.press_in("Roster", "control+end")
    for _ in 0..presses {
      tab.press(key)
      expect tab.count(css(".has-cursor")) == 0 or is_uncovered(tab, ".has-cursor")
    }

    expect tab.count(css(".room-0 .has-cursor")) == 1
  }
}

test "Tab uncovers the heading of a room that has no rows" {
  tab = open_tab("/")
  tab.resize(1400, 800)
  go_to(tab, "2028-06-05")
  tab.press_in("Roster", "control+end")
  tab.press_in("Moves up", "tab")
  expect tab.is_focused(opening("Infants", "Monday")) and is_uncovered(tab, ":focus")
}

// Clicks a child's Room cell, presses these keys, types the text, and presses Enter.
fn type_room(tab: BrowserTab, name: Str, text: Str, first_keys: [Str] = []) {
  tab.click(cell(name, "room-name"))
  for key in first_keys { tab.press(key) }
  for letter in text.chars {
    tab.press(if letter == ' ' { "space" } else { "{letter}" })
  }

  tab.press("enter")
}

fn school_with_rooms(names: [Str]) -> Roster {
  var roster = small_school
  roster.set_rooms(3, List.filled_by(3, at => Room { ..fixtures.rooms[at], name: names[at] }))
  roster
}

test "typing a room's name puts the child in that room" {
  tab = open_tab("/")
  type_room(tab, "Theo Marsh", "Pre-K")
  expect tab.texts(cell("Theo Marsh", "room-name")) == ["Pre-K"]
  expect messages(tab) == ["That overflows Pre-K on Tue, Mar 2, 2027."]
}

test "typing the name of a child's own room changes nothing" {
  tab = open_tab("/")
  type_room(tab, "Eli Rosen", "Pre-K")
  expect tab.texts(cell("Eli Rosen", "room-name")) == ["Pre-K"] and tab.is_disabled("Undo")
}

test "the second letter of a room's name isn't taken for the start of another's" {
  tab = open_school(school_with_rooms(["Ducklings", "Robins", "Owls"]))
  type_room(tab, "Ada", "Robins")
  expect tab.texts(cell("Ada", "room-name")) == ["Robins"]
}

test "any letters choose the same room, whether or not she presses Enter first" {
  set_time_limit(120s)
  draw = each(0..3)
  var chance = random.new(draw)
  names = [
    ["Pre-K", "Preschool", "Pre-K 2"],
    ["Red Room", "Red Robins", "Owls"],
    ["2s", "Sea Otters", "Seals"],
  ][draw]
  roster = school_with_rooms(names)
  tab = open_school(roster)
  for name in names {
    for text in [name, name[..1 + chance.below(name.size)].lower_ascii()] {
      child = ["Ada", "Cy", "Flo"][chance.below(3)]
      var chosen = List<Text>()
      for first_keys in [["enter"][..], []] {
        type_room(tab, child, text, first_keys)
        chosen += tab.texts(cell(child, "room-name"))
        tab.store(:local, "roster", json.encode(roster))
        wait(11s)
      }

      expect chosen[0] == chosen[1] and chosen[0].lower_ascii().starts_with(text.lower_ascii())
    }
  }
}
