import json
import random
import test_tabs { BrowserTab, css, in_row, open_tab, wait }
import ./fixtures
import ./page_steps {
  begin_edit, cell, fold, go_to, messages, open_on_phone, open_school, open_small_school, opening,
  planned, saved_roster, search, sections, selected, shown_days, small_school,
}
import ./room { Room }
import ./roster { Roster }

with test_tabs

test "going to the first heading by the keys scrolls back to its room" {
  tab = open_tab("/")
  tab.resize(1400, 800)
  tab.click(cell("Sam Adeyemi", "name"))
  tab.press("control+home")
  wait(1s)
  expect tab.bounding_box(cell("Arjun Mehta", "name")).overlaps(tab.bounding_box(css(".roster")))
}

// A heading that's been scrolled past stays at the top, under the later ones.
fn is_uncovered(tab: BrowserTab, inner: Str) -> Bool {
  wait(1s)
  own = tab.bounding_box(css(".heading:has({inner})"))
  later = css("tbody:has({inner}) ~ tbody .heading")
  tab.count(later) == 0
    or tab.bounding_boxes(later).all(other => other.y + 1.0 >= own.y + own.height)
}

test "no key leaves the cursor on a heading that's under another" {
  set_time_limit(120s)
  tab = open_tab("/")
  tab.resize(1400, each(500, 800))
  if each(false, true) { tab.click(fold("Infants")) }
  for (key, presses) in [("control+home", 1), ("control+up", 1), ("pageup", 14)] {
    tab.press_in("Roster", "control+end")
    for _ in 0..presses {
      tab.press(key)
      expect tab.count(css(".has-cursor")) == 0 or is_uncovered(tab, ".has-cursor")
    }

    expect tab.count(css(".room-0 .has-cursor")) == 1
  }
}

test "Tab uncovers the heading of a room that has no rows" {
  tab = open_tab("/")
  tab.resize(1400, 800)
  go_to(tab, "2028-06-05")
  tab.press_in("Roster", "control+end")
  tab.press_in("Moves up", "tab")
  expect tab.is_focused(opening("Infants", "Monday")) and is_uncovered(tab, ":focus")
}

test "the cursor stays in view on reaching a child who has planned changes" {
  tab = open_tab("/")
  tab.resize(375, 667)
  tab.click(cell("Arjun Mehta", "name"))
  for _ in 0..9 { tab.press("down") }
  wait(1s)
  (name, box) = (tab.bounding_box(cell("Wren Halloran", "name")), tab.bounding_box(css(".roster")))
  expect planned(tab).size == 1 and name.y + name.height <= box.y + box.height
}

// A press selects the child. If that made the bar taller, the row would move before the release.
test "a weekday in the lowest row can be clicked, though the child has planned changes" {
  tab = open_tab("/")
  (width, height) = each((1280, 560), (800, 600), (375, 667))
  tab.resize(width, height)
  bar = tab.bounding_box(css(".child-bar"))
  tab.click(test_tabs.in_row("Wren Halloran", css("td:nth-child(7) .toggle")))
  expect shown_days(tab, "Wren Halloran") == "-TWT-"
  expect tab.bounding_box(css(".child-bar")).height == bar.height
}

test "a date goes to the child that she clicked, though the open edit moved the rows" {
  tab = open_tab("/")
  tab.click("Moves up")
  begin_edit(tab, "Theo Marsh", "move", "7/5/2027")
  tab.click(cell("Imani Okafor", "move"))
  tab.press("enter")
  tab.type(css(".roster input"), "6/14/2027")
  tab.press("enter")
  expect ["Theo Marsh", "Imani Okafor", "Luca Ferrari"].flat_map(it => tab.texts(cell(it, "move")))
    == ["Jul 5, 2027", "Jun 14, 2027", "Jun 28, 2027"]
}

test "a click on another child keeps an open room, and selects that child" {
  tab = open_tab("/")
  begin_edit(tab, "Ezra Feldman", "room-name", "Toddlers")
  tab.click(cell("Imani Okafor", "name"))
  expect tab.texts(cell("Ezra Feldman", "room-name")) == ["Toddlers"]
  expect selected(tab) == "Imani Okafor"
}

test "a click on another child keeps an open name, and selects that child" {
  tab = open_small_school()
  begin_edit(tab, "Cy", "name", "Zed")
  tab.click(cell("Di", "name"))
  expect sections(tab)[1] == "Toddlers: Di Ed Zed" and selected(tab) == "Di"
}

// Each of these edits moves the other Toddlers' rows.
test "whatever edit is open, a click or a double click lands on the cell that she aimed at" {
  set_time_limit(120s)
  edits = [
    ("Cy", "name", "Zed"),
    ("Ed", "name", "Abe"),
    ("Cy", "birthday", "2023-01-10"),
    ("Cy", "start", "2027-06-07"),
    ("Cy", "room-name", "Pre-K"),
    ("Di", "move", "2028-11-06"),
  ]
  draw = each(0..6)
  (name, class, text) = edits[draw]
  var chance = random.new(draw)
  tab = open_small_school()
  tab.resize(1280, 900)
  if class == "move" { tab.click("Moves up") }
  for turn, aimed_at in ["Cy", "Di", "Ed"].filter(it => it != name).flat_map(it => [it, it]) {
    target = in_row(aimed_at, css("td:nth-child({[1, 2, 3, 5, 7, 10][chance.below(6)]})"))
    begin_edit(tab, name, class, text)
    if turn % 2 == 0 { tab.click(target) } else { tab.double_click(target) }
    if tab.count(css(".roster :is(input, select)")) > 0 { tab.press("escape") }

    expect selected(tab) == aimed_at and tab.attribute(target, "aria-selected") == "true"
    expect tab.count(css(".roster td[aria-selected=true]")) == 1
    for at, child in saved_roster(tab).children {
      was = small_school.children[at]
      if was.name != aimed_at { expect (child != was) == (was.name == name) }
    }

    tab.store(:local, "roster", json.encode(small_school))
    wait(11s)
  }
}

test "if the open edit hides the row that she clicks, nobody is selected" {
  tab = open_small_school()
  tab.click(opening("Toddlers", "Tuesday"))

  // Ada then fills the last place in Toddlers on Tuesdays, so nobody fits.
  begin_edit(tab, "Ada", "room-name", "Toddlers")
  tab.click(cell("Gil", "name"))
  expect sections(tab)[2] == "Waiting list: " and selected(tab) == ""
}

test "a tap on another child keeps an open edit, and selects that child" {
  tab = open_on_phone(390, 800)
  (name, toddlers) = each(("Cyrus", "Toddlers: Cyrus Di Ed"), ("Zed", "Toddlers: Di Ed Zed"))
  tab.tap(cell("Cy", "name"))
  tab.press("enter")
  tab.type(css(".roster input"), name)
  tab.tap(cell("Di", "name"))
  expect sections(tab)[1] == toddlers and selected(tab) == "Di"
  expect tab.count(css(".roster td[aria-selected=true]")) == 1
}

// Clicks a child's Room cell, presses these keys, types the text, and presses Enter.
fn type_room(tab: BrowserTab, name: Str, text: Str, first_keys: [Str] = []) {
  tab.click(cell(name, "room-name"))
  for key in first_keys { tab.press(key) }
  for letter in text.chars {
    tab.press(if letter == ' ' { "space" } else { "{letter}" })
  }

  tab.press("enter")
}

fn school_with_rooms(names: [Str]) -> Roster {
  var roster = small_school
  roster.set_rooms(3, List.filled_by(3, at => Room { ..fixtures.rooms[at], name: names[at] }))
  roster
}

test "typing a room's name puts the child in that room" {
  tab = open_tab("/")
  type_room(tab, "Theo Marsh", "Pre-K")
  expect tab.texts(cell("Theo Marsh", "room-name")) == ["Pre-K"]
  expect messages(tab) == ["That overflows Pre-K on Tue, Mar 2, 2027."]
}

test "typing the name of a child's own room changes nothing" {
  tab = open_tab("/")
  type_room(tab, "Eli Rosen", "Pre-K")
  expect tab.texts(cell("Eli Rosen", "room-name")) == ["Pre-K"] and tab.is_disabled("Undo")
}

test "the second letter of a room's name isn't taken for the start of another's" {
  tab = open_school(school_with_rooms(["Ducklings", "Robins", "Owls"]))
  type_room(tab, "Ada", "Robins")
  expect tab.texts(cell("Ada", "room-name")) == ["Robins"]
}

test "any letters choose the same room, whether or not she presses Enter first" {
  set_time_limit(120s)
  draw = each(0..3)
  var chance = random.new(draw)
  names = [
    ["Pre-K", "Preschool", "Pre-K 2"],
    ["Red Room", "Red Robins", "Owls"],
    ["2s", "Sea Otters", "Seals"],
  ][draw]
  roster = school_with_rooms(names)
  tab = open_school(roster)
  for name in names {
    for text in [name, name[..1 + chance.below(name.size)].lower_ascii()] {
      child = ["Ada", "Cy", "Flo"][chance.below(3)]
      var chosen = List<Text>()
      for first_keys in [["enter"][..], []] {
        type_room(tab, child, text, first_keys)
        chosen += tab.texts(cell(child, "room-name"))
        tab.store(:local, "roster", json.encode(roster))
        wait(11s)
      }

      expect chosen[0] == chosen[1] and chosen[0].lower_ascii().starts_with(text.lower_ascii())
    }
  }
}

test "removing the selected child selects nobody, until Undo brings them back" {
  tab = open_small_school()
  for control in [cell("Cy", "name"), "Remove from the roster", "Remove"] { tab.click(control) }
  expect selected(tab) == ""
  tab.click("Undo")
  expect sections(tab)[1] == "Toddlers: Cy Di Ed" and selected(tab) == "Cy"
}

// What can move or hide a row, without her choosing another child.
type Upset = date | no_opening | hold | birthday | removal | removal_elsewhere | undo

test "until she chooses another, the cursor and the bar are on her child, or else on nobody" {
  set_time_limit(120s)
  var chance = random.new(each(0..12))
  tab = open_small_school()
  tab.click(opening("Toddlers", "Thursday"))
  if chance.below(2) == 0 { tab.click(fold("Toddlers")) }
  if chance.below(3) == 0 { search(tab, "a") }
  shown = tab.texts(css(".name"))
  name = shown[chance.below(shown.size)]
  tab.click(cell(name, "name"))
  for _ in 0..6 {
    match Upset.all[chance.below(Upset.all.size)] {
      :date => go_to(tab, "{calendar.date_of(fixtures.day("2027-03-01") + chance.below(400))}")
      :no_opening => tab.press_in("Roster", "escape")
      :hold => tab.press_in("Roster", "alt+h")
      :birthday => if selected(tab) != "" {
        begin_edit(tab, name, "birthday", ["2026-11-02", "2024-12-02"][chance.below(2)])
        tab.press("tab")
      }
      :removal => if selected(tab) != "" {
        for control in ["Remove from the roster", "Remove"] { tab.click(control) }
      }
      :removal_elsewhere => {
        var roster = saved_roster(tab)
        roster.remove(1 + chance.below(9))
        tab.store(:local, "roster", json.encode(roster))
      }
      :undo => tab.press_in("Roster", "control+z")
    }

    wait(11s)
    expected = if tab.texts(css(".name")).has(name) { name } else { "" }
    expect selected(tab) == expected
    expect tab.texts(css("tr:has([aria-selected=true]) .name")).join("") == expected
  }
}
