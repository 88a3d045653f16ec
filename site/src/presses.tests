import json
import random
import test_tabs { css, in_row, open_tab, wait }
import ./page_steps {
  begin_edit, cell, open_on_phone, open_small_school, opening, saved_roster, sections, selected,
  shown_days, small_school,
}

with test_tabs

// A press selects the child. If that made the bar taller, the row would move before the release.
test "a weekday in the lowest row can be clicked, though the child has planned changes" {
  tab = open_tab("/")
  (width, height) = each((1280, 560), (800, 600), (375, 667))
  tab.resize(width, height)
  bar = tab.bounding_box(css(".child-bar"))
  tab.click(in_row("Wren Halloran", css("td:nth-child(7) .toggle")))
  expect shown_days(tab, "Wren Halloran") == "-TWT-"
  expect tab.bounding_box(css(".child-bar")).height == bar.height
}

test "a date goes to the child that she clicked, though the open edit moved the rows" {
  tab = open_tab("/")
  tab.click("Moves up")
  begin_edit(tab, "Theo Marsh", "move", "7/5/2027")
  tab.click(cell("Imani Okafor", "move"))
  tab.press("enter")
  tab.type(css(".roster input"), "6/14/2027")
  tab.press("enter")
  expect ["Theo Marsh", "Imani Okafor", "Luca Ferrari"].flat_map(it => tab.texts(cell(it, "move")))
    == ["Jul 5, 2027", "Jun 14, 2027", "Jun 28, 2027"]
}

test "a click on another child keeps an open room, and selects that child" {
  tab = open_tab("/")
  begin_edit(tab, "Ezra Feldman", "room-name", "Toddlers")
  tab.click(cell("Imani Okafor", "name"))
  expect tab.texts(cell("Ezra Feldman", "room-name")) == ["Toddlers"]
  expect selected(tab) == "Imani Okafor"
}

test "a click on another child keeps an open name, and selects that child" {
  tab = open_small_school()
  begin_edit(tab, "Cy", "name", "Zed")
  tab.click(cell("Di", "name"))
  expect sections(tab)[1] == "Toddlers: Di Ed Zed" and selected(tab) == "Di"
}

// Each of these edits moves the other Toddlers' rows.
test "whatever edit is open, a click or a double click lands on the cell that she aimed at" {
  set_time_limit(120s)
  edits = [
    ("Cy", "name", "Zed"),
    ("Ed", "name", "Abe"),
    ("Cy", "birthday", "2023-01-10"),
    ("Cy", "start", "2027-06-07"),
    ("Cy", "room-name", "Pre-K"),
    ("Di", "move", "2028-11-06"),
  ]
  draw = each(0..6)
  (name, class, text) = edits[draw]
  var chance = random.new(draw)
  tab = open_small_school()
  tab.resize(1280, 900)
  if class == "move" { tab.click("Moves up") }
  for turn, aimed_at in ["Cy", "Di", "Ed"].filter(it => it != name).flat_map(it => [it, it]) {
    target = in_row(aimed_at, css("td:nth-child({[1, 2, 3, 5, 7, 10][chance.below(6)]})"))
    begin_edit(tab, name, class, text)
    if turn % 2 == 0 { tab.click(target) } else { tab.double_click(target) }
    if tab.count(css(".roster :is(input, select)")) > 0 { tab.press("escape") }

    expect selected(tab) == aimed_at and tab.attribute(target, "aria-selected") == "true"
    expect tab.count(css(".roster td[aria-selected=true]")) == 1
    for at, child in saved_roster(tab).children {
      was = small_school.children[at]
      if was.name != aimed_at { expect (child != was) == (was.name == name) }
    }

    tab.store(:local, "roster", json.encode(small_school))
    wait(11s)
  }
}

test "if the open edit hides the row that she clicks, nobody is selected" {
  tab = open_small_school()
  tab.click(opening("Toddlers", "Tuesday"))

  // Ada then fills the last place in Toddlers on Tuesdays, so nobody fits.
  begin_edit(tab, "Ada", "room-name", "Toddlers")
  tab.click(cell("Gil", "name"))
  expect sections(tab)[2] == "Waiting list: " and selected(tab) == ""
}

test "a tap on another child keeps an open edit, and selects that child" {
  tab = open_on_phone(390, 800)
  (name, toddlers) = each(("Cyrus", "Toddlers: Cyrus Di Ed"), ("Zed", "Toddlers: Di Ed Zed"))
  tab.tap(cell("Cy", "name"))
  tab.press("enter")
  tab.type(css(".roster input"), name)
  tab.tap(cell("Di", "name"))
  expect sections(tab)[1] == toddlers and selected(tab) == "Di"
  expect tab.count(css(".roster td[aria-selected=true]")) == 1
}
