import test_tabs { BrowserTab, css, role }
import ./page_steps {
  begin_edit, cell, go_to, open_small_school, opening, planned, sections, selected,
}

with test_tabs

test "the shortcuts work from the table, and don't begin an edit there" {
  tab = open_small_school()
  tab.click(cell("Ada", "name"))
  for (key, date) in [
    ("]", "2027-03-08"), ("]", "2027-03-15"), ("[", "2027-03-08"), ("alt+t", "2027-03-01"),
  ] {
    tab.press(key)
    expect tab.value("Show the roster on") == date
  }

  for (key, move) in [
    ("alt+h", "Apr 15, 2027"), ("control+z", "Mar 15, 2027"), ("control+shift+z", "Apr 15, 2027"),
  ] {
    tab.press(key)
    expect tab.texts(cell("Ada", "move")) == [move]
  }

  tab.press("?")
  expect tab.is_visible(role(:dialog, "Keys"))
}

test "a child who fits an opening can be enrolled by the keys" {
  tab = open_small_school()
  tab.click(opening("Toddlers", "Thursday"))
  for key in ["down", "down", "alt+h"] { tab.press(key) }
  expect tab.is_disabled("Undo")
  tab.press("control+enter")
  expect sections(tab)[1] == "Toddlers: Cy Di Ed Gil" and selected(tab) == "Gil"
}

test "Escape gives up an edit first, and then the opening" {
  tab = open_small_school()
  tab.click(opening("Toddlers", "Thursday"))
  begin_edit(tab, "Gil", "name", "Gil [?]")
  tab.press("escape")
  expect sections(tab)[2] == "Waiting list: Gil" and tab.is_visible("Today")
  tab.press("escape")
  expect sections(tab)[3] == "Waiting list: Flo Gil Hal Ivy"
}

test "the keys' sheet says what Delete does, since the pin's tip needs a pointer" {
  tab = open_small_school()
  tab.press("?")
  expect tab.has_text(role(:dialog, "Keys"), "Delete brings back the usual date.")
}

test "days can be changed, and the change removed, with no pointer at all" {
  tab = open_small_school()
  go_to(tab, "2027-06-07")
  tab.focus("Roster")
  tab.press("down")
  tab_to(tab, "Change days…")
  for key in ["enter", "space"] { tab.press(key) }
  tab_to(tab, "Save")
  tab.press("enter")
  expect tab.is_focused("Change days…")
  for key in ["shift+tab", "shift+tab"] { tab.press(key) }
  expect tab.is_focused("Remove: Drops Mondays from Jun 7, 2027")
  tab.press("enter")
  expect planned(tab).is_empty() and tab.is_focused(css(".child-bar"))
}

fn tab_to(tab: BrowserTab, target: Str) {
  for _ in 0..20 {
    if not tab.is_focused(target) { tab.press("tab") }
  }

  expect tab.is_focused(target)
}
