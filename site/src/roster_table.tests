import json
import test_tabs { BrowserTab, css, in_row, open_tab, wait }
import ./child { Child }
import ./fixtures
import ./page_steps {
  begin_edit, cell, figures, go_to, open_school, open_small_school, row, sections, set_cell,
  set_room, small_school,
}

with test_tabs

test "a click or Space turns a weekday on or off, and it's still so after a reload" {
  tab = open_small_school()
  tab.click(in_row("Ed", css("[aria-label='No Tuesdays']")))
  expect figures(tab, 1, "heads") == "3, 3, 3, 2, 2"
  for key in ["right", "space", "up", "enter"] { tab.press(key) }
  expect figures(tab, 1, "heads") == "3, 3, 1, 2, 2"
  tab.reload()
  expect figures(tab, 1, "heads") == "3, 3, 1, 2, 2"
}

test "a new birthday changes the room and the move-up date with it" {
  tab = open_small_school()
  set_cell(tab, "Ed", "birthday", "8/20/23")
  expect row(tab, "Ed")
    == "Ed | Aug 20, 2023 | 3y 6m | Jan 4, 2027 | Pre-K | Aug 21, 2028 first day gone"
  expect sections(tab)[2] == "Pre-K: Ed"
}

test "a move-up date can be typed, and Delete brings back the usual one" {
  tab = open_small_school()
  set_cell(tab, "Di", "move", "Mar 3, 2027")
  expect figures(tab, 1, "heads") == "3, 2, 2, 1, 2"
    and tab.count(css("[aria-label='Set by hand']")) == 1
  tab.click(cell("Di", "move"))
  tab.press("delete")
  expect tab.texts(cell("Di", "move")) == ["Mar 8, 2027"]
}

test "Delete on a jump of two rooms gives back the room that it skipped" {
  tab = open_small_school()
  go_to(tab, "2027-03-08")
  set_room(tab, "Ada", "Pre-K")
  tab.click("Back to today")
  tab.click(cell("Ada", "move"))
  tab.press("delete")
  expect dates_and_room(tab, "Ada")[3..] == ["Infants", "Mar 15, 2027"]
  go_to(tab, "2027-03-15")
  expect dates_and_room(tab, "Ada")[3..] == ["Toddlers", "Sep 11, 2028"]
}

test "choosing a room moves the child from the table's date, and not before" {
  tab = open_small_school()
  go_to(tab, "2027-04-05")
  set_room(tab, "Ed", "Pre-K")
  expect sections(tab)[2] == "Pre-K: Di Ed"
  tab.click("Back to today")
  expect row(tab, "Ed").ends_with("Toddlers | Apr 5, 2027")
}

test "a child who starts later is listed apart, and counted from their first day" {
  tab = open_small_school()
  set_cell(tab, "Cy", "start", "2027-03-04")
  expect sections(tab)[3] == "Starting later: Cy" and figures(tab, 1, "heads") == "2, 1, 2, 2, 2"
}

test "a mistake is explained, and changes nothing" {
  tab = open_small_school()
  saved = tab.stored(:local, "roster")
  for (field, typed, message) in [
    ("birthday", "1/1/1925", "A date has to be in the years 2000 to 2099."),
    ("start", "1/1/2020", "A child can't start before they're born."),
    ("move", "1/1/2027", "The move has to come after the first day in that room, Jan 4, 2027."),
  ] {
    set_cell(tab, "Ed", field, typed)
    expect tab.is_visible(message)
  }

  for (field, typed) in [("name", " "), ("birthday", "2/30/2025")] {
    set_cell(tab, "Ed", field, typed)
    expect tab.attribute(css(".roster input"), "aria-invalid") == "true"
    expect not tab.texts(css(".table-news.danger"))[0].is_blank()
    tab.press("escape")
  }

  expect tab.stored(:local, "roster") == saved and tab.is_disabled("Undo")
}

test "an edit that's interrupted by the date control applies to the date it was typed on" {
  tab = open_small_school()
  begin_edit(tab, "Di", "move", "2027-05-03")
  tab.click("Next month")
  expect row(tab, "Di").ends_with("Toddlers | May 3, 2027")
}

test "a paste is one step to undo, and is kept whole or not at all" {
  tab = open_small_school()
  tab.click(cell("Cy", "birthday"))
  tab.paste("Roster", "2023-01-10\n1990-01-01")
  expect sections(tab)[2] == "Pre-K: "
  tab.paste("Roster", "2023-01-10\n2023-02-10")
  expect sections(tab)[2] == "Pre-K: Cy Di"
  tab.click("Undo")
  expect sections(tab)[2] == "Pre-K: " and tab.is_disabled("Undo")
  tab.click("Redo")
  expect sections(tab)[2] == "Pre-K: Cy Di"
}

test "two tabs that edit one child at once keep each other's changes" {
  first = open_small_school()
  second = open_tab("/")
  set_cell(first, "Bo", "name", "Bob")
  begin_edit(first, "Ed", "name", "Eddie")
  second.click(in_row("Ed", css("[aria-label='No Tuesdays']")))
  expect first.is_disabled("Undo")
  first.press("enter")
  for tab in [first, second] {
    expect sections(tab)[..2] == ["Infants: Ada Bob", "Toddlers: Cy Di Eddie"]
    expect figures(tab, 1, "heads") == "3, 3, 3, 2, 2"
  }
}

test "an edit keeps a change that this tab hasn't yet heard of" {
  tab = open_small_school()
  var newer = small_school
  newer.remove(3)
  tab.store(:local, "roster", json.encode(newer), is_heard: false)
  set_cell(tab, "Bo", "name", "Bob")
  tab.reload()
  expect sections(tab)[..2] == ["Infants: Ada Bob", "Toddlers: Di Ed"]
}

test "an unreadable edit doesn't outlast a change of date" {
  tab = open_small_school()
  set_cell(tab, "Di", "move", "soon")
  tab.click("Next month")
  expect tab.count(css(".roster input")) == 0 and tab.is_disabled("Undo")
}

test "an edit that's left open overnight is still there in the morning" {
  tab = open_small_school()
  begin_edit(tab, "Bo", "name", "Bobby")
  wait(16h)
  tab.press("enter")
  expect sections(tab)[0] == "Infants: Ada Bobby"
}

test "an edit in any cell outlasts midnight, even if the child moves up then" {
  (class, typed, shown) = each(
    ("birthday", "2024-08-21", "Aug 21, 2024"),
    ("start", "2027-01-05", "Jan 5, 2027"),
    ("move", "2027-06-07", "Jun 7, 2027"),
  )
  moves_overnight = each(false, true)
  tab = open_small_school()
  if moves_overnight { set_cell(tab, "Ed", "move", "2027-03-02") }
  begin_edit(tab, "Ed", class, typed)
  wait(16h)
  expect tab.value(css(".roster input")) == typed
  tab.press("enter")
  if moves_overnight and class == "move" {
    expect tab.is_visible("That date was for a room that this child is no longer in.")
  } else {
    expect tab.texts(cell("Ed", class)) == [shown]
  }
}

test "a row can be edited with no pointer at all" {
  tab = open_small_school()
  tab.focus("Roster")
  for key in ["down", "A", "v", "a", "tab", "end", "space"] { tab.press(key) }
  expect sections(tab)[0] == "Infants: Ava Bo" and figures(tab, 0, "heads") == "1, 2, 2, 2, 2"
}

test "one child's weekdays can be copied to another" {
  tab = open_small_school()
  tab.click(cell("Ada", "move"))
  for key in ["right", "shift+end", "control+c"] { tab.press(key) }
  tab.click(cell("Bo", "move"))
  tab.press("right")
  tab.paste("Roster", tab.copied() else "")
  expect figures(tab, 0, "heads") == "0, 2, 2, 2, 0"
  tab.paste("Roster", "Yes\tNo\tNo\tYes\tNo")
  expect figures(tab, 0, "heads") == "1, 1, 1, 2, 0"
}

fn dates_and_room(tab: BrowserTab, name: Str) -> List<Text> {
  tab.texts(in_row(name, css(".birthday, .age, .start, .room-name, .move")))
}

test "a pasted room and move-up date hold, even if the birthday beside them says otherwise" {
  tab = open_small_school()
  tab.click(cell("Ed", "birthday"))
  tab.paste("Roster", "2024-01-10\t37\t2027-01-04\tToddlers\t2027-06-07")
  expect dates_and_room(tab, "Ed")
    == ["Jan 10, 2024", "3y 1m", "Jan 4, 2027", "Toddlers", "Jun 7, 2027"]
}

test "a move-up date is refused if another tab has moved the child while it was typed" {
  tab = open_small_school()
  begin_edit(tab, "Ed", "move", "2027-06-07")
  var newer = small_school
  newer.update(Child { ..newer.children[4], birthday: fixtures.day("2023-08-20") })
  tab.store(:local, "roster", json.encode(newer), is_heard: each(true, false))
  tab.press_in(css(".roster input"), "enter")
  expect tab.texts(cell("Ed", "move")) == ["Aug 21, 2028 first day gone"]
  expect tab.is_visible("That date was for a room that this child is no longer in.")
}

// The grid doesn't report a pasted cell that reads as it did. So these rows have some cells alike,
// and each of those would change with the birthday unless it's applied too.
test "any run of dates and rooms that's copied from one child to another reads the same there" {
  var held = fixtures.enrolled("Di", "2024-01-10"), early = fixtures.enrolled("Ada", "2025-09-10")
  held.chosen_moves[2] = fixtures.day("2027-08-23")
  early.chosen_moves[1] = fixtures.day("2027-02-01")
  children = [held, early, small_school.children[1], small_school.children[4]]
  tab = open_school(fixtures.school(children))
  (source, last_column) = (children[each(0..4)].name, each(4, 5))
  tab.click(cell(source, "birthday"))
  for _ in 1..last_column { tab.press("shift+right") }
  tab.press("control+c")
  copied = dates_and_room(tab, source)
  for target in children.filter(child => child.name != source) {
    tab.click(cell(target.name, "birthday"))
    tab.paste("Roster", tab.copied() else "")
    expect dates_and_room(tab, target.name)[..last_column] == copied[..last_column]
  }
}
