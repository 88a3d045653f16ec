import random
import test_tabs { css, in_row, open_tab }
import time { Date }
import ./page_steps {
  cell, figures, go_to, heads_at, messages, open_school, open_small_school, planned, row,
  saved_roster, sections, set_cell, set_room, shown_days, small_school, toggle_at,
}
import ./fixtures
import ./plain_model { plain_first_change, plain_warning, today }
import ./random_schools { Edit, draw_school }

with test_tabs

test "an edit names its own overflow, while the top names an earlier one" {
  tab = open_small_school()
  top = "First overflow: Toddlers on Wed, Mar 17, 2027"
  tab.click(cell("Di", "name"))
  tab.click("Hold back a month")
  expect messages(tab).size == 1 and tab.is_visible(top)

  set_cell(tab, "Bo", "move", "Jun 7, 2027")
  expect messages(tab) == ["That overflows Toddlers on Wed, Jun 9, 2027."] and tab.is_visible(top)
  tab.click(in_row("Ed", css("[aria-label='No Thursdays']")))
  expect tab.is_visible("That overflows Toddlers on Thu, Mar 18, 2027.") and tab.is_visible(top)
  tab.click("Show that day")
  expect tab.value("Show the roster on") == "2027-03-18"
  tab.click(in_row("Di", css("[aria-label='No Fridays']")))
  expect messages(tab) == ["Di comes on Fridays from Mar 19, 2027."] and tab.is_visible(top)
  expect figures(tab, 1, "heads") == "3, 3, 4, 4, 3"
}

test "putting a child back on the waiting list asks first if it reaches back" {
  tab = open_small_school()
  for (answer, heads) in [("Cancel", "3, 2, 3, 2, 2"), ("Go ahead", "2, 1, 2, 1, 1")] {
    go_to(tab, "2027-06-07")
    tab.click(cell("Cy", "name"))
    tab.click("Put back on the waiting list")
    expect tab.is_visible(
      "That also changes headcounts before the table's date, starting on Mon, Mar 1, 2027."
    )
    tab.click(answer)
    tab.click("Back to today")
    expect figures(tab, 1, "heads") == heads and tab.is_disabled("Undo") == (answer == "Cancel")
  }
}

test "a younger room asks first, and the keys carry on in the table afterward" {
  (answer, room) = each(("Cancel", "Toddlers"), ("Go ahead", "Infants"))
  tab = open_small_school()
  go_to(tab, "2027-06-07")
  set_room(tab, "Ada", "Infants")

  // She moved up on Monday the 15th, and doesn't come on Mondays.
  expect tab.has_text(css("dialog"), "starting on Tue, Mar 16, 2027.")
  tab.click(answer)
  expect tab.texts(cell("Ada", "room-name")) == [room] and tab.is_focused("Roster")
}

test "a yes isn't taken for a different first day, if another tab has changed the child" {
  tab = open_small_school()
  go_to(tab, "2027-06-07")
  tab.click(cell("Ada", "name"))
  tab.click("Put back on the waiting list")
  expect tab.has_text(css("dialog"), "starting on Tue, Mar 2, 2027.")
  other = open_tab("/")
  other.click(in_row("Ada", css("[aria-label='No Mondays']")))
  tab.click("Go ahead")
  expect tab.has_text(css("dialog"), "starting on Mon, Mar 1, 2027.")
  tab.click("Go ahead")
  expect other.count(in_row("Ada", css("[aria-label$='not counted']"))) == 4
}

test "a birthday that sends a child to Moved on says so" {
  tab = open_small_school()
  set_cell(tab, "Cy", "birthday", "Jan 10, 2015")
  expect sections(tab).last() == "Moved on: Cy"
  expect messages(tab) == ["That birthday sends Cy to “Moved on”. Undo takes it back."]
  tab.click("Undo")
  expect sections(tab)[1] == "Toddlers: Cy Di Ed"
}

test "a birthday's message names just the enrolled children that it takes out of the school" {
  (date, first, birthdays, named) = each(
    ("2027-03-01", "Cy", "2015-01-10\n2023-03-05\n2014-08-20", "Those birthdays send Cy and Ed"),
    // He'd be five today, or tomorrow.
    ("2027-03-01", "Cy", "2022-03-01", "That birthday sends Cy"),
    ("2027-03-01", "Cy", "2022-03-02", ""),
    ("2027-06-07", "Cy", "2022-03-02", "That birthday sends Cy"),
    // He had left by the table's date anyway, but not by today.
    ("2030-06-03", "Cy", "2015-01-10", "That birthday sends Cy"),
    ("2030-06-03", "Cy", "2025-01-09", ""),
    ("2027-03-01", "Gil", "2015-01-10", ""),
    ("2027-03-01", "Jo", "2015-01-10", "That birthday sends Jo"),
  )
  var roster = small_school
  roster.add(Child { ..fixtures.enrolled("Jo", "2023-01-10"), start: fixtures.day("2027-09-06") })
  tab = open_school(roster)
  go_to(tab, date)
  tab.click(cell(first, "birthday"))
  tab.paste("Roster", birthdays)
  expect not tab.is_disabled("Undo")
  expect messages(tab).join("")
    == if named == "" { "" } else { "{named} to “Moved on”. Undo takes it back." }
}

test "a child who's put back on the waiting list keeps today's weekdays, once she has said yes" {
  tab = open_small_school()
  go_to(tab, "2027-04-05")
  for control in [cell("Gil", "name"), "Enroll from Apr 5, 2027"] { tab.click(control) }
  toggle_at(tab, "2027-03-01", "Gil", :monday)
  expect planned(tab).is_empty()
  toggle_at(tab, "2027-06-07", "Gil", :friday)
  expect heads_at(tab, 1, "2027-04-05") == "3, 3, 3, 3, 2"
  expect heads_at(tab, 1, "2027-06-07") == "3, 3, 3, 3, 3"
  tab.click("Back to today")
  for (answer, lines) in [("Cancel", 1), ("Go ahead", 0)] {
    tab.click("Put back on the waiting list")
    expect tab.is_visible("That removes what's planned: Adds Fridays from Jun 11, 2027.")
    tab.click(answer)
    expect planned(tab).size == lines
  }

  for date in ["2027-03-01", "2027-06-07"] {
    go_to(tab, date)
    expect shown_days(tab, "Gil") == "MT-T-" and sections(tab).has("Waiting list: Flo Gil Hal Ivy")
  }
}

test "one question names the changes to come and the earlier counts, and comes again for a new one" {
  bo = fixtures.planning(fixtures.enrolled("Bo", "2026-06-10"), "-2027-02-01 -2027-06-08")
  tab = open_school(fixtures.school([bo]))
  go_to(tab, "2027-07-05")
  for control in [cell("Bo", "name"), "Put back on the waiting list"] { tab.click(control) }
  expect tab.is_visible(
    "That removes what's planned: Drops Tuesdays from Jun 8, 2027. That also changes headcounts before the table's date, starting on Tue, Mar 2, 2027."
  )
  toggle_at(open_tab("/"), "2027-09-06", "Bo", :friday)
  tab.click("Go ahead")
  expect tab.has_text(css("dialog"), "Jun 8, 2027; Drops Fridays from Sep 10, 2027.")
  tab.click("Go ahead")
  expect shown_days(tab, "Bo") == "-TWTF" and tab.count(css("dialog")) == 0
}

test "a paste down one weekday has one message, and is one step to undo" {
  tab = open_small_school()
  go_to(tab, "2027-06-07")
  tab.click(cell("Bo", "move"))
  tab.press("right")
  tab.paste("Roster", "No\nYes\nNo\nNo\nNo")
  expect messages(tab) == ["The weekdays change for 5 children from Jun 7, 2027."]
  expect [0, 1, 2].map(room => figures(tab, room, "heads"))
    == ["0, 1, 1, 1, 1", "1, 2, 3, 2, 2", "0, 1, 1, 1, 0"]
  tab.click("Undo")
  expect saved_roster(tab) == small_school and tab.is_disabled("Undo")
}

test "a paste of a younger room and a new weekday asks first, and then tells of the weekday" {
  tab = open_small_school()
  go_to(tab, "2027-06-07")
  tab.click(cell("Ada", "birthday"))
  tab.paste("Roster", "2025-09-10\t20\t2027-01-04\tInfants\t2027-07-05\tYes\tYes\tYes\tYes\tNo")
  expect tab.is_visible("Move Ada to a younger room?")
  expect tab.has_text(css("dialog"), "starting on Tue, Mar 16, 2027.")
  tab.click("Go ahead")
  expect messages(tab) == ["Ada comes on Mondays from Jun 7, 2027."]
  expect row(tab, "Ada").ends_with("Infants | Jul 5, 2027")
  expect figures(tab, 0, "heads") == "2, 2, 2, 2, 1"
}

test "every kind of edit reports the overflow that a plain model finds, and no other" {
  set_time_limit(120s)
  var chance = random.new(each(0..12))
  tab = open_school(draw_school(edit chance))
  for kind in Edit.all {
    before = saved_roster(tab)
    kind.make(tab, edit chance)
    if tab.count(css("dialog")) > 0 { tab.click("Save") }
    said = messages(tab).first_where(it => it.contains("That overflows")) else ""
    expect said.cut_text("That overflows ").1
      == plain_warning(before, saved_roster(tab)).map(place => "{place}.")
  }
}

test "a chosen room or the waiting list asks just if it changes an earlier count or a plan" {
  set_time_limit(120s)
  var chance = random.new(each(0..8))
  tab = open_school(draw_school(edit chance))
  for turn in 0..10 {
    (name, day) = ("Child {turn % 5}", today + chance.below(400))
    (before, room) = (saved_roster(tab), fixtures.rooms[chance.below(3)].name)
    go_to(tab, "{Date.from_day_number(day)}")
    tab.click(in_row(name, css("td:nth-child(5)")))
    listed = planned(tab)
    if turn > 6 and before.children[turn % 5].is_enrolled {
      tab.click("Put back on the waiting list")
    } else if turn % 2 == 0 and tab.count(cell(name, "room-name")) > 0 {
      set_room(tab, name, room)
    } else {
      tab.paste("Roster", room)
    }

    question = tab.texts(css("dialog p")).last()
    if question is not none {
      expect saved_roster(tab) == before
      tab.click("Go ahead")
    }

    after = saved_roster(tab)
    var reasons = List<Text>()
    if after.children[turn % 5].planned != before.children[turn % 5].planned {
      reasons.push("That removes what's planned: {listed.join("; ")}.")
    }

    if plain_first_change(before, after, day) is some(first) {
      reasons.push("That also changes headcounts before the table's date, starting on {first}.")
    }

    expect question == if reasons.is_empty() { none } else { some(reasons.join(" ")) }
  }
}
