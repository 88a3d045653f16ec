import json
import test_tabs { BrowserTab, css }
import ./fixtures { enrolled }
import ./page_steps {
  cell, change_days, figures, fill_days, go_to, heads_at, messages, open_small_school, opening,
  planned, sections, set_last_day, small_school, toggle_at,
}

with test_tabs

const place = "There's a place in every room on the way."

fn advice(tab: BrowserTab) -> List<Text> { tab.texts(css(".days-advice p")) }

test "the form begins with the row's weekdays and the table's date, and isn't for a waiting child" {
  tab = open_small_school()
  tab.click(cell("Flo", "name"))
  expect not tab.is_visible("Change days…")
  toggle_at(tab, "2027-06-03", "Ed", :monday)
  tab.click("Change days…")
  expect Weekday.all.filter(weekday => tab.is_checked(weekday.short)) == [:wednesday, :friday]
  expect tab.value("From") == "2027-06-03" and tab.value("Through") == ""
}

test "a child who's away for the summer stays under their room, and takes no place" {
  tab = open_small_school()
  fill_days(tab, "Cy", "-----", "2027-07-01", "2027-08-13")
  expect advice(tab) == [place] and tab.is_disabled("Undo")
  tab.click("Save")
  expect messages(tab) == ["Cy is away from Jul 1 through Aug 13, 2027. There's room for that."]
  expect planned(tab) == ["Away from Jul 1 through Aug 13, 2027"]
  for (date, heads, teachers) in [
    ("2027-06-28", "2, 2, 3, 1, 1", "1, 1, 2, 1, 1"),
    ("2027-07-05", "1, 1, 2, 1, 1", "1, 1, 1, 1, 1"),
    ("2027-08-09", "1, 1, 2, 1, 1", "1, 1, 1, 1, 1"),
    ("2027-08-16", "2, 2, 3, 2, 2", "1, 1, 2, 1, 1"),
  ] {
    expect heads_at(tab, 1, date) == heads and figures(tab, 1, "teachers") == teachers
    expect sections(tab)[1] == "Toddlers: Ada Cy Ed"
  }

  // On the map, this is the Toddlers' Wednesday in the week of July 5.
  expect tab.attribute(css(".week:nth-child(19) > span:nth-of-type(2) > i:nth-child(3)"), "class")
    == "one-free"
  tab.click("Undo")
  expect planned(tab).is_empty() and tab.is_disabled("Undo")
}

test "a summer away is an opening until the child comes back" {
  tab = open_small_school()
  go_to(tab, "2027-04-05")
  tab.click(opening("Toddlers", "Wednesday"))
  expect tab.is_visible("Opens up Aug 23, 2027")
  tab.click("Show everyone")
  change_days(tab, "Cy", "-----", "2027-07-01", "2027-08-13")
  for control in [opening("Toddlers", "Wednesday"), "Opens up Jul 5, 2027"] { tab.click(control) }

  expect tab.is_visible("Toddlers on Wed: free before Aug 18, 2027")
  expect sections(tab)[2] == "Waiting list: Hal"
  tab.click(cell("Hal", "name"))
  expect tab.is_visible("That would overflow Toddlers on Wed, Aug 18, 2027.")
  tab.click("Enroll from Jul 5, 2027")
  _ = messages(tab)
  toggle_at(tab, "2027-07-19", "Cy", :wednesday)
  expect messages(tab)
    == ["Cy comes on Wednesdays from Jul 21, 2027. That overflows Toddlers on Wed, Jul 21, 2027."]
}

test "the form names the changes that it replaces, whose effect after Through stays" {
  tab = open_small_school()
  toggle_at(tab, "2027-04-05", "Bo", :friday)
  toggle_at(tab, "2027-06-07", "Bo", :tuesday)
  toggle_at(tab, "2027-09-06", "Bo", :tuesday)
  fill_days(tab, "Bo", "MTWT-", "2027-04-05", "2027-06-30")
  expect advice(tab) == [place, "This replaces what's planned: Drops Tuesdays from Jun 8, 2027."]
  tab.click("Save")
  expect planned(tab) == [
    "Drops Fridays from Apr 9, 2027",
    "Drops Tuesdays from Jul 6, 2027",
    "Adds Tuesdays from Sep 7, 2027",
  ]
}

test "an overflow in a later room is named, and is reported if it's saved" {
  tab = open_small_school()
  fill_days(tab, "Ada", "MTWT-", "2027-03-01")
  expect advice(tab) == [place]
  for control in ["Cancel", cell("Di", "name"), "Hold back a month"] { tab.click(control) }
  _ = messages(tab)
  fill_days(tab, "Ada", "MTWT-", "2027-03-01")
  expect advice(tab) == ["That would overflow Toddlers on Mon, Mar 15, 2027."]
  tab.click("Save")
  expect messages(tab) == [
    "Ada comes Mon, Tue, Wed, and Thu from Mar 1, 2027. That overflows Toddlers on Mon, Mar 15, 2027.",
  ]
}

test "a request that would overflow is offered the first Monday that fits" {
  tab = open_small_school()
  for control in [cell("Di", "name"), "Hold back a month"] { tab.click(control) }
  _ = messages(tab)
  fill_days(tab, "Ed", "MTWTF", "2027-03-08")
  (warning, offer) =
    ("That would overflow Toddlers on Tue, Mar 16, 2027.", "Fits from Apr 12, 2027")
  for (through, said, offers) in [
    ("2027-04-02", warning, 0),
    ("2027-04-11", warning, 0),
    ("2027-04-12", warning, 1),
    ("2027-03-05", "“Through” can't be before “From”.", 0),
    ("", warning, 1),
  ] {
    tab.type("Through", through)
    expect advice(tab) == [said] and tab.count(css(".days-advice .link")) == offers
  }

  tab.click(offer)
  expect tab.value("From") == "2027-04-12" and tab.is_focused("From") and advice(tab) == [place]
  tab.click("Save")
  expect messages(tab)
    == ["Ed comes Mon, Tue, Wed, Thu, and Fri from Apr 12, 2027. There's room for that."]
  expect heads_at(tab, 1, "2027-04-12") == "2, 3, 3, 3, 2"
  expect heads_at(tab, 1, "2027-04-05") == "3, 3, 4, 2, 2"
}

test "dates that can't be right are refused, and those just inside are taken" {
  set_time_limit(120s)
  tab = open_small_school()
  set_last_day(tab, "Cy", "2027-06-03")
  saved = tab.stored(:local, "roster")
  for (from, through, refusal) in [
    ("", "", "Choose a date for “From”."),
    ("2027-02-28", "", "“From” can't be before today."),
    ("2027-06-04", "", "This child has left or outgrown the school by then."),
    ("2027-03-08", "2027-03-07", "“Through” can't be before “From”."),
  ] {
    fill_days(tab, "Cy", "-----", from, through)
    tab.click("Save")
    expect advice(tab) == [refusal] and tab.stored(:local, "roster") == saved
    tab.click("Cancel")
  }

  for (from, through, line) in [
    ("2027-06-03", "2027-06-03", "Away on Jun 3, 2027"),
    ("2027-03-01", "2099-12-31", "Away from Mar 1, 2027 through Dec 31, 2099"),
  ] {
    change_days(tab, "Cy", "-----", from, through)
    expect planned(tab) == [line]
  }
}

test "a place that another tab has just taken isn't saved as if it were there" {
  tab = open_small_school()
  fill_days(tab, "Ed", "MTW-F", "2027-03-01")
  var newer = small_school
  newer.add(enrolled("Kit", "2025-02-01", "-T---"))
  tab.store(:local, "roster", json.encode(newer), is_heard: false)
  expect advice(tab) == [place]
  tab.click("Save")
  expect tab.stored(:local, "roster") == json.encode(newer)
  expect advice(tab) == ["That would overflow Toddlers on Tue, Mar 2, 2027."]
  expect tab.has_text(css("dialog"), "Another tab has just changed the roster.")
  tab.click("Save")
  expect figures(tab, 1, "heads") == "3, 4, 3, 2, 2"
}
