import json
import messages
import test_tabs { css }
import ./fixtures { day, enrolled, leaving, planning, school, summer }
import ./page_steps {
  cell, fill_days, heads_at, open_school, open_small_school, planned, row, set_cell, set_last_day,
  set_room, toggle_at,
}
import ./words

// The lines that the bar would list for a child with these weekdays and planned changes.
pub fn listed(pattern: Str, changes: Str, today: Str = "2027-03-01") -> List<Text> {
  in_english(to_come(planning(enrolled("Cy", "2025-01-10", pattern), changes), day(today)))
}

pub fn in_english(found: [PlanLine]) -> List<Text> {
  with Intl = messages.English {} { found.map(words.planned) }
}

test "weekdays that change together share a line only if they also change back together" {
  expect listed("M-W-F", "+2027-07-01 +2027-07-06 -2027-08-17 -2027-08-19")
    == ["Adds Tue and Thu from Jul 1 through Aug 12, 2027"]
  expect listed("M-W-F", "+2027-07-01 +2027-07-06")
    == ["Adds Thursdays from Jul 1, 2027", "Adds Tuesdays from Jul 6, 2027"]
  expect listed("M-W-F", "+2027-07-01 +2027-07-06 -2027-08-10 -2027-08-19").size == 4
}

test "extra weekdays don't share a line across a time away, where removing it would leave some" {
  extra = "+2027-06-01 +2027-06-03 -2027-10-05 -2027-10-07"
  expect listed("M-W-F", "{extra} {summer}") == [
    "Adds Tuesdays from Jun 1, 2027",
    "Adds Thursdays from Jun 3, 2027",
    "Away from Jul 1 through Aug 13, 2027",
    "Drops Tuesdays from Oct 5, 2027",
    "Drops Thursdays from Oct 7, 2027",
  ]
}

type Week = Int where 0 <= it <= 4

test "each change to come is in one line, the lines are in order, and what each says is true" (
  weekdays: List<Weekday>,
  changes: List<(Week, Weekday, Bool)>,
  weeks_gone: Week,
) {
  monday = day("2027-03-01")
  var child = Child { ..enrolled("Cy", "2025-01-10"), weekdays }
  for (week, weekday, comes) in changes { child.planned[monday + 7 * week + Int(weekday)] = comes }
  today = monday + 7 * weeks_gone
  found = to_come(child, today)
  expect found == found.sorted_by(line => line.from())
  expect found.is_empty() != has_changes_to_come(child, today)
  expect child.planned.all(
    (date, _) => date < today or found.count(line => line.dates().has(date)) == 1
  )
  for line in found {
    for date in line.from()..=(line.through()
        else if line is :away(_) { monday + 50 } else { line.from() }) {
      match line {
        :away(_) => expect not child.comes_on(date)
        :change(change) => if change.weekdays.any(weekday => weekday_of(date) == weekday) {
          expect child.comes_on(date) == change.comes
        }
      }
    }
  }
}

test "the bar lists changes by date, and removing one can be undone" with test_tabs {
  tab = open_small_school()
  toggle_at(tab, "2027-06-07", "Bo", :tuesday)
  toggle_at(tab, "2027-09-06", "Bo", :tuesday)
  toggle_at(tab, "2027-04-05", "Bo", :friday)
  for _ in 0..2 { toggle_at(tab, "2027-07-05", "Bo", :tuesday) }
  all = planned(tab)
  expect all == [
    "Drops Fridays from Apr 9, 2027",
    "Drops Tuesdays from Jun 8, 2027",
    "Adds Tuesdays from Sep 7, 2027",
  ]
  expect heads_at(tab, 0, "2027-07-05") == "1, 0, 1, 1, 0"
  expect heads_at(tab, 0, "2027-09-06") == "1, 1, 1, 1, 0"
  tab.click("Remove: Adds Tuesdays from Sep 7, 2027")
  expect heads_at(tab, 0, "2027-09-06") == "1, 0, 1, 1, 0" and planned(tab) == all[..2]
  tab.click("Undo")
  expect heads_at(tab, 0, "2027-09-06") == "1, 1, 1, 1, 0" and planned(tab) == all
}

test "planned changes keep their dates when the child or the rooms are edited" with test_tabs {
  tab = open_school(school([planning(enrolled("Cy", "2025-01-10"), summer)]))
  for (class, text) in [
    ("birthday", "2026-01-20"), ("start", "2027-07-12"), ("move", "2027-07-20"),
  ] {
    set_cell(tab, "Cy", class, text)
  }

  set_room(tab, "Cy", "Toddlers")
  set_last_day(tab, "Cy", "2027-07-30")
  for control in ["Rooms and limits", css("[aria-label='Room 2'] button"), "Save"] {
    tab.click(control)
  }

  expect row(tab, "Cy").ends_with("Jul 12, 2027 | Pre-K | Jul 31, 2027 first day gone")
  expect planned(tab) == ["Away from Jul 1 through Aug 13, 2027"]
}

test "the form names a time away that it replaces, but not by some of its dates" with test_tabs {
  tab = open_school(school([planning(enrolled("Cy", "2025-01-10"), summer)]))
  fill_days(tab, "Cy", "MTWTF", "2027-06-28")
  expect tab.is_visible("This replaces what's planned: Away from Jul 1 through Aug 13, 2027.")
  tab.click("Cancel")
  fill_days(tab, "Cy", "-T---", "2027-07-01")
  expect tab.has_text(css(".days-advice"), "planned: Drops Tuesdays from Jul 6, 2027; Adds Mondays")
}

test "a line isn't removed if another tab has just changed its dates" with test_tabs {
  tab = open_school(school([planning(enrolled("Cy", "2025-01-10"), summer)]))
  tab.click(cell("Cy", "name"))
  newer = json.encode(school([planning(enrolled("Cy", "2025-01-10"), leaving)]))
  tab.store(:local, "roster", newer, is_heard: false)
  tab.click("Remove: Away from Jul 1 through Aug 13, 2027")
  expect tab.stored(:local, "roster") == newer and planned(tab) == ["Away from Jul 1, 2027"]
  expect tab.is_visible("Nothing was saved, because another tab has just changed those days.")
}
