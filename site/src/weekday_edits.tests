import test_tabs { css }
import ./fixtures { day, enrolled, planning, school }
import ./page_steps {
  cell, go_to, heads_at, is_marked, messages, open_school, open_small_school, planned, shown_days,
  toggle_at,
}

test "a cell that's edited while looking ahead changes from its own date" with test_tabs {
  tab = open_small_school()
  saved = tab.stored(:local, "roster")
  toggle_at(tab, "2027-06-07", "Bo", :tuesday)
  expect messages(tab) == ["Bo doesn't come on Tuesdays from Jun 8, 2027."]
  expect planned(tab) == ["Drops Tuesdays from Jun 8, 2027"] and is_marked(tab, "Bo")
  expect heads_at(tab, 0, "2027-06-07") == "1, 0, 1, 1, 1"
  expect heads_at(tab, 0, "2027-05-31") == "1, 1, 1, 1, 1"
  expect heads_at(tab, 0, "2027-03-01") == "1, 2, 2, 2, 1"
  go_to(tab, "2027-06-03")
  expect shown_days(tab, "Bo") == "M-WTF"
  toggle_at(tab, "2027-06-03", "Bo", :tuesday)
  expect tab.stored(:local, "roster") == saved
  expect planned(tab).is_empty() and not is_marked(tab, "Bo")
}

test "a key or a paste is dated too, and is one step to undo" with test_tabs {
  tab = open_small_school()
  go_to(tab, "2027-06-03")
  tab.click(cell("Ed", "move"))
  for key in ["right", "space"] { tab.press(key) }
  expect messages(tab) == ["Ed doesn't come on Mondays from Jun 7, 2027."]
  tab.press("up")
  tab.paste("Roster", "No\tYes\tYes\tYes\tNo\nNo\tYes\tYes\tNo\tYes")
  expect messages(tab) == ["The weekdays change for Cy and Ed from Jun 4, 2027."]
  expect heads_at(tab, 1, "2027-05-31") == "2, 2, 3, 2, 1"
  expect heads_at(tab, 1, "2027-06-07") == "0, 3, 3, 2, 1"
  tab.click("Undo")
  expect heads_at(tab, 1, "2027-06-07") == "1, 2, 3, 2, 2"
}

test "weekdays that are pasted with a later start hold from that start" with test_tabs {
  tab = open_school(school([planning(enrolled("Bo", "2026-06-10"), "-2027-04-06 -2027-06-11")]))
  tab.click(cell("Bo", "start"))
  tab.paste("Roster", "2027-05-03\tInfants\t2027-12-13\tNo\tYes\tYes\tYes\tYes")
  expect shown_days(tab, "Bo") == "-TWTF" and messages(tab).is_empty()
  expect heads_at(tab, 0, "2027-06-07") == "0, 1, 1, 1, 0"
}

test "a weekday that's dropped makes a place for a hold" with test_tabs {
  tab = open_small_school()
  toggle_at(tab, "2027-03-15", "Di", :wednesday)
  tab.click("Back to today")
  expect tab.texts(css(".advice")) == ["There's a place for a further month."]
  tab.click("Hold back a month")
  expect heads_at(tab, 1, "2027-03-08") == "3, 2, 3, 2, 2"
  expect heads_at(tab, 1, "2027-03-15") == "3, 3, 3, 3, 2"
  expect heads_at(tab, 2, "2027-04-12") == "1, 1, 0, 1, 0"
}

test "a waiting child's weekdays are edited for all dates" with test_tabs {
  tab = open_small_school()
  toggle_at(tab, "2027-09-06", "Flo", :friday)
  expect messages(tab).is_empty() and heads_at(tab, 0, "2027-09-06") == "1, 1, 1, 1, 1"
  expect heads_at(tab, 0, "2027-03-01") == "1, 2, 2, 2, 1" and shown_days(tab, "Flo") == "-T-TF"
  expect planned(tab).is_empty() and not is_marked(tab, "Flo")
}

test "a correction today overrides a change that has passed, and keeps one to come" with test_tabs {
  tab = open_school(school([planning(enrolled("Bo", "2026-06-10"), "-2027-02-02 -2027-06-08")]))
  toggle_at(tab, "2027-03-01", "Bo", :tuesday)
  expect messages(tab).is_empty() and heads_at(tab, 0, "2027-03-01") == "1, 1, 1, 1, 1"
  expect heads_at(tab, 0, "2027-06-07") == "1, 0, 1, 1, 1"
}

test "a cell can be edited on the last date that the table takes" with test_tabs {
  tab = open_small_school()
  toggle_at(tab, "2099-12-31", "Bo", :wednesday)
  expect messages(tab) == ["Bo doesn't come on Wednesdays from Jan 6, 2100."]
}

type Offset = Int where 0 <= it <= 30
type Step = toggle(Offset, Weekday) | form(List<Weekday>, Offset, Offset?) | next_day

// The model is a calendar with a box for each day, and a set of the days that have a change. Its
// day 0 is a Monday.
test "cells and the form agree with a plain calendar, as the days go by" (
  start: Offset,
  weekdays: List<Weekday>,
  steps: [Step; 10],
) {
  monday = day("2027-03-01")
  var child = Child { ..enrolled("Bo", "2026-06-10"), weekdays, start: monday + start }
  var boxes = List.filled_by(120, i => weekdays.any(it => Int(it) == i % 7))
  var marks = List.filled(120, false), today = 14
  for step in steps {
    match step {
      :next_day => today += 1
      :toggle(ahead, weekday) => {
        var at = max(today + ahead, start)
        while at % 7 != Int(weekday) { at += 1 }
        comes = not boxes[at]
        child = with_weekday(child, monday + today, monday + today + ahead, weekday, comes)
        if ahead == 0 or today + ahead <= start {
          for i in at % 7..at by 7 { (boxes[i], marks[i]) = (comes, false) }
        }

        marks[at] = boxes[at - 7] != comes
        for i in at..120 by 7 {
          if i > at and marks[i] { break }
          boxes[i] = comes
        }
      }
      :form(ticked, ahead, length) => {
        from = today + ahead
        last = length.map(days => from + days) else 119
        child = with_days(child, Request {
          weekdays: ticked,
          from: monday + from,
          through: length.map(_ => EnteredDay(monday + last)),
        })

        for i in from..=last {
          (boxes[i], marks[i]) = (ticked.any(it => Int(it) == i % 7), false)
        }

        for i in from..120 {
          if boxes[i] != boxes[i - 7] { marks[i] = true }
        }
      }
    }

    for i in today..120 {
      expect child.comes_on(monday + i) == boxes[i]
      expect child.planned.any((date, _) => date == monday + i) == marks[i]
    }
  }
}
