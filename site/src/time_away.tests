import test_tabs { BrowserTab }
import ./calendar { weekday_of }
import ./fixtures { day, enrolled, leaving, planning, school, summer }
import ./page_steps {
  cell, change_days, heads_at, is_marked, messages, open_school, open_small_school, planned,
  saved_roster, toggle_at,
}
import ./plan_lines { PlanLine, in_english, listed }
import ./weekday_edits { Request }

// Nothing is planned before day 0, so every line is still to come then.
fn all_lines(child: Child) -> List<PlanLine> { plan_lines.to_come(child, 0) }

test "a time away is one line, until its last change has passed" {
  for today in ["2027-03-01", "2027-07-05", "2027-08-20"] {
    expect listed("MTWTF", summer, today) == ["Away from Jul 1 through Aug 13, 2027"]
  }

  expect listed("MTWTF", summer, "2027-08-21").is_empty()
  expect listed("MTWTF", leaving) == ["Away from Jul 1, 2027"]
  expect listed("-T---", "-2027-12-21 +2028-01-11")
    == ["Away from Dec 21, 2027 through Jan 4, 2028"]
  expect listed("MTWTF", "-2027-06-08 +2027-06-15") == ["Away on Jun 8, 2027"]
}

test "a time away doesn't hide the return of a weekday that was dropped before it" {
  expect listed("MTWTF", "{summer} -2027-04-06") == [
    "Drops Tuesdays from Apr 6, 2027",
    "Away from Jul 1 through Aug 13, 2027",
    "Drops Tuesdays from Jul 6, 2027",
    "Adds Tuesdays from Aug 17, 2027",
  ]
}

test "a few days are a time away only if one of those weekdays then comes back" {
  expect listed("MTWTF", "-2027-06-08 -2027-06-09 +2027-06-15")
    == ["Away from Jun 8 through Jun 9, 2027", "Drops Wednesdays from Jun 16, 2027"]
  expect listed("MTWTF", "-2027-06-08 +2027-06-15 -2027-06-10 +2027-06-17")
    == ["Away on Jun 8, 2027", "Away on Jun 10, 2027"]
  expect listed("MTWTF", "-2027-06-08 -2027-06-14 +2027-06-21 +2027-06-22")
    == ["Away on Jun 8, 2027", "Away from Jun 14 through Jun 15, 2027"]
  expect listed("MTWTF", "-2027-06-08 -2027-06-09 +2027-06-22 +2027-06-23")
    == ["Drops Tue and Wed from Jun 8 through Jun 16, 2027"]
  expect listed("M----", "-2027-06-14 +2027-06-18")
    == ["Drops Mondays from Jun 14, 2027", "Adds Fridays from Jun 18, 2027"]
}

test "a time away that outlasts the century ends with it" {
  away = planning(enrolled("Cy", "2099-01-10", "M----"), "-2099-12-07")
  found = all_lines(weekday_edits.toggled(away, first_day, calendar.last_entered_day, :wednesday))
  expect in_english(found) == [
    "Away from Dec 7 through Dec 28, 2099",
    "Drops Mondays from Jan 4, 2100",
    "Adds Wednesdays from Jan 6, 2100",
  ]
}

type Gap = Int where 0 <= it <= 4
type Offset = Int where 0 <= it <= 40
type Length = Int where 0 <= it <= 20
type Step = away(Offset, Length?) | form(List<Weekday>, Offset, Length?) | toggle(Offset, Weekday)

const first_day = day("2027-03-01")
const horizon = first_day + 90

fn request(weekdays: [Weekday], ahead: Offset, length: Length?) -> Request {
  Request {
    weekdays,
    from: first_day + ahead,
    through: length.map(it => EnteredDay(first_day + ahead + it)),
  }
}

fn Step.taken_by(self, child: Child) -> Child {
  match self {
    :away(ahead, length) => weekday_edits.with_days(child, request([], ahead, length))
    :form(ticked, ahead, length) => weekday_edits.with_days(child, request(ticked, ahead, length))
    :toggle(ahead, weekday) =>
      weekday_edits.toggled(child, first_day - 1, first_day + ahead, weekday)
  }
}

fn is_covered(line: PlanLine, date: Day) -> Bool {
  line is :away(_) and line.from() <= date <= (line.through() else date)
}

test "an Away line has the whole of its absence, and removing it brings back just those visits" (
  days_off: List<Weekday>,
  steps: [Step; 3],
) {
  usual = Weekday.all.filter(weekday => not days_off.has(weekday))
  var child = Child { ..enrolled("Cy", "2025-01-10"), weekdays: usual }
  for step in steps { child = step.taken_by(child) }
  found = all_lines(child)

  // A missed date is one that the child came on the week before, or was then away for.
  var missed = List<Day>()
  for date in first_day..horizon {
    if not child.comes_on(date) and (child.comes_on(date - 7) or missed.has(date - 7)) {
      is_a_whole_week = every later in date..date + 7 { not child.comes_on(later) }
      is_same_absence = found.any(
        line => line is :away(_)
          and every it in min(date, line.from())..=max(date, line.from()) { not child.comes_on(it) }
      )
      expect found.count(line => is_covered(line, date)) == Int(is_a_whole_week or is_same_absence)
      if is_same_absence { missed.push(date) }
    }
  }

  for line in found.filter(it => it is :away(_)) {
    expect missed.has(line.from()) and missed.has(line.through() else line.from())
    after = plan_lines.without(child, line)
    for date in first_day - 7..horizon {
      expect not (is_covered(line, date) and child.comes_on(date))
      expect after.comes_on(date)
        == (child.comes_on(date) or (is_covered(line, date) and missed.has(date)))
    }
  }
}

test "removing a line that drops weekdays brings them back from its date" (steps: [Step; 3]) {
  var child = enrolled("Cy", "2025-01-10")
  for step in steps { child = step.taken_by(child) }
  usual = read(child).usual
  for line in all_lines(child) {
    :change(change) = line else continue
    if change.comes or not usual.comes_on(change.from - 7) { continue }
    after = plan_lines.without(child, line)
    expect change.weekdays.all(weekday => after.comes_on(weekday.on_or_after(change.from)))
    expect not all_lines(after).has(line)
  }
}

test "two times away are listed as entered, if the weekdays stay and one is a week or more" (
  days_off: List<Weekday>,
  ahead: Gap,
  lengths: [Length; 2],
  between: Gap,
) {
  usual = Weekday.all.filter(weekday => not days_off.has(weekday))
  before = Child { ..enrolled("Cy", "2025-01-10"), weekdays: usual }
  periods = [
    request([], ahead, lengths[0]),
    request([], ahead + lengths[0] + between + 2, lengths[1]),
  ]
  child = weekday_edits.with_days(weekday_edits.with_days(before, periods[0]), periods[1])
  if lengths.all(length => length < 6) { return }

  // Each run of usual visits that are all missed.
  var expected = List<(Day, Day?)>(), was_missed = false
  for date in first_day..horizon {
    if not before.comes_on(date) { continue }
    if not child.comes_on(date) {
      expected.push((if was_missed { expected.pop()?.0 else date } else { date }, date))
    }

    was_missed = not child.comes_on(date)
  }

  found = plan_lines.to_come(child, first_day)
  expect found.all(line => line is :away(_))
  expect found.map(line => (line.from(), line.through())) == expected
}

test "removing a time away that has begun brings the child back, and reports an overflow"
    with test_tabs {
  away = planning(
    enrolled("Bo", "2026-06-10", "-T-T-"),
    "-2027-02-02 -2027-02-04 +2028-02-01 +2028-02-03",
  )
  tab = open_school(school([away, enrolled("Jo", "2026-06-10"), enrolled("Kit", "2026-06-10")]))
  tab.click(cell("Bo", "name"))
  tab.click("Remove: Away from Feb 2, 2027 through Jan 27, 2028")
  expect messages(tab) == ["That overflows Infants on Tue, Mar 2, 2027."]
  expect planned(tab).is_empty() and not is_marked(tab, "Bo")
}

fn toddlers_at(tab: BrowserTab, dates: [Str]) -> List<Text> {
  dates.map(date => heads_at(tab, 1, date))
}

test "a time away keeps its dates when the child comes back on other weekdays" with test_tabs {
  tab = open_small_school()
  change_days(tab, "Ed", "-----", "2027-07-01", "2027-08-13")
  change_days(tab, "Ed", "MT---", "2027-08-16")
  lines = planned(tab)
  expect lines == [
    "Away from Jul 2 through Aug 13, 2027",
    "Adds Tuesdays from Aug 17, 2027",
    "Drops Wednesdays from Aug 18, 2027",
    "Drops Fridays from Aug 20, 2027",
  ]
  dates = ["2027-07-05", "2027-08-09", "2027-08-16"]
  expect toddlers_at(tab, dates) == ["1, 2, 2, 2, 1", "1, 2, 2, 2, 1", "2, 3, 2, 2, 1"]
  tab.click("Remove: {lines[0]}")
  expect toddlers_at(tab, dates) == ["2, 2, 3, 2, 2", "2, 2, 3, 2, 2", "2, 3, 2, 2, 1"]
  expect planned(tab) == lines[1..]
}

test "a time away is listed even if none of its weekdays comes back" with test_tabs {
  tab = open_small_school()
  change_days(tab, "Ed", "-----", "2027-07-01", "2027-08-13")
  change_days(tab, "Ed", "-T-T-", "2027-08-16")
  expect planned(tab)[0] == "Away from Jul 2 through Aug 16, 2027"
}

test "two times away that are close together are two lines" with test_tabs {
  tab = open_small_school()
  change_days(tab, "Cy", "-----", "2027-07-01", "2027-07-30")
  change_days(tab, "Cy", "-----", "2027-08-04", "2027-08-27")
  lines = planned(tab)
  expect lines == ["Away from Jul 1 through Jul 30, 2027", "Away from Aug 4 through Aug 27, 2027"]
  tab.click("Remove: {lines[0]}")
  expect planned(tab) == lines[1..]
  expect toddlers_at(tab, ["2027-07-05", "2027-08-02", "2027-08-09"])
    == ["2, 2, 3, 2, 2", "2, 2, 2, 1, 1", "1, 1, 2, 1, 1"]
}

test "a day that's turned on inside a time away ends it there" with test_tabs {
  tab = open_small_school()
  change_days(tab, "Cy", "-----", "2027-07-01", "2027-08-13")
  toggle_at(tab, "2027-07-19", "Cy", :wednesday)
  expect planned(tab)[..2] == [
    "Away from Jul 1 through Jul 20, 2027",
    "Drops Mon, Tue, Thu, and Fri from Jul 22 through Aug 13, 2027",
  ]
  tab.click("Remove: Away from Jul 1 through Jul 20, 2027")
  cy = saved_roster(tab).children[2]
  for date in day("2027-06-01")..day("2027-10-01") {
    is_wednesdays_only = day("2027-07-22") <= date <= day("2027-08-13")
    expect cy.comes_on(date)
      == (weekday_of(date) is some(weekday) and (weekday is :wednesday or not is_wednesdays_only))
  }
}

test "a week on fewer weekdays is a time away for each gap, which can be removed alone"
    with test_tabs {
  tab = open_small_school()
  change_days(tab, "Cy", "-T-T-", "2027-06-07", "2027-06-11")
  expect planned(tab) == ["Away on Jun 7, 2027", "Away on Jun 9, 2027", "Away on Jun 11, 2027"]
  tab.click("Remove: Away on Jun 9, 2027")
  expect planned(tab) == ["Away on Jun 7, 2027", "Away on Jun 11, 2027"]
  expect heads_at(tab, 1, "2027-06-07") == "1, 2, 3, 2, 1"
}

test "a weekday that didn't come back from a time away does once its line is removed"
    with test_tabs {
  tab = open_small_school()
  change_days(tab, "Ed", "-----", "2027-07-01", "2027-08-13")
  change_days(tab, "Ed", "MT---", "2027-08-16")
  tab.click("Remove: Drops Wednesdays from Aug 18, 2027")
  expect planned(tab)[0] == "Away from Jul 2 through Aug 13, 2027"
  expect toddlers_at(tab, ["2027-08-09", "2027-08-16"]) == ["1, 2, 2, 2, 1", "2, 3, 3, 2, 1"]
}
