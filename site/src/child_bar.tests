import json
import test_tabs { BrowserTab, css, open_tab }
import ./fixtures { enrolled, school, waiting }
import ./page_steps {
  cell, figures, fold, go_to, open_school, open_small_school, opening, row, sections, selected,
  set_cell, set_last_day, small_school,
}

with test_tabs

test "holding a child back warns first, then shows the first day that a room overflows" {
  tab = open_small_school()
  tab.click(cell("Di", "name"))
  expect tab.texts(css(".path li")) == ["Toddlers through Mar 7, 2027", "Pre-K through Mar 4, 2029"]

  // Ada arrives on Monday the 15th, but Wednesday is the first day that all four come.
  expect tab.is_visible("A further month would overflow Toddlers on Wed, Mar 17, 2027.")
  expect tab.is_visible("No room overflows from today on")
  tab.click("Hold back a month")
  expect tab.texts(cell("Di", "move")) == ["Apr 8, 2027"]
  expect tab.is_visible("First overflow: Toddlers on Wed, Mar 17, 2027")
  tab.click("Show that day")
  expect figures(tab, 1, "spare") == "full, full, 1 over, full, 1 free"
  tab.click("Undo")
  expect tab.is_visible("No room overflows from today on")
}

test "a child isn't counted against their own place, and a double click holds back once" {
  tab = open_small_school()
  tab.click(cell("Ada", "name"))
  expect tab.is_visible("There's a place for a further month.")
  tab.double_click("Hold back a month")
  expect tab.texts(cell("Ada", "move")) == ["Apr 15, 2027"]
  expect tab.is_visible("Ada stays in Infants through Apr 14, 2027. There's room for that.")
}

test "holding back reports its own overflow, even if another comes first" {
  var roster = small_school
  roster.add(enrolled("Jo", "2026-08-01", "-T---"))
  tab = open_school(roster)
  tab.click(cell("Di", "name"))
  tab.click("Hold back a month")
  expect tab.is_visible("First overflow: Infants on Tue, Mar 2, 2027")
  expect tab.has_text(css(".toast"), "That overflows Toddlers on Wed, Mar 17, 2027.")
}

test "a warning is about the roster that's saved, even if another tab has just changed it" {
  tab = open_small_school()
  (name, button, warning) = each(
    ("Ada", "Hold back a month", "That overflows Infants on Tue, Mar 16, 2027."),
    ("Gil", "Enroll from Mar 1, 2027", "That overflows Toddlers on Tue, Mar 2, 2027."),
  )
  tab.click(cell(name, "name"))
  var newer = small_school
  newer.add(enrolled("Jo", "2026-08-01", "-T---"))
  newer.add(enrolled("Kit", "2025-02-01", "-T---"))
  tab.store(:local, "roster", json.encode(newer), is_heard: false)
  tab.click(button)
  expect tab.has_text(css(".toast"), warning) and tab.count(css("tr.child")) == 11
}

test "a child that another tab has just removed isn't said to have a place" {
  tab = open_small_school()
  (name, id, button, refusal) = each(
    ("Ada", 1, "Hold back a month", "This child is no longer enrolled."),
    ("Gil", 7, "Enroll from Mar 1, 2027", "This child is no longer on the waiting list."),
  )
  tab.click(cell(name, "name"))
  var newer = small_school
  newer.remove(id)
  tab.store(:local, "roster", json.encode(newer), is_heard: false)
  tab.click(button)
  expect tab.is_visible(refusal) and tab.stored(:local, "roster") == json.encode(newer)
}

test "a waiting child takes up places once enrolled, and only from the table's date" {
  tab = open_small_school()
  go_to(tab, "2027-03-15")
  tab.click(opening("Toddlers", "Thursday"))
  tab.click("Enroll Gil")
  expect sections(tab)[1] == "Toddlers: Ada Cy Ed Gil"
    and figures(tab, 1, "heads") == "2, 3, 3, 3, 2"
  tab.click("Back to today")
  expect sections(tab)[3] == "Starting later: Gil" and figures(tab, 1, "heads") == "3, 2, 3, 2, 2"
}

test "a child who doesn't fit yet is offered the first date that works" {
  tab = open_small_school()
  tab.click(cell("Flo", "name"))
  expect tab.is_visible("That would overflow Infants on Tue, Mar 2, 2027.")

  // Infants opens up on March 15, but Bo would later join Ada, Cy and her in Toddlers.
  go_to(tab, "2027-03-15")
  expect tab.is_visible("That would overflow Toddlers on Tue, Dec 14, 2027.")
  tab.click("Fits from Jan 10, 2028")
  expect tab.is_visible("There's a place in every room on the way.")
  tab.double_click("Enroll from Jan 10, 2028")
  expect row(tab, "Flo") == "Flo | May 1, 2026 | 20m | Jan 10, 2028 | Toddlers | May 7, 2029"
  tab.click("Put back on the waiting list")
  expect figures(tab, 1, "heads") == "1, 2, 2, 2, 1"
}

test "Fits from stays with its child, though they no longer fit the selected opening" {
  tab = open_tab("/")
  go_to(tab, "2027-03-22")
  for control in [
    opening("Toddlers", "Tuesday"),
    cell("Sam Adeyemi", "name"),
    "Fits from Mar 27, 2028",
  ] {
    tab.click(control)
  }

  expect selected(tab) == "Sam Adeyemi" and tab.is_visible("Enroll from Mar 27, 2028")
}

fn select_hal(is_waiting_list_folded: Bool = false) -> BrowserTab {
  children = small_school.children
  tab = open_school(school([
    children[0],
    children[2],
    children[4],
    waiting("Hal", "2024-07-01", "-TW--"),
    waiting("Zoe", "2026-01-01", "-T---"),
  ]))
  if is_waiting_list_folded { tab.click(fold("Waiting list")) }
  for control in [opening("Toddlers", "Tuesday"), cell("Hal", "name")] { tab.click(control) }
  tab
}

test "the button after Fits from enrolls that child, and not the next who's waiting" {
  tab = select_hal(is_waiting_list_folded: each(false, true))
  for control in ["Fits from Jul 5, 2027", css(".child-bar button.primary")] { tab.click(control) }
  expect tab.has_text(css(".toast"), "Hal starts in Pre-K on Jul 5, 2027.")
  expect sections(tab)[2..] == ["Pre-K: Hal", "Waiting list: Zoe"]
}

test "while a date hides the selected child's row, the bar shows nobody" {
  tab = select_hal()
  go_to(tab, "2027-07-05")
  expect sections(tab)[2] == "Waiting list: Zoe" and selected(tab) == ""
  expect tab.is_focused("Show the roster on")
  go_to(tab, "2027-03-01")
  expect selected(tab) == "Hal"
}

test "a hold that would overflow isn't offered a later start" {
  tab = open_school(school([
    enrolled("Ada", "2025-09-10"), enrolled("Bo", "2026-06-10"), enrolled("Jo", "2026-08-01"),
  ]))
  tab.click(cell("Ada", "name"))
  expect tab.is_visible("A further month would overflow Infants on Mon, Mar 15, 2027.")
  expect not tab.has_text(css(".child-bar"), "Fits from")
}

test "a child's places are free after their last day" {
  tab = open_small_school()
  set_last_day(tab, "Cy", "2027-03-03")
  expect figures(tab, 1, "heads") == "3, 2, 3, 1, 1"
  expect tab.is_visible("This child's last day is Mar 3, 2027.")
}

test "blanking a late last day brings back the day that the child outgrows the school" {
  tab = open_small_school()
  saved = tab.stored(:local, "roster")
  go_to(tab, "2029-08-20")
  set_last_day(tab, "Di", "2029-08-24")
  expect tab.texts(css(".path li")) == ["Pre-K through Aug 24, 2029"]
  expect figures(tab, 2, "heads") == "3, 4, 4, 4, 2"
  set_last_day(tab, "Di", "")
  expect figures(tab, 2, "heads") == "2, 3, 3, 3, 2"
  tab.click("Back to today")
  tab.click(cell("Di", "name"))
  expect tab.texts(css(".path li")) == ["Toddlers through Mar 7, 2027", "Pre-K through Mar 4, 2029"]
  expect tab.stored(:local, "roster") == saved
}

test "a date for leaving the oldest room can't contradict a last day" {
  tab = open_small_school()
  go_to(tab, "2027-03-08")
  set_last_day(tab, "Di", "2029-08-24")
  set_cell(tab, "Di", "move", "2029-06-04")
  expect tab.is_visible("This child's last day is Aug 24, 2029. Change that instead.")
  expect tab.texts(cell("Di", "move")) == ["Aug 25, 2029 first day gone"]
}

test "a child who's put back on the waiting list keeps their dates" {
  tab = open_small_school()
  set_cell(tab, "Ada", "move", "2027-05-03")
  set_last_day(tab, "Ada", "2028-06-02")
  tab.click("Put back on the waiting list")
  expect sections(tab)[3] == "Waiting list: Ada Flo Gil Hal Ivy"
  expect tab.texts(css(".path li"))
    == ["Infants through May 2, 2027", "Toddlers through Jun 2, 2028"]
}

test "removing a child asks first" {
  tab = open_small_school()
  tab.click(cell("Cy", "name"))
  tab.click("Remove from the roster")
  tab.click("Cancel")
  expect sections(tab)[1] == "Toddlers: Cy Di Ed"
  tab.click("Remove from the roster")
  tab.click("Remove")
  expect sections(tab)[1] == "Toddlers: Di Ed"
}

test "a child who moves up before their first visit is enrolled from the table's date" {
  tab = open_school(school([waiting("Jo", "2025-09-05", "-T---")]))
  go_to(tab, "2027-03-03")
  tab.click(cell("Jo", "name"))
  tab.click("Enroll from Mar 3, 2027")
  expect tab.is_visible("Jo starts in Toddlers on Mar 8, 2027. There's room for that.")
}

test "a child with no weekdays isn't said to have a place" {
  tab = open_school(school([waiting("Jo", "2025-09-05", "-----")]))
  tab.click(cell("Jo", "name"))
  expect tab.texts(css(".advice"))
    == ["Choose this child's weekdays to see whether there's a place."]
}

test "a child who's put back on the waiting list gets back the start that they asked for" {
  tab = open_small_school()
  set_cell(tab, "Gil", "start", "Mar 15, 2027")
  go_to(tab, "2027-09-06")
  tab.click(cell("Gil", "name"))
  tab.click("Enroll from Sep 6, 2027")
  tab.reload()
  tab.click(cell("Gil", "name"))
  tab.click("Put back on the waiting list")
  expect tab.texts(cell("Gil", "start")) == ["Mar 15, 2027"]
  go_to(tab, "2027-03-15")
  expect tab.is_visible("Enroll from Mar 15, 2027")
}

test "a start that was asked for isn't restored if the child turns out to be born after it" {
  tab = open_small_school()
  go_to(tab, "2027-09-06")
  tab.click(cell("Flo", "name"))
  tab.click("Enroll from Sep 6, 2027")
  set_cell(tab, "Flo", "birthday", "2027-01-20")
  tab.click(cell("Flo", "name"))
  tab.click("Put back on the waiting list")
  expect tab.texts(cell("Flo", "start")) == ["Sep 6, 2027"]
  expect tab.is_visible(
    "Flo keeps this start, since Jan 4, 2027 no longer fits their birthday or last day."
  )
}

test "the bar names a child's last day, and not the day after" {
  tab = open_small_school()
  set_last_day(tab, "Cy", "2027-06-03")
  expect tab.texts(css(".path li")) == ["Toddlers through Jun 3, 2027"]
  expect tab.texts(cell("Cy", "move")) == ["Jun 4, 2027 first day gone"]
}

test "just after a hold, the bar says that it's speaking of a further month" {
  tab = open_small_school()
  tab.click(cell("Di", "name"))
  tab.click("Hold back a month")
  expect tab.texts(css(".advice"))
    == ["A further month would overflow Toddlers on Wed, Apr 14, 2027."]
  expect tab.is_visible(
    "Di stays in Toddlers through Apr 7, 2027. That overflows Toddlers on Wed, Mar 17, 2027."
  )
}

test "each date that ends a stay is the last on which the table has the child in that room" {
  tab = open_school(school([enrolled("Ada", "2025-09-10")]))
  set_last_day(tab, "Ada", each("", "2028-06-01", "2031-08-21"))
  tab.click("Hold back a month")
  stays = tab.texts(css(".path li"))
  expect tab.has_text(css(".toast"), "Ada stays in {stays[0]}.")
  for stay in stays {
    [room, _, month, date, year] = stay.words().list() else panic("that isn't a room and a date")
    number = ("Jan Feb Mar Apr May Jun Jul Aug Sep Oct Nov Dec".words().list().find(month)
        else panic("that isn't a month"))
      + 1
    named = fixtures.day("{year}-{number.zero_pad(2)}-{date.replace(",", "").pad_start(2, '0')}")
    for day in named..=named + 1 {
      go_to(tab, "{calendar.date_of(day)}")
      expect sections(tab).has("{room}: Ada") == (day == named)
    }
  }
}
