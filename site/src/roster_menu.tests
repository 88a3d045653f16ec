import test_tabs { BrowserTab, css }
import ./page_steps {
  cell, change_days, choose_in_menu, figures, heads_at, open_backup, open_small_school, sections,
  set_cell, set_last_day, small_school,
}

with test_tabs

test "a backup brings back a roster that was emptied" {
  tab = open_small_school()
  at_first = sections(tab)
  choose_in_menu(tab, "Download a backup")
  choose_in_menu(tab, "Start with no children…")
  tab.click("Replace")
  expect tab.is_visible("Nobody is waiting.") and figures(tab, 0, "heads") == "0, 0, 0, 0, 0"
  open_backup(tab, tab.downloads()[0].body)
  expect tab.is_visible("Replace your roster with this backup of 9 children?")
  tab.click("Replace")
  expect sections(tab) == at_first
}

test "planned changes outlast a reload, and travel in a backup" {
  tab = open_small_school()
  change_days(tab, "Cy", "-----", "2027-07-01", "2027-08-13")
  if each(true, false) {
    tab.reload()
  } else {
    choose_in_menu(tab, "Download a backup")
    tab.click("Undo")
    open_backup(tab, tab.downloads()[0].body)
    tab.click("Replace")
  }

  expect ["2027-06-28", "2027-07-05", "2027-08-09", "2027-08-16"].map(
    date => heads_at(tab, 1, date)
  ) == ["2, 2, 3, 1, 1", "1, 1, 2, 1, 1", "1, 1, 2, 1, 1", "2, 2, 3, 2, 2"]
}

test "a file that isn't a backup changes nothing" {
  tab = open_small_school()
  open_backup(tab, `{"youngest_months":3,"rooms":[],"children":[],"next_id":1}`)
  expect tab.is_visible("That file isn't a backup of a roster.") and tab.is_disabled("Undo")
}

test "the page says when it couldn't read or save the roster" {
  tab = open_small_school()
  expect tab.is_visible("Saved in this browser")
  tab.set_storage_full(true)
  set_cell(tab, "Bo", "name", "Bobby")
  expect tab.is_visible("Not saved. Download a backup.")
  choose_in_menu(tab, "Download a backup")
  expect tab.downloads()[0].text().contains("Bobby")
  tab.set_storage_full(false)
  tab.store(:local, "roster", "damaged")
  tab.reload()
  expect tab.is_visible("Your saved roster couldn't be read, so this is the sample.")
}

const warning = "Your saved roster couldn't be read, so this is the sample."

test "an unreadable roster is kept, and can be downloaded, until a backup is opened" {
  tab = open_small_school()
  tab.store(:local, "roster", "damaged")
  tab.reload()
  set_cell(tab, "Theo Marsh", "name", "Theo")
  tab.reload()
  expect tab.stored(:local, "roster") == "damaged" and tab.is_visible(warning)
  tab.click("Download the unreadable text")
  expect tab.downloads()[0].text() == "damaged"

  open_backup(tab, json.encode(small_school))
  tab.click("Replace")
  expect not tab.is_visible(warning)
  tab.reload()
  expect tab.count(css("tr.child")) == 9 and not tab.is_visible(warning)
}

test "starting over replaces an unreadable roster only once it's confirmed" {
  tab = open_small_school()
  tab.store(:local, "roster", each("damaged", "", `{"stet_version":99}`))
  (steps, rows) = each((["Start over…"][..], 0), (["More", "Load the sample school…"][..], 62))
  saved = tab.stored(:local, "roster")
  for step in steps { tab.click(step) }
  expect tab.has_text(css("dialog"), "You can't undo this")
  tab.click("Cancel")
  expect tab.stored(:local, "roster") == saved and tab.is_visible(warning)
  for step in steps { tab.click(step) }
  tab.click("Replace")
  expect tab.is_visible("Saved in this browser") and tab.is_disabled("Undo")
  tab.reload()
  expect tab.count(css("tr.child")) == rows and not tab.is_visible(warning)
}

test "an unreadable roster is still there if its replacement can't be saved" {
  tab = open_small_school()
  tab.store(:local, "roster", "damaged")
  tab.set_storage_full(true)
  for step in ["Start over…", "Replace"] { tab.click(step) }
  expect tab.stored(:local, "roster") == "damaged"
  expect tab.has_text(css("body"), "Your changes couldn't be saved on this device.")
  expect tab.is_visible(warning) and tab.count(css("tr.child")) == 62
}

// Both children's last day is August 24, 2029. Di's move is a copy of that, and Jo's was typed.
const first_version = `{"youngest_months":3,"next_id":3,`
  + `"rooms":[{"id":3,"name":"Pre-K","until_months":60,"capacity":4,"children_per_teacher":3}],`
  + `"children":[{"id":1,"name":"Di","birthday":19787,"weekdays":["monday"],"is_enrolled":true,`
  + `"start":20822,"last_day":21785,"chosen_moves":[[3,21786]]},`
  + `{"id":2,"name":"Jo","birthday":19787,"weekdays":["monday"],"is_enrolled":true,`
  + `"start":20822,"last_day":21785,"chosen_moves":[[3,21644]]}]}`

test "a last day that the first version saved or backed up can be taken back too" {
  tab = open_small_school()
  if each(true, false) {
    tab.store(:local, "roster", first_version)
    tab.reload()
  } else {
    open_backup(tab, first_version)
    tab.click("Replace")
  }

  expect tab.texts(css(".move")) == ["Aug 25, 2029 first day gone", "Aug 25, 2029 first day gone"]
  for name in ["Di", "Jo"] { set_last_day(tab, name, "") }
  expect tab.texts(css(".move")) == ["Mar 5, 2029 first day gone", "Apr 5, 2029 first day gone"]

  // What this version saves is never taken for a copy.
  set_last_day(tab, "Jo", "2029-04-04")
  tab.reload()
  choose_in_menu(tab, "Download a backup")
  open_backup(tab, tab.downloads()[0].body)
  tab.click("Replace")
  set_last_day(tab, "Jo", "")
  expect tab.texts(cell("Jo", "move")) == ["Apr 5, 2029 first day gone"]
}

// The page made this before it kept the start that a family asked for.
const without_asked_starts = `{"stet_version":2,"youngest_months":3,"next_id":3,`
  + `"rooms":[{"id":3,"name":"Pre-K","until_months":60,"capacity":4,"children_per_teacher":3}],`
  + `"children":[{"id":1,"name":"Di","birthday":19787,"weekdays":["monday"],"is_enrolled":true,`
  + `"start":20829,"chosen_moves":[]},`
  + `{"id":2,"name":"Jo","birthday":19787,"weekdays":["monday"],"is_enrolled":false,`
  + `"start":20822,"chosen_moves":[]}]}`

test "a backup keeps the start that was asked for, and a child with none keeps their own" {
  tab = open_small_school()
  tab.store(:local, "roster", without_asked_starts)
  tab.click(cell("Jo", "name"))
  tab.click("Enroll from Mar 1, 2027")
  choose_in_menu(tab, "Download a backup")
  tab.store(:local, "roster", without_asked_starts)
  open_backup(tab, tab.downloads()[0].body)
  tab.click("Replace")
  for name in ["Di", "Jo"] {
    tab.click(cell(name, "name"))
    tab.click("Put back on the waiting list")
  }

  expect sections(tab) == ["Pre-K: ", "Waiting list: Di Jo"]
  expect tab.texts(css(".start")) == ["Jan 11, 2027", "Jan 4, 2027"]
}
