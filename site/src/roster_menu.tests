import test_tabs { BrowserTab }
import ./page_steps { figures, open_small_school, sections, set_cell }

with test_tabs

fn choose(tab: BrowserTab, item: Str) {
  tab.click("More")
  tab.click(item)
}

fn open_backup(tab: BrowserTab, contents: [u8]) {
  tab.add_file("backup.json", "application/json", contents)
  choose(tab, "Open a backup…")
  tab.drop_files("Choose a file", ["backup.json"])
}

test "a backup brings back a roster that was emptied" {
  tab = open_small_school()
  at_first = sections(tab)
  choose(tab, "Download a backup")
  choose(tab, "Start with no children…")
  tab.click("Replace")
  expect tab.is_visible("Nobody is waiting.") and figures(tab, 0, "heads") == "0, 0, 0, 0, 0"
  open_backup(tab, tab.downloads()[0].body)
  expect tab.is_visible("Replace your roster with this backup of 9 children?")
  tab.click("Replace")
  expect sections(tab) == at_first
}

test "a file that isn't a backup changes nothing" {
  tab = open_small_school()
  open_backup(tab, `{"youngest_months":3,"rooms":[],"children":[],"next_id":1}`)
  expect tab.is_visible("That file isn't a backup of a roster.") and tab.is_disabled("Undo")
}

test "the page says when it couldn't read or save the roster" {
  tab = open_small_school()
  expect tab.is_visible("Saved in this browser")
  tab.set_storage_full(true)
  set_cell(tab, "Bo", "name", "Bobby")
  expect tab.is_visible("Not saved. Download a backup.")
  choose(tab, "Download a backup")
  expect tab.downloads()[0].text().contains("Bobby")
  tab.set_storage_full(false)
  tab.store(:local, "roster", "damaged")
  tab.reload()
  expect tab.is_visible("Your saved roster couldn't be read, so this is the sample.")
}
