// What the page tests share. Their clock starts on Monday, March 1, 2027.
import json
import test_tabs { BrowserTab, css, in_row, open_blank_tab, wait }
import ./calendar { Weekday }
import ./fixtures { enrolled, school, waiting }
import ./roster { Roster }

// Infants has 2 places at 1 to 1, Toddlers 3 at 1 to 2, and Pre-K 4 at 1 to 3.
pub const small_school = school([
  enrolled("Ada", "2025-09-10", "-TWT-"),  // She moves to Toddlers on March 15.
  enrolled("Bo", "2026-06-10"),
  enrolled("Cy", "2025-01-10"),
  enrolled("Di", "2024-03-05", "MTWT-"),  // She moves to Pre-K on March 8.
  enrolled("Ed", "2024-08-20", "M-W-F"),
  waiting("Flo", "2026-05-01", "-T-T-"),
  waiting("Gil", "2025-02-01", "-T-T-"),
  waiting("Hal", "2025-03-01", "-TW--"),
  waiting("Ivy", "2025-04-01", "-T--F"),
])

pub fn open_small_school() -> BrowserTab { open_school(small_school) }

pub fn open_school(roster: Roster) -> BrowserTab { visit_with(open_blank_tab(), roster) }

// Opens the small school on a touch screen of this size.
pub fn open_on_phone(width: Int, height: Int) -> BrowserTab {
  tab = open_blank_tab()
  tab.add_touch_screen()
  tab.resize(width, height)
  visit_with(tab, small_school)
}

fn visit_with(tab: BrowserTab, roster: Roster) -> BrowserTab {
  tab.store(:local, "roster", json.encode(roster))
  tab.visit("/")
  tab
}

pub fn saved_roster(tab: BrowserTab) -> Roster {
  json.decode<Roster>(tab.stored(:local, "roster") else "")
}

// Each section's title and the names under it, as in "Infants: Ada Bo".
pub fn sections(tab: BrowserTab) -> List<Text> {
  titles = tab.texts(css(".heading strong"))
  List.filled_by(titles.size, i => {
    names = tab.texts(css(".roster tbody:nth-of-type({i + 1}) .name"))
    "{titles[i]}: {names.join(" ")}"
  })
}

// One line of a room's heading, which is "heads", "spare" or "teachers".
pub fn figures(tab: BrowserTab, room: Int, line: Str) -> Text {
  tab.texts(css("tbody.room-{room} .heading td .{line}")).join(", ")
}

pub fn go_to(tab: BrowserTab, date: Str) { tab.type("Show the roster on", date) }

pub fn search(tab: BrowserTab, text: Str) {
  tab.type("Find a child", text)
  wait(1s)
}

// Sets the table to `date`, and reads a room's heads.
pub fn heads_at(tab: BrowserTab, room: Int, date: Str) -> Text {
  go_to(tab, date)
  figures(tab, room, "heads")
}

// Sets the table to `date`, and clicks one of a child's weekdays.
pub fn toggle_at(tab: BrowserTab, date: Str, name: Str, weekday: Weekday) {
  go_to(tab, date)
  tab.click(in_row(name, css("td:nth-child({7 + Int(weekday)}) .toggle")))
}

// The weekdays in a child's row, as in "-T-T-".
pub fn shown_days(tab: BrowserTab, name: Str) -> Text {
  List
    .filled_by(5, i => {
      is_off = tab.count(in_row(name, css("td:nth-child({7 + i}) .absent"))) == 1
      if is_off { "-" } else { "{"MTWTF"[i..i + 1]}" }
    })
    .join("")
}

// The child that the bar shows, or "" for nobody.
pub fn selected(tab: BrowserTab) -> Text { tab.texts(css(".child-bar strong")).join("") }

// The planned changes that the bar lists.
pub fn planned(tab: BrowserTab) -> List<Text> { tab.texts(css(".planned li")) }

pub fn is_marked(tab: BrowserTab, name: Str) -> Bool { tab.count(cell(name, "has-plan")) == 1 }

// A child's cell, by the class of what's drawn in it.
pub fn cell(name: Str, class: Str) -> Text { in_row(name, css(".{class}")) }

pub fn row(tab: BrowserTab, name: Str) -> Text {
  tab.texts(in_row(name, css("td")))[..6].join(" | ")
}

// Types in a cell, or chooses a room there, and leaves the edit open.
pub fn begin_edit(tab: BrowserTab, name: Str, class: Str, text: Str) {
  tab.double_click(cell(name, class))
  tab.type(css(".roster :is(input, select)"), text)
}

pub fn set_cell(tab: BrowserTab, name: Str, class: Str, text: Str) {
  begin_edit(tab, name, class, text)
  tab.press("enter")
}

pub fn set_room(tab: BrowserTab, name: Str, room: Str) {
  begin_edit(tab, name, "room-name", room)
  tab.press("tab")
}

// Types in a room's fields in "Rooms and limits", from the first.
pub fn fill_room(tab: BrowserTab, room: Int, texts: [Str]) {
  for i, text in texts {
    tab.type(css("[aria-label='Room {room}'] label:nth-child({i + 1}) input"), text)
  }
}

pub fn fill_last_day(tab: BrowserTab, name: Str, date: Str) {
  tab.click(cell(name, "name"))
  tab.click(css("button.other-changes"))
  tab.type("Last day", date)
}

pub fn set_last_day(tab: BrowserTab, name: Str, date: Str) {
  fill_last_day(tab, name, date)
  tab.click("Save")
}

// Opens "Change days…" and fills it in, without saving. The weekdays are written as in "-T-T-".
pub fn fill_days(tab: BrowserTab, name: Str, pattern: Str, from: Str, through: Str = "") {
  for control in [cell(name, "name"), "Change days…"] { tab.click(control) }
  for weekday in Weekday.all {
    if tab.is_checked(weekday.short) == (pattern[Int(weekday)] == '-') { tab.click(weekday.short) }
  }

  tab.type("From", from)
  tab.type("Through", through)
}

// Saves "Change days…", and waits out its message.
pub fn change_days(tab: BrowserTab, name: Str, pattern: Str, from: Str, through: Str = "") {
  fill_days(tab, name, pattern, from, through)
  tab.click("Save")
  _ = messages(tab)
}

// Opens "Add a child" and fills it in for a baby who wants Tuesdays, without saving.
pub fn fill_new_child(tab: BrowserTab, name: Str, birthday: Str = "2026-10-01") {
  tab.click("Add a child")
  tab.type("Name", name)
  tab.type("Birthday or due date", birthday)
  tab.click("Tue")
}

pub fn add_child(tab: BrowserTab, name: Str) {
  fill_new_child(tab, name)
  tab.click("Add to the waiting list")
}

pub fn choose_in_menu(tab: BrowserTab, item: Str) {
  tab.click("More")
  tab.click(item)
}

// Chooses a file with these contents, and leaves the page's question unanswered.
pub fn open_backup(tab: BrowserTab, contents: [u8]) {
  tab.add_file("backup.json", "application/json", contents)
  choose_in_menu(tab, "Open a backup…")
  tab.drop_files("Choose a file", ["backup.json"])
}

// The button in a section's heading that folds or unfolds it.
pub fn fold(title: Str) -> Text { css(".fold", text: title) }

// The figures for one weekday in a room's heading.
pub fn opening(room: Str, weekday: Str) -> Text { css("[aria-label^='{room} on {weekday}:']") }

// Downloads the week, and reads the file's lines.
pub fn week_lines(tab: BrowserTab) -> List<Text> {
  choose_in_menu(tab, "Download this week")
  wait(2s)
  file = tab.downloads().last() else panic("nothing was downloaded")
  text = file.body.utf8()?.strip_prefix("\u{feff}") else panic("that isn't marked as UTF-8")
  text.lines().map(line => "{line}")
}

// The messages that are showing, which this then waits out.
pub fn messages(tab: BrowserTab) -> List<Text> {
  shown = tab.texts(css(".toast span"))
  wait(11s)
  shown
}
