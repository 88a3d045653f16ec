import test_tabs { BrowserTab, css }
import ./page_steps {
  add_child, figures, fold, go_to, open_small_school, opening, search, sections, selected,
}

with test_tabs

fn names(tab: BrowserTab) -> Text { tab.texts(css(".name")).sorted().join(" ") }

test "a room folds without changing its figures, and the arrows go on from there" {
  tab = open_small_school()
  tab.click(fold("Infants"))
  expect sections(tab)[0] == "Infants: " and figures(tab, 0, "heads") == "1, 2, 2, 2, 1"
  for key in ["down", "down"] { tab.press(key) }
  expect selected(tab) == "Cy"
}

test "a search finds a child in a folded room, which folds again afterward" {
  tab = open_small_school()
  tab.click(fold("Toddlers"))
  search(tab, "ed")
  expect sections(tab)[1] == "Toddlers: Ed" and figures(tab, 1, "heads") == "3, 2, 3, 2, 2"
  search(tab, "")
  expect sections(tab)[..2] == ["Infants: Ada Bo", "Toddlers: "]
}

test "no fold hides a match as the search and the date change, and each comes back" {
  tab = open_small_school()
  go_to(tab, "2027-03-08")
  (control, is_during, at_last) = each(
    (fold("Pre-K"), false, "Ada Bo Cy Ed Flo Gil Hal Ivy"),
    (fold("Toddlers"), false, "Ada Bo Di Flo Gil Hal Ivy"),
    (fold("Waiting list"), false, "Ada Bo Cy Di Ed"),
    (opening("Toddlers", "Tuesday"), false, "Ada Bo Di Gil Hal Ivy"),
    (opening("Toddlers", "Tuesday"), true, "Ada Bo Di Gil Hal Ivy"),
  )
  if is_during { search(tab, "ed") }
  tab.click(control)
  if is_during { expect names(tab) == "Ed" }
  for (text, found) in [("bo", "Bo"), ("nobody", ""), ("gil", "Gil"), ("di", "Di")] {
    search(tab, text)
    expect names(tab) == found
  }

  // Today, Di is still in Toddlers.
  tab.click("Back to today")
  expect names(tab) == "Di"
  go_to(tab, "2027-03-08")
  search(tab, "")
  expect names(tab) == at_last
}

test "her own fold outlasts a search and another room's opening" {
  tab = open_small_school()
  for control in [fold("Infants"), opening("Toddlers", "Tuesday")] { tab.click(control) }
  search(tab, "i")
  expect names(tab) == "Di Gil Ivy"
  tab.click("Show everyone")
  search(tab, "")
  expect sections(tab)
    == ["Infants: ", "Toddlers: Cy Di Ed", "Pre-K: ", "Waiting list: Flo Gil Hal Ivy"]
}

test "during a search she can fold a room at once, and unfolding it doesn't undo an earlier fold" {
  tab = open_small_school()
  (was_folded, is_by_key) = (each(false, true), each(false, true))
  if was_folded { tab.click(fold("Toddlers")) }
  search(tab, "ed")
  tab.click(fold("Toddlers"))
  expect names(tab) == ""
  if is_by_key { tab.press("enter") } else { tab.click(fold("Toddlers")) }
  expect names(tab) == "Ed"
  search(tab, "")
  expect sections(tab)[1] == if was_folded { "Toddlers: " } else { "Toddlers: Cy Di Ed" }
}

test "clearing an opening unfolds its room, even if she had folded it" {
  tab = open_small_school()
  for control in [fold("Toddlers"), opening("Toddlers", "Tuesday"), "Show everyone"] {
    tab.click(control)
  }

  expect sections(tab)[1] == "Toddlers: Cy Di Ed"
}

test "a new child is shown, though adding them ends a search that had unfolded the waiting list" {
  tab = open_small_school()
  tab.click(fold("Waiting list"))
  search(tab, "gil")
  add_child(tab, "Jo")
  expect sections(tab)[3] == "Waiting list: Flo Gil Hal Ivy Jo"
}
