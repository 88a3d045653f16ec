import test_tabs { BrowserTab, css }
import ./page_steps { cell, open_small_school }

with test_tabs

fn shades(tab: BrowserTab, week: Int, room: Int) -> List<Text> {
  cells = ".week:nth-child({week + 1}) > span:nth-of-type({room + 1}) > i"
  List.filled_by(5, day => tab.attribute(css("{cells}:nth-child({day + 1})"), "class") else "")
}

test "the map shades each room's weekdays, week by week, and follows an edit" {
  tab = open_small_school()
  expect shades(tab, 0, 0) == ["one-free", "full", "full", "full", "one-free"]
  expect shades(tab, 1, 1) == ["one-free", "more-free", "one-free", "more-free", "one-free"]
  expect tab.texts(css(".week:nth-child(6) small")) == ["Apr"]
  tab.click(cell("Di", "name"))
  tab.click("Hold back a month")
  expect shades(tab, 2, 1) == ["full", "full", "over", "full", "one-free"]

  // Those are the Wednesdays from March 17 to April 7.
  expect tab.count(css(".weeks .over")) == 4
}

test "dragging down the map rolls the table forward, until the pointer is released" {
  tab = open_small_school()
  saved = tab.stored(:local, "roster")
  week_height = tab.bounding_box("Week").height / 52.0
  tab.point_at("Week", 60.0, week_height * 0.5)
  tab.pointer_down()
  tab.point_at("Week", 60.0, week_height * 10.5)
  expect tab.value("Show the roster on") == "2027-05-10"
  tab.pointer_up()
  tab.point_at("Week", 60.0, week_height * 20.5)
  expect tab.value("Show the roster on") == "2027-05-10"
  tab.press("down")
  expect tab.value("Show the roster on") == "2027-05-17" and tab.stored(:local, "roster") == saved
}
