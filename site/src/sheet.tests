import test_tabs { css, open_tab, wait }
import ./page_steps { cell }

with test_tabs

test "going to the first heading by the keys scrolls back to its room" {
  tab = open_tab("/")
  tab.resize(1400, 800)
  tab.click(cell("Sam Adeyemi", "name"))
  tab.press("control+home")
  wait(1s)
  expect tab.bounding_box(cell("Arjun Mehta", "name")).overlaps(tab.bounding_box(css(".roster")))
}
