import test_tabs { css }
import ./helpers { open_console }

with test_tabs

test "P starts a morning that has just been chosen" {
  tab = open_console()
  tab.click(css(".morning"))
  tab.click("Market day")
  tab.press("p")
  expect tab.is_visible("Pause")
}
