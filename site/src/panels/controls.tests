import test_tabs { css }
import ../helpers { open_at }

with test_tabs

// If it didn't, at a few widths the controls would wrap differently, and move all that's below.
test "the run button keeps its width when the line starts" {
  set_time_limit(120s)
  tab = open_at(1280, 800, has_touch: each(true, false))
  before = tab.bounding_box(css(".run"))
  tab.click("Start the rush")
  expect tab.bounding_box(css(".run")) == before
}
