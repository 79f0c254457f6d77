import test_tabs { css }
import ../helpers { open_console, run_until, text_of }

with test_tabs

test "a suggestion that's taken stays as it is when the queues move on" {
  tab = open_console()
  expect tab.is_disabled("Use this pattern")
  run_until(tab, "07:14")
  suggested = text_of(tab, ".suggestion .summary")
  expect suggested.contains("{tab.count(css(".suggestion .for-mirador"))} for Mirador")
  expect text_of(tab, ".pattern .summary") != suggested
  tab.click("Use this pattern")
  run_until(tab, "07:24")
  expect text_of(tab, ".pattern .summary") == suggested
  expect text_of(tab, ".suggestion .summary") != suggested
}

test "the autopilot takes each suggestion, until the controller changes a cabin" {
  tab = open_console()
  tab.click("Autopilot")
  run_until(tab, "07:14")
  expect text_of(tab, ".pattern .summary") == text_of(tab, ".suggestion .summary")
  tab.click("Add a cabin")
  expect not tab.is_checked("Autopilot")
  expect tab.count(css(".pattern .cabins button")) == 11
}

test "switching the autopilot off drops its last pattern for my own" {
  tab = open_console()
  tab.click("Autopilot")
  run_until(tab, "07:14")
  expect text_of(tab, ".pattern .summary").starts_with("Reserves")
  tab.click("Autopilot")
  expect text_of(tab, ".pattern .summary") == "Every cabin is open to riders at the top."
}
