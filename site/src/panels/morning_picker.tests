import test_tabs { css, wait }
import ../helpers { open_console, run_until, text_of }

with test_tabs

test "another morning has its own crowds" {
  tab = open_console()
  tab.click(css(".morning"))
  tab.click("Market day")
  expect text_of(tab, ".morning") == "Market day"
  expect tab.is_visible("70 riders change at Qhatu at 07:06")
}

test "a morning that's under way waits for the answer, and is kept if the answer is no" {
  tab = open_console()
  tab.click("Start the rush")
  wait(3.5s)
  tab.click(css(".morning"))
  tab.click("August winds")
  wait(5s)
  tab.click("Stay")
  expect text_of(tab, ".clock") == "07:03" and text_of(tab, ".morning") == "An ordinary Tuesday"
}

test "starting over forgets the morning and its added trouble, but keeps the pattern" {
  tab = open_console()
  expect tab.is_disabled("Start over")
  tab.click("Cabin 3: Open")
  fresh = tab.screen()
  tab.click("Crowd")
  run_until(tab, "07:03")
  tab.click("Gust")
  tab.click("Start over")
  tab.click("Leave")
  expect tab.screen() == fresh
}
