import test_tabs { css, role, wait }
import ../helpers { choose, is_asking, open_console, run_until, text_of }

with test_tabs

test "another morning has its own crowds" {
  tab = open_console()
  tab.click(css(".morning"))
  tab.click("Market day")
  expect text_of(tab, ".morning") == "Market day"
  expect tab.is_visible("70 riders change at Qhatu at 07:06")
}

test "a morning that's under way waits for the answer, and is kept if the answer is no" {
  tab = open_console()
  tab.click("Start the rush")
  wait(3.5s)
  tab.click(css(".morning"))
  tab.click("August winds")
  wait(5s)
  tab.click("Stay")
  expect text_of(tab, ".clock") == "07:03" and text_of(tab, ".morning") == "An ordinary Tuesday"
}

test "starting over forgets the morning and its added trouble, but keeps the pattern" {
  tab = open_console()
  expect tab.is_disabled("Start over")
  tab.click("Cabin 3: Open")
  fresh = tab.screen()
  tab.click("Crowd")
  run_until(tab, "07:03")
  tab.click("Gust")
  tab.click("Start over")
  tab.click("Leave")
  expect tab.screen() == fresh
}

test "another morning keeps the pace but a reload doesn't, and the same morning changes nothing" {
  tab = open_console()
  tab.click("5×")
  choose(tab, :market)
  expect text_of(tab, "[aria-label=Pace] [aria-pressed=true]") == "5×"
  tab.reload()
  expect text_of(tab, ".morning") == "Market day"
  expect text_of(tab, "[aria-label=Pace] [aria-pressed=true]") == "20×"
  tab.click("Start the rush")
  wait(3.5s)
  choose(tab, :market)
  expect not is_asking(tab)
  wait(3s)
  expect text_of(tab, ".clock") == "07:02" and text_of(tab, ".run") == "Pause"
}

test "once the morning is over P does nothing, and starting over asks no question" {
  set_time_limit(120s)
  tab = open_console()
  run_until(tab, "08:00")
  tab.click("Look at the line")
  tab.press("p")
  wait(2s)
  expect text_of(tab, ".clock") == "08:00" and text_of(tab, ".run") == "See the report"
  expect not tab.is_visible(role(:dialog))
  tab.click("Start over")
  expect not is_asking(tab) and text_of(tab, ".clock") == "07:00"
  expect text_of(tab, ".run") == "Start the rush"
}
