import test_tabs { css, wait }
import ../helpers { open_console, run_until, text_of }

with test_tabs

test "a crowd is seen coming on the connecting line until it arrives" {
  tab = open_console()
  run_until(tab, "07:08")
  expect tab.count(css(".crowd")) == 0
  run_until(tab, "07:11")
  expect text_of(tab, ".crowd") == "+60 riders"
  run_until(tab, "07:12")
  expect tab.count(css(".crowd")) == 0
}

test "the diagram shows the wind, and counts down a pause" {
  tab = open_console()
  expect tab.count(css(".streak")) == 0
  tab.click("Gust")
  expect tab.count(css(".streak")) > 0
  tab.click("Wheelchair")
  tab.click("At Alto Wayra")
  expect tab.count(css(".for-wayra .wheelchair")) == 1
  tab.click("Start the rush")

  // This is 30 seconds on the line. The next cabin is 30 meters off, which takes 15 in a gale.
  wait(0.5s)
  expect text_of(tab, ".pause") == "Boarding at Alto Wayra. All stop for 15s."
  expect tab.count(css(".wheelchair")) == 0
}
