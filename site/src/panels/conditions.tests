import test_tabs { css, wait }
import ../helpers { cabin_places, open_console, run_until, text_of }

with test_tabs

test "the news gives the rope's speed and what's coming" {
  tab = open_console()
  expect tab.texts(css(".conditions li")) == [
    "Calm, rope at 5 m/s",
    "Stiff breeze forecast for 07:22",
    "60 riders change at Qhatu at 07:12",
  ]
  run_until(tab, "07:22")
  expect tab.texts(css(".conditions li")) == [
    "Stiff breeze, rope at 4 m/s",
    "No more wind is forecast",
    "70 riders change at Qhatu at 07:32",
  ]
}

test "a gust slows the rope for two minutes, even if it's asked for twice" {
  tab = open_console()
  tab.click("Gust")
  tab.click("Gust")
  run_until(tab, "07:01")
  expect tab.is_visible("Gale, rope at 2 m/s")
  run_until(tab, "07:02")
  expect tab.is_visible("Calm, rope at 5 m/s")
}

test "a crowd joins the queue at Qhatu, and the suggestion answers at once" {
  tab = open_console()
  expect text_of(tab, ".station.for-qhatu .count") == "0 waiting"
  tab.click("Crowd")
  expect text_of(tab, ".station.for-qhatu .count") == "80 waiting"
  expect text_of(tab, ".suggestion .summary") == "Reserves 3 in every 10: 3 for Qhatu."
}

test "every cabin stops while a wheelchair boards, and then every one moves on" {
  tab = open_console()
  tab.click("Wheelchair")
  tab.click("At Alto Wayra")
  tab.click("5×")
  tab.click("Start the rush")
  wait(4s)
  expect tab.is_visible("Rope paused for a wheelchair at Alto Wayra")
  stopped = cabin_places(tab)
  wait(3s)
  expect cabin_places(tab) == stopped
  wait(3s)
  for at, place in cabin_places(tab) { expect place != stopped[at] }
}
