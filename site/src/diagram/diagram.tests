import test_tabs { css, wait }
import ../helpers { cabin_places, evenly_spaced, open_console, run_until, seconds_in }

with test_tabs

test "a cabin is drawn where the rope has it, and a rider in the color of their stop" {
  tab = open_console()
  same = Shift(:ordinary)

  // That's three quarters of the way from Gradas, at (882.5, 303.5), to Centro, at (1130, 343.5).
  expect same.line.rope.position(0) == 1350
  drawn = tab.attribute(css(".on-rope > :first-child"), "transform")
  expect drawn == "translate(1068.1 333.5) scale(1.00)"

  for stop in Station.all {
    aboard = same.line.cabins.sum(cabin => cabin.riders.count(rider => rider.to == stop))
    expect tab.count(css(".cabin circle.for-{stop.name}")) == aboard
  }
}

test "every cabin is drawn 60 m behind the next, between whole seconds too" {
  (has_gust, speed) = each((false, 5.0), (true, 2.0))
  tab = open_console()
  expect cabin_places(tab) == evenly_spaced(1350.0)
  if has_gust { tab.click("Gust") }
  tab.click("5×")
  tab.click("Start the rush")

  // Each frame is a second and a quarter on the line. Even in a gale, these take a cabin through
  // every station, and one past the end of the loop.
  for frame in 1..=14 {
    wait(250ms)
    expect cabin_places(tab) == evenly_spaced(1350.0 + 1.25 * speed * F64(frame))
  }
}

test "a sign turns amber at ten minutes, and red at twenty" {
  set_time_limit(120s)
  tab = open_console()
  run_until(tab, "07:30")
  for (urgency, from, until) in [("short", 0, 600), ("long", 600, 1200), ("dire", 1200, 3600)] {
    waits = tab.texts(css(".{urgency} .figure")).map(it => seconds_in(it))
    expect not waits.is_empty() and waits.all(wait => from <= wait < until)
  }
}

// There's room below Qhatu for 22 rows of 25.
test "a long queue's dots stop at the bottom of the picture, but its count is the whole queue" {
  tab = open_console()
  for _ in 0..8 { tab.click("Crowd") }
  paths = Station.all.map(
    it => tab.attribute(css(".station.for-qhatu .riders.for-{it.name}"), "d") else ""
  )
  expect paths.join("").bytes.count(it => it == 'M') == 550
  expect tab.texts(css(".station.for-qhatu .count")) == ["640 waiting"]
}
