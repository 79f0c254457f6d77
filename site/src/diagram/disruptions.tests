import test_tabs { BrowserTab, css, wait }
import ../helpers { cabin_places, open_console, run_until, text_of }
import ../rules/stations { origins }

with test_tabs

test "a crowd is seen coming on the connecting line until it arrives" {
  tab = open_console()
  run_until(tab, "07:08")
  expect tab.count(css(".crowd")) == 0
  run_until(tab, "07:11")
  expect text_of(tab, ".crowd") == "+60 riders"
  run_until(tab, "07:12")
  expect tab.count(css(".crowd")) == 0
}

test "the diagram shows the wind, and counts down a pause" {
  tab = open_console()
  expect tab.count(css(".streak")) == 0
  tab.click("Gust")
  expect tab.count(css(".streak")) > 0
  tab.click("Wheelchair")
  tab.click("At Alto Wayra")
  expect tab.count(css(".for-wayra .wheelchair")) == 1
  tab.click("Start the rush")

  // This is 30 seconds on the line. The next cabin is 30 meters off, which takes 15 in a gale.
  wait(0.5s)
  expect text_of(tab, ".pause") == "Boarding at Alto Wayra. All stop for 15s."
  expect tab.count(css(".wheelchair")) == 0
}

test "a wheelchair user boards at the chosen station, and the rope stops with a cabin in it" {
  (station, x, y) = each(
    (Station.wayra, 140.0, 116.0),
    (Station.mirador, 387.5, 188.5),
    (Station.qhatu, 635.0, 251.0),
    (Station.gradas, 882.5, 303.5),
  )
  tab = open_console()
  tab.click("Wheelchair")
  tab.click("At {station.label}")
  expect tab.count(css(".for-{station.name} .wheelchair")) == 1
  tab.click("Start the rush")
  wait(0.5s)
  expect text_of(tab, ".pause") == "Boarding at {station.label}. All stop for 6s."
  expect tab.is_visible("Rope paused for a wheelchair at {station.label}")

  place = "translate({x.to_fixed(1)} {y.to_fixed(1)})"
  expect tab.attribute(css(".station.for-{station.name}"), "transform") == place
  expect cabin_places(tab).has("{place} scale(1.00)")
  ring = ["cx", "cy"].map(name => (tab.attribute(css(".boarding"), name) else "").to_float())
  expect ring == [some(x), some(y + 30.0)]
}

fn add_wheelchairs(tab: BrowserTab, stations: [Station]) {
  for station in stations {
    tab.click("Wheelchair")
    tab.click("At {station.label}")
  }
}

test "a pause that Mirador and Gradas share names and rings both" {
  tab = open_console()
  add_wheelchairs(tab, [:gradas, :mirador])
  tab.click("Start the rush")
  wait(0.5s)
  expect text_of(tab, ".pause") == "Boarding at Mirador and Gradas. All stop for 6s."
  expect tab.count(css(".boarding")) == 2
  expect tab.is_visible("Rope paused for a wheelchair at Mirador and Gradas")
}

test "any pause names and rings just its own stations, once each from the top, until it ends" {
  set_time_limit(120s)
  stations = origins.filter(_ => each(true, false))
  if stations.is_empty() { return }
  names = match stations.map(it => "{it.label}") {
    [a, b, c, d] => "{a}, {b}, {c} and {d}"
    [a, b, c] => "{a}, {b} and {c}"
    [a, b] => "{a} and {b}"
    else => "{stations[0].label}"
  }

  tab = open_console()
  add_wheelchairs(tab, stations.reversed() + [stations[0]])
  tab.click("Start the rush")
  for seconds in [21, 6] {
    wait(250ms)
    expect text_of(tab, ".pause") == "Boarding at {names}. All stop for {seconds}s."
    expect tab.is_visible("Rope paused for a wheelchair at {names}")
    expect tab.count(css(".boarding")) == stations.size
    for station in stations {
      x = "{layout.station_point(station).x}".replace(".0", "")
      expect tab.count(css(".boarding[cx='{x}']")) == 1
    }
  }

  wait(250ms)
  expect tab.count(css(".pause, .boarding")) == 0 and tab.is_visible("Calm, rope at 5 m/s")
}

test "the notice fits inside its box, clear of the top station's sign" {
  set_time_limit(120s)
  tab = open_console()
  add_wheelchairs(tab, Station.all[..each(1..=4)])
  tab.click("Start the rush")
  wait(250ms)
  (text, box) = (tab.bounding_box(css(".pause > text")), tab.bounding_box(css(".pause > rect")))
  expect box.x < text.x and text.x + text.width < box.x + box.width - 8.0
  sign = tab.bounding_box(css(".for-wayra .sign"))
  expect sign.x + sign.width < box.x
}
