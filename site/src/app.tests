import test_tabs { css, wait }
import ./helpers { open_console, run_until, text_of }
import ./rules/clock { wait_text }
import ./rules/pattern { all_open }
import ./rules/shift { Shift }
import ./rules/stations { origins }

with test_tabs

test "the diagram shows each cabin's load, and each station's queue and longest wait" {
  tab = open_console()
  run_until(tab, "07:20")
  var same = Shift(:ordinary)
  for _ in 0..1200 { same.tick(all_open) }

  queues = origins.map(station => copy same.line.platform(station).queue)
  waits = queues.map(queue => queue.map(rider => same.now - rider.joined).max() else 0)
  expect tab.texts(css(".station .figure"))[..4] == waits.map(wait_text)
  expect tab.texts(css(".station .count"))[..4] == queues.map(queue => "{queue.size} waiting")
  dots = tab.attribute(css(".station.for-qhatu .riders.for-gradas"), "d") else ""
  expect dots.bytes.count(it => it == 'M') == queues[2].count(rider => rider.to == :gradas)

  var loads = List<Text>()
  for number in 0..48 {
    if same.line.rope.position(number) < 1440 {
      loads.push("{same.line.cabins[number].riders.size}")
    }
  }

  expect tab.texts(css(".going-down text")) == loads and loads.size == 24
  expect tab.count(css(".cabin circle")) == same.line.riding()
}

test "the keys run the line and set the pattern" {
  tab = open_console()
  tab.click("Crowd")
  tab.press("s")
  expect text_of(tab, ".pattern .summary") == "Reserves 3 in every 10: 3 for Qhatu."
  tab.press("a")
  expect tab.is_checked("Autopilot")
  tab.press("o")
  expect not tab.is_checked("Autopilot") and tab.is_disabled("Open all")
  tab.press("p")
  expect tab.is_visible("Pause")
}

test "reading the help pauses the line, and keys do nothing behind it" {
  tab = open_console()
  tab.click("Start the rush")
  tab.press("?")
  tab.press("p")
  wait(5s)
  tab.click("Back to the line")
  expect text_of(tab, ".clock") == "07:00"
}

test "the help explains timetables, and lists their key" {
  tab = open_console()
  tab.press("?")
  for words in ["Follow timetable", "Rehearse", "unused seats"] {
    expect tab.has_text(css(".help p"), words)
  }

  expect tab.has_text(css(".help .shortcuts"), "Follow the timetable, or stop")
}

test "the help explains calls" {
  tab = open_console()
  tab.press("?")
  for words in ["Call a cabin", "Waiting", "On its way", "leave calls out"] {
    expect tab.has_text(css(".help p"), words)
  }
}

test "the page survives random use" {
  set_time_limit(120s)
  open_console().run_random_steps(80)
}

test "the page fits a phone, and repeats the signs' figures below the diagram" {
  set_time_limit(120s)
  tab = open_console()
  tab.resize(360, 740)
  run_until(tab, "07:06")
  expect not tab.overflows_horizontally(css("html"))
  expect tab.bounding_box(css(".waits")).width > 300.0
  expect tab.texts(css(".waits strong")) == tab.texts(css(".station .figure"))[..4]
  expect tab.texts(css(".waits small")) == tab.texts(css(".station .count"))[..4]
}

test "every dialog opens with its heading in view, on any screen" {
  set_time_limit(120s)
  tab = open_console()
  for (time, opener) in [("07:01", "Help"), ("07:02", "Start over"), ("08:00", "See the report")] {
    run_until(tab, time)
    tab.press("escape")
    for (width, height) in [(320, 480), (390, 800), (740, 320), (1280, 800)] {
      tab.resize(width, height)
      tab.click(opener)
      heading = tab.bounding_box(css("dialog h2"))
      expect heading.y > tab.bounding_box(css("dialog")).y
      expect 0.0 < heading.y < F64(height) - heading.height
      tab.press("escape")
    }
  }
}
