import test_tabs { BrowserTab, becomes_true, css, role, wait }
import ../helpers {
  choose, eight_open, longest_by_station, my_five, open_console, rehearsed, reported, reported_wait,
  row_text, run_until, set_my_five, shown_rows, text_of,
}
import ../rules/pattern { Pattern }

with test_tabs

expect compared(100, 175) == "1m 15s shorter than" and compared(101, 100) == "1s longer than"
expect compared(100, 100) == "the same as"

test "the report gives the morning's figures, and leads on to the next" {
  set_time_limit(120s)
  tab = open_console()
  tab.click("Cabin 1: Open")
  run_until(tab, "08:00")

  var same = Shift(:ordinary), pattern = Pattern(List.filled(8, origins[0]))
  pattern.cycle(0)
  while not same.is_over() { same.tick(pattern) }
  own = origins.map(it => same.line.platform(it).worst_wait(same.now)).max() else 0
  expect reported_wait(tab) == wait_text(own)
  expect text_of(tab, ".verdict")
    == "That's {compared(own, 2026)} with no empty cabins, and {compared(own, 1008)} on autopilot."
  expect text_of(tab, ".left").contains(": {same.line.waiting()}.")

  mirador = same.line.platform(:mirador)
  riders = mirador.boarded + mirador.queue.size
  expect tab.texts(css(".report tbody tr:has(.for-mirador) > *")) == [
    "Mirador",
    "{riders}",
    wait_text(mirador.total_wait(same.now) / riders),
    wait_text(mirador.worst_wait(same.now)),
    "32m 57s",
  ]

  tab.press("escape")
  wait(3s)
  expect not tab.is_visible(role(:dialog)) and text_of(tab, ".clock") == "08:00"
  expect tab.is_disabled("Crowd") and tab.is_disabled("Gust") and tab.is_disabled("Wheelchair")
  tab.click("See the report")
  tab.click("Next: August winds")
  expect text_of(tab, ".morning") == "August winds" and tab.is_visible("Start the rush")
  expect not tab.is_visible(role(:dialog))
}

test "the last morning's report leads back to the first" {
  set_time_limit(120s)
  tab = open_console()
  choose(tab, :worst)
  run_until(tab, "08:00")
  expect reported(tab)[..2] == ["37m 55s", "321"]
  expect text_of(tab, ".verdict")
    == "That's the same as with no empty cabins, and 14m 01s longer than on autopilot."
  tab.click("Next: An ordinary Tuesday")
  expect text_of(tab, ".morning") == "An ordinary Tuesday" and text_of(tab, ".clock") == "07:00"
}

test "the report compares my result with the other two, and sorts its stations by a heading" {
  set_time_limit(120s)
  tab = open_console()
  set_my_five(tab)
  run_until(tab, "08:00")
  expect reported_wait(tab) == "18m 40s"
  expect text_of(tab, ".verdict")
    == "That's 15m 06s shorter than with no empty cabins, and 1m 52s longer than on autopilot."
  tab.click("Longest")
  expect text_of(tab, ".report tbody strong") == "Mirador | Qhatu | Gradas | Alto Wayra"
  expect longest_by_station(tab) == "2m 20s | 6m 30s | 17m 38s | 18m 40s"
  tab.click("Longest")
  expect text_of(tab, ".report tbody strong") == "Alto Wayra | Gradas | Qhatu | Mirador"
  expect longest_by_station(tab) == "18m 40s | 17m 38s | 6m 30s | 2m 20s"
}

test "the report counts the cabins that I reserved, and the seats that went unused" {
  set_time_limit(120s)
  tab = open_console()
  set_my_five(tab)
  run_until(tab, "08:00")
  expect text_of(tab, ".reservations") == "Reserved cabins: 113. Unused seats: 459."
}

test "on a phone, the report opens with the result in view" {
  set_time_limit(120s)
  tab = open_console()
  tab.resize(390, 800)
  run_until(tab, "08:00")
  expect 0.0 < tab.bounding_box(css(".report h2")).y < 400.0
}

test "the run button has the focus again when the report at 08:00 is closed" {
  set_time_limit(120s)
  tab = open_console()
  tab.press_in("Start the rush", "enter")
  wait(61s)
  tab.press("escape")
  expect tab.is_focused("See the report")
}

test "every way out of the report gives the focus back to the run button" {
  set_time_limit(180s)
  tab = open_console()
  tab.focus(css(".run"))
  for way_out in ["Look at the line", "Try again", "Next: August winds"] {
    if tab.is_visible("Start the rush") {
      tab.press("enter")
      wait(61s)
      tab.press("escape")
    }

    tab.press_in("See the report", "enter")
    tab.press_in(way_out, "enter")
    expect tab.is_focused(css(".run"))
  }
}

test "a morning that I ran by hand becomes its timetable once I confirm" {
  set_time_limit(180s)
  tab = open_console()
  run_until(tab, "07:10")
  set_my_five(tab)
  run_until(tab, "07:45")
  tab.click("Open all")
  run_until(tab, "08:00")
  figures = reported(tab)
  expect (figures[0], figures[2], figures[3]) == ("27m 38s", "66", "95")

  for control in ["Keep as timetable", "Cancel"] { tab.press_in(control, "enter") }
  expect shown_rows(tab).size == 1 and text_of(tab, ".report [role=status].success") == ""
  for control in ["Keep as timetable", "Replace it"] { tab.press_in(control, "enter") }
  expect tab.is_visible("Kept.") and tab.is_focused("Keep as timetable")
  tab.press("escape")
  expect shown_rows(tab) == [
    row_text("07:00", eight_open),
    row_text("07:10", my_five),
    row_text("07:45", eight_open[..5]),
  ]
  tab.click("Rehearse")
  expect rehearsed(tab) == figures and not tab.is_checked("Follow timetable")
  tab.reload()
  expect shown_rows(tab).size == 3
  choose(tab, :windy)
  expect shown_rows(tab).size == 1
}

test "a morning with added trouble can be kept too" {
  set_time_limit(120s)
  tab = open_console()
  tab.click("Gust")
  run_until(tab, "08:00")
  expect tab.is_enabled("Keep as timetable")
}

// This returns on the frame that opens the report.
fn run_to_report(tab: BrowserTab, pace: Str = "60×") {
  run_until(tab, "07:59")
  for control in [pace, "Resume"] { tab.click(control) }
  expect becomes_true(15s, () => tab.is_visible(role(:dialog)))
}

test "a report that opens by itself ignores clicks for a second, but not one that I open" {
  set_time_limit(120s)
  tab = open_console()
  run_to_report(tab)
  wait(150ms)
  tab.click("Next: August winds")
  expect text_of(tab, ".clock") == "08:00"
  wait(650ms)
  tab.click("Try again")
  expect reported_wait(tab) == "33m 46s" and text_of(tab, ".clock") == "08:00"
  wait(400ms)
  tab.click("Look at the line")
  expect not tab.is_visible(role(:dialog))
  for control in ["See the report", "Next: August winds"] { tab.click(control) }
  expect text_of(tab, ".morning") == "August winds" and text_of(tab, ".clock") == "07:00"
}

test "in its first second no click or tap does anything, wherever it lands and at any pace" {
  set_time_limit(240s)
  (pace, width, is_finger) = each(("5×", 1280, false), ("20×", 390, true), ("60×", 800, true))
  tab = open_console()
  tab.resize(width, 800)
  run_to_report(tab, pace)
  before = tab.screen()

  // These are the middle of each control that's in view, and a grid over the whole window.
  controls = tab.bounding_boxes(css(".report :is(button, a, input, select, summary)"))
  middles = controls.map(it => (it.x + it.width / 2.0, it.y + it.height / 2.0))
  places = middles.filter(it => it.1 < 800.0)
    + List.filled_by(9, at => (5.0 + F64(at % 3 * (width - 10) / 2), 5.0 + F64(at / 3 * 395)))
  for delay in [0ms, 950ms] {
    wait(delay)
    for (x, y) in places {
      press_at(tab, x, y, is_finger)
      expect tab.screen() == before and tab.is_focused(css(".report h2"))
    }
  }

  wait(100ms)
  press_at(tab, 5.0, 5.0, is_finger)
  expect not tab.is_visible(role(:dialog))
}

fn press_at(tab: BrowserTab, x: F64, y: F64, is_finger: Bool) {
  report = tab.bounding_box(css(".report"))
  if is_finger {
    tab.finger_down(css(".report"), x - report.x, y - report.y)
    tab.finger_up()
  } else {
    tab.point_at(css(".report"), x - report.x, y - report.y)
    tab.pointer_down()
    tab.pointer_up()
  }
}

test "the keyboard works in the report's first second, and so does a click once I've reopened it" {
  set_time_limit(120s)
  tab = open_console()
  run_to_report(tab)
  match each("enter", "space", "escape") {
    "escape" => {
      tab.press("escape")
      for control in ["See the report", "Try again"] { tab.click(control) }
    }
    key => tab.press_in("Try again", key)
  }

  expect text_of(tab, ".clock") == "07:00" and not tab.is_visible(role(:dialog))
}
