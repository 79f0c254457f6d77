import test_tabs { BoundingBox, BrowserTab, css, role, wait }
import ../helpers {
  boxes_on_page, choose, eight_open, keep_as_timetable, longest_by_station, my_plan, open_at,
  open_console, rehearsed, reported, reported_wait, run_until, saved_timetable, shown_pattern,
  shown_rows, speed_up, text_of, write_my_plan,
}

with test_tabs

const no_calls = "Mirador | Qhatu | Gradas"

fn buttons(tab: BrowserTab) -> Text { text_of(tab, ".calls button") }

fn pressable(tab: BrowserTab) -> Text { text_of(tab, ".calls button:enabled") }

test "with every cabin full, a call waits for the top, and lasts until its cabin gets there" {
  set_time_limit(180s)
  tab = open_console()
  run_until(tab, "07:20")
  tab.click("Gradas")
  expect buttons(tab) == "Mirador | Qhatu | Gradas Waiting" and pressable(tab) == "Mirador | Qhatu"
  expect tab.count(css(".cabin.for-gradas")) == 0
  for time in ["07:21", "07:24"] {
    run_until(tab, time)
    expect buttons(tab) == "Mirador | Qhatu | Gradas On its way"
    expect pressable(tab) == "Mirador | Qhatu" and tab.count(css(".cabin.for-gradas")) == 1
    expect shown_pattern(tab) == eight_open
  }

  run_until(tab, "07:25")
  expect pressable(tab) == no_calls and tab.count(css(".cabin.for-gradas")) == 0
  run_until(tab, "08:00")
  expect reported(tab) == ["33m 46s", "120", "1", "0"]
  expect longest_by_station(tab) == "4m 04s | 33m 18s | 31m 51s | 33m 46s"
  tab.press("escape")
  expect buttons(tab) == no_calls and pressable(tab) == "" and shown_pattern(tab) == eight_open
}

test "two stations can each have a call, and the line with no empty cabins gets neither" {
  set_time_limit(180s)
  tab = open_console()
  run_until(tab, "07:20")
  for station in ["Gradas", "Mirador"] { tab.click(station) }
  run_until(tab, "07:22")
  expect buttons(tab) == "Mirador | Qhatu | Gradas On its way"
    and pressable(tab) == "Mirador | Qhatu"
  run_until(tab, "08:00")
  expect longest_by_station(tab) == "4m 15s | 32m 11s | 31m 51s | 33m 46s"
  expect reported(tab)[2..] == ["2", "0"]
  expect text_of(tab, ".report tbody tr:has(.for-mirador) > :last-child") == "32m 57s"
}

test "a call on a timetable takes a cabin at once, counts toward my best, and isn't kept" {
  set_time_limit(240s)
  tab = open_console()
  write_my_plan(tab)
  tab.press("t")
  run_until(tab, "07:48")
  expect tab.count(css(".cabin.for-qhatu")) == 0
  tab.click("Qhatu")
  expect text_of(tab, ".cabin.for-qhatu text") == "Q·0" and tab.is_visible("Resume")
  expect buttons(tab) == "Mirador | Qhatu On its way | Gradas"
  expect tab.is_checked("Follow timetable") and shown_rows(tab) == my_plan
  run_until(tab, "08:00")
  expect reported(tab) == ["15m 30s", "29", "89", "267"]
  expect text_of(tab, ".report .best") == "Your best: 15m 30s"

  keep_as_timetable(tab)
  tab.press("escape")
  tab.click("Rehearse")
  expect shown_rows(tab) == my_plan and rehearsed(tab)[2] == "88"
}

test "a call leaves the autopilot on, and the line that's on autopilot all morning alone" {
  set_time_limit(180s)
  tab = open_console()
  tab.click("Autopilot")
  run_until(tab, "07:20")
  suggested = shown_pattern(tab)
  tab.click("Qhatu")
  expect tab.is_checked("Autopilot") and shown_pattern(tab) == suggested
  run_until(tab, "08:00")
  expect reported(tab) == ["15m 50s", "16", "104", "7"]
  expect longest_by_station(tab) == "13m 25s | 15m 50s | 15m 36s | 15m 40s"
  tab.press("escape")
  expect text_of(tab, ".scores dd") == "15m 50s | 16m 48s | 33m 46s"
}

fn call_behind_qhatus_cabins(tab: BrowserTab) {
  for _ in 0..7 { tab.click(role(:button, "Remove the last cabin")) }
  for use in ["Open", "Mirador"] { tab.click("Cabin 1: {use}") }
  run_until(tab, "07:10")
  tab.click("Mirador")
}

test "a call waits until my pattern has an open cabin" {
  set_time_limit(180s)
  tab = open_console()
  call_behind_qhatus_cabins(tab)
  run_until(tab, "07:15")
  expect buttons(tab) == "Mirador Waiting | Qhatu | Gradas"
  tab.click("Open all")
  run_until(tab, "08:00")
  expect reported(tab) == ["52m 21s", "470", "74", "563"]
}

test "a call that's still waiting at 08:00 has reserved nothing" {
  set_time_limit(180s)
  tab = open_console()
  call_behind_qhatus_cabins(tab)
  run_until(tab, "08:00")
  expect reported(tab)[2] == "292"
  tab.press("escape")
  expect buttons(tab) == "Mirador Waiting | Qhatu | Gradas" and pressable(tab) == ""
}

test "starting any morning, or reloading, forgets my calls" {
  set_time_limit(180s)
  tab = open_console()
  run_until(tab, "07:20")
  tab.click("Gradas")
  match each("start over", "another morning", "reload") {
    "start over" => for control in ["Start over", "Leave"] { tab.click(control) }
    "another morning" => {
      choose(tab, :market)
      tab.click("Leave")
    }
    else => {
      tab.reload()
      speed_up(tab)
    }
  }

  expect pressable(tab) == no_calls
  run_until(tab, "08:00")
  expect reported(tab)[2] == "0"
}

test "I can start over after a call at 07:00, before the line has run" {
  tab = open_console()
  fresh = tab.screen()
  tab.click("Qhatu")
  tab.click("Start over")
  expect tab.screen() == fresh
}

test "I can call by keyboard while the line runs, and Tab and the shortcuts go on working" {
  set_time_limit(120s)
  tab = open_console()
  tab.resize(1280, 800)
  expect tab.bounding_box(css(".calls")).height > 0.0  // Layout moves this test to Chromium.
  tab.press("p")
  tab.focus("Show all")
  for key in ["tab", "enter"] { tab.press(key) }
  wait(0.25s)
  for key in ["tab", "space"] { tab.press(key) }
  expect pressable(tab) == "Gradas" and tab.is_visible("Pause")
  tab.press("p")
  expect tab.is_visible("Resume")
}

test "on a phone the buttons are big enough to tap, and a call moves nothing" {
  set_time_limit(120s)
  tab = open_at(each(320, 390), 800, has_touch: true)
  speed_up(tab)
  before = button_boxes(tab)
  expect before.all(box => box.width >= 44.0 and box.height >= 44.0)
  tab.tap("Gradas")
  run_until(tab, "07:01")
  tab.tap("Mirador")
  expect buttons(tab) == "Mirador Waiting | Qhatu | Gradas On its way"
  expect button_boxes(tab) == before and not tab.overflows_horizontally(css("html, .calls button"))
}

fn button_boxes(tab: BrowserTab) -> List<BoundingBox> { boxes_on_page(tab, css(".calls button")) }

fn run_with_buttons_still(tab: BrowserTab) {
  before = button_boxes(tab)
  tab.click("Start the rush")
  for minute in 0..60 {
    expect (text_of(tab, ".clock"), button_boxes(tab)) == ("07:{minute.zero_pad(2)}", before)
    wait(1s)
  }
}

test "on a phone the buttons hold still while my timetable changes the pattern" {
  set_time_limit(240s)
  tab = open_at(390, 800, has_touch: true)
  speed_up(tab)
  write_my_plan(tab)
  tab.click("Follow timetable")
  run_with_buttons_still(tab)
  expect reported_wait(tab) == "15m 30s"
}

test "on a phone the buttons hold still through a morning on autopilot" {
  set_time_limit(240s)
  tab = open_at(each(320, 390), 800, has_touch: true)
  speed_up(tab)
  choose(tab, :market)
  tab.click("Autopilot")
  run_with_buttons_still(tab)
}

const widths = [320, 340, 360, 375, 390, 414, 480, 600, 768, 900, 960, 1024, 1280]

fn boxes_at_each_width(tab: BrowserTab) -> List<List<BoundingBox>> {
  widths.map(width => {
    tab.resize(width, 800)

    // On a wider screen, the figures below the diagram are only for a screen reader.
    expect not tab.overflows_horizontally(
      css(if width > 960 { "html" } else { "html, .waits > *" })
    )
    button_boxes(tab)
  })
}

test "nothing that a morning brings moves the buttons, at any width" {
  set_time_limit(300s)

  // The shortest pattern, the longest with a warning, and the shortest again. With the crowds, they
  // give queues of over a thousand, and long waits at every station.
  patterns: List<List<Text>> = [
    ["wayra"],
    List.filled_by(12, at => "{["mirador", "qhatu", "gradas"][at % 3]}"),
    ["wayra"],
  ]

  tab = open_at(320, 800, has_touch: each(true, false))
  tab.store(:local, "timetable-worst", saved_timetable([0, 60, 1800], patterns))
  tab.reload()
  speed_up(tab)
  choose(tab, :worst)
  tab.press("t")
  before = boxes_at_each_width(tab)
  for _ in 0..13 { tab.click("Crowd") }
  for time in ["07:01", "07:29", "07:59"] {
    run_until(tab, time)
    tab.press("p")
    expect boxes_at_each_width(tab) == before
    tab.press("p")
  }
}
