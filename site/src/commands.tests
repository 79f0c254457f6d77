import test_tabs { css }
import ./helpers { open_console }

with test_tabs

test "P starts a morning that has just been chosen" {
  tab = open_console()
  tab.click(css(".morning"))
  tab.click("Market day")
  tab.press("p")
  expect tab.is_visible("Pause")
}

test "the keys work wherever Tab has put the focus" {
  set_time_limit(180s)
  tab = open_console()
  tab.focus("Help")
  var stops = 0
  while stops == 0 or not tab.is_focused("Help") {
    for is_on in [true, false] {
      tab.press("p")
      tab.press("t")
      tab.press("a")
      expect tab.is_visible("Pause") == is_on and tab.is_checked("Autopilot") == is_on
      expect tab.is_checked("Follow timetable") == is_on
    }

    tab.press("?")
    tab.click("Back to the line")
    tab.press("tab")
    stops += 1
  }

  expect stops > 20
}

test "holding P a moment too long still pauses the line" {
  tab = open_console()
  tab.click("Start the rush")
  tab.key_down("p")
  tab.key_repeat("p")
  tab.key_up("p")
  expect tab.is_visible("Start the rush")
}

test "holding any key does just what tapping it does" {
  key = commands[each(0..commands.size)].keys
  tab = open_console()
  tab.click("Crowd")
  tab.click("Cabin 1: Open")
  before = tab.screen()
  tab.key_down(key)
  tapped = tab.screen()
  expect tapped != before
  for _ in 0..3 {
    tab.key_repeat(key)
    expect tab.screen() == tapped
  }
}
