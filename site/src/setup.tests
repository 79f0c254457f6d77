import test_tabs { BrowserTab, css, open_tab }
import ./helpers {
  add_row, choose, eight_open, my_five, open_console, row_times, run_until, set_my_five,
  shown_pattern, speed_up, text_of,
}

with test_tabs

fn shown_setup(tab: BrowserTab) -> (Text, List<Text>, Bool) {
  (text_of(tab, ".morning"), shown_pattern(tab), tab.is_checked("Autopilot"))
}

fn saved_text(morning: Str, cabins: [Text]) -> Text {
  json.fill(`{"morning":?,"own_pattern":{"cabins":?},"is_following":true}`, morning, cabins)
}

test "a reload keeps my pattern, the morning and the autopilot, but not the morning so far" {
  tab = open_console()
  choose(tab, :market)
  set_my_five(tab)
  tab.click("Autopilot")
  at_seven = tab.screen()
  tab.click("Crowd")
  run_until(tab, "07:10")
  tab.click("Resume")
  tab.reload()
  speed_up(tab)
  expect tab.screen() == at_seven and tab.is_checked("Autopilot")
  tab.click("Autopilot")
  expect shown_setup(tab) == ("Market day", my_five, false)
}

test "a reload keeps whichever change was the last" {
  tab = open_console()
  tab.click("Cabin 2: Open")
  tab.click("Crowd")
  before = shown_setup(tab)
  control = each(
    "Cabin 1: Open",
    "Add a cabin",
    "Remove the last cabin",
    "Open all",
    "Use this pattern",
    "Autopilot",
    "August winds",
  )
  if control == "August winds" { tab.click(css(".morning")) }
  tab.click(control)
  changed = shown_setup(tab)
  tab.reload()

  // This gives the autopilot the same suggestion to show.
  tab.click("Crowd")
  expect shown_setup(tab) == changed and changed != before
}

test "after a reload, a suggestion that I took counts as made by hand" {
  tab = open_console()
  choose(tab, :market)
  run_until(tab, "07:05")
  tab.click("Use this pattern")
  run_until(tab, "07:10")
  expect text_of(tab, ".stale") != ""
  tab.reload()
  speed_up(tab)
  run_until(tab, "07:11")
  expect text_of(tab, ".stale") == "" and tab.is_enabled("Use this pattern")
}

test "two tabs leave each other alone, and a reload gets the whole setup that was changed last" {
  (first, second) = (open_console(), open_console())
  untouched = shown_setup(second)
  first.click("Autopilot")
  expect shown_setup(second) == untouched
  choose(second, :market)
  set_my_five(second)
  expect shown_setup(first) == ("An ordinary Tuesday", untouched.1, true)

  // None of this changes the first tab's setup.
  first.click("Crowd")
  run_until(first, "07:02")
  first.press("s")
  first.click("Start over")
  first.click("Leave")
  second.reload()
  expect shown_setup(second) == ("Market day", my_five, false)

  first.click("Autopilot")
  second.reload()
  expect shown_setup(second) == untouched
}

// These names are in people's browsers.
test "a saved setup is read by its names" {
  tab = open_console()
  tab.store(:local, "setup", saved_text("worst", ["gradas", "qhatu", "mirador", "wayra"]))
  tab.reload()
  tab.click("Autopilot")
  expect shown_setup(tab) == ("Everything at once", ["Gradas", "Qhatu", "Mirador", "Open"], false)

  // That one is from before there were timetables.
  expect not tab.is_checked("Follow timetable")
}

test "a setup is saved by the same names, with no time for a suggestion that I took" {
  tab = open_console()
  tab.click("Crowd")
  tab.press("s")
  tab.press("a")
  cabins = `["wayra","qhatu","wayra","wayra","wayra","qhatu","wayra","wayra","qhatu","wayra"]`
  expect tab.stored(:local, "setup")
    == `{"morning":"ordinary","own_pattern":{"cabins":`
      + cabins
      + `},"is_following":true,"follows_timetable":false}`
}

test "a saved setup with the timetable on opens following it, with my pattern behind it" {
  tab = open_console()
  tab.store(
    :local,
    "setup",
    `{"morning":"market","own_pattern":{"cabins":["wayra","qhatu"]},"is_following":false,"follows_timetable":true}`,
  )
  tab.reload()
  expect shown_setup(tab) == ("Market day", eight_open, false)
    and tab.is_checked("Follow timetable")
  tab.press("t")
  expect shown_pattern(tab) == ["Open", "Qhatu"]
}

test "a reload keeps the timetable's switch, under the autopilot too, and my pattern behind it" {
  tab = open_console()
  set_my_five(tab)
  for key in ["t", "a"] { tab.press(key) }
  tab.reload()
  expect tab.is_checked("Follow timetable") and tab.is_checked("Autopilot")
  for key in ["a", "t"] { tab.press(key) }
  tab.reload()
  expect not tab.is_checked("Follow timetable") and shown_pattern(tab) == my_five
}

test "a saved setup that can't be read or isn't valid gives a first visit, and costs no best" {
  tab = open_tab("/")
  fresh = tab.screen()
  bad: List<Text> = [
    "nonsense",
    `{"morning":"market"}`,
    saved_text("market", List.filled(13, "qhatu")),
    saved_text("market", []),
    saved_text("market", ["centro"]),
    saved_text("sunday", ["qhatu"]),
  ]
  tab.store(:local, "bests", `{"waits":{"market":900}}`)
  tab.store(:local, "setup", bad[each(0..bad.size)])
  tab.reload()
  expect tab.screen() == fresh and not tab.is_checked("Autopilot")

  set_my_five(tab)
  tab.reload()
  expect shown_pattern(tab) == my_five
  tab.click(css(".morning"))
  expect text_of(tab, ".best") == "Your best: 15m 00s"
}

test "the console still works when nothing can be saved" {
  tab = open_console()
  tab.set_storage_full(true)
  set_my_five(tab)
  add_row(tab, "07:30")
  run_until(tab, "07:01")
  expect shown_pattern(tab) == my_five and row_times(tab) == "07:00 | 07:30"
}
