// Running the line by its timetable. timetables.tests has saving one.
import test_tabs { BrowserTab }
import ./helpers {
  choose, eight_open, keep_as_timetable, my_five, my_plan, open_console, rehearsed, reported,
  reported_wait, row_text, run_until, set_row, shown_pattern, shown_rows, text_of, two_for_gradas,
  write_my_plan,
}

with test_tabs

fn following_my_plan() -> BrowserTab {
  tab = open_console()
  write_my_plan(tab)
  tab.click("Follow timetable")
  tab
}

fn highlighted(tab: BrowserTab) -> Text { text_of(tab, ".rows [aria-current=true] time") }

test "each row is in force from its minute, the morning counts, and my own pattern comes back" {
  set_time_limit(180s)
  tab = following_my_plan()
  run_until(tab, "07:03")
  expect shown_pattern(tab) == eight_open and highlighted(tab) == "07:00"
  run_until(tab, "07:04")
  expect shown_pattern(tab) == my_five and highlighted(tab) == "07:04"
  run_until(tab, "08:00")
  expect reported(tab) == ["15m 30s", "29", "88", "267"]
  expect text_of(tab, ".report .best") == "Your best: 15m 30s"
  tab.press("escape")
  tab.press("t")
  expect shown_pattern(tab) == eight_open and highlighted(tab) == "" and shown_rows(tab) == my_plan
}

test "the autopilot overrides the timetable, which then takes over again" {
  set_time_limit(180s)
  tab = following_my_plan()
  run_until(tab, "07:20")
  tab.click("Autopilot")
  expect tab.is_checked("Follow timetable") and highlighted(tab) == ""
  run_until(tab, "07:35")
  tab.click("Autopilot")
  expect shown_pattern(tab) == two_for_gradas and highlighted(tab) == "07:30"
  run_until(tab, "08:00")
  expect reported(tab) == ["21m 54s", "3", "82", "244"] and text_of(tab, ".best") == ""
  expect not tab.is_visible("Keep as timetable")
}

test "an edit to my pattern starts from the row in force, and switches the timetable off" {
  set_time_limit(180s)
  tab = following_my_plan()
  run_until(tab, "07:35")
  tab.click("Add a cabin")
  expect not tab.is_checked("Follow timetable") and shown_pattern(tab) == two_for_gradas + ["Open"]
  run_until(tab, "08:00")
  expect shown_pattern(tab) == two_for_gradas + ["Open"] and shown_rows(tab) == my_plan
  expect reported(tab) == ["29m 17s", "178", "88", "269"]
}

test "removing the row in force brings back the one before it, from the next second" {
  set_time_limit(180s)
  tab = following_my_plan()
  run_until(tab, "07:35")
  tab.click("Remove the 07:30 row")
  expect tab.is_checked("Follow timetable") and shown_pattern(tab) == my_five
  tab.click("Rehearse")
  expect rehearsed(tab)[0] == "17m 35s" and rehearsed(tab)[3] == "369"
  run_until(tab, "07:39")
  expect shown_pattern(tab) == my_five
  run_until(tab, "07:40")
  expect shown_pattern(tab) == ["Open", "Mirador", "Open"]
  run_until(tab, "08:00")
  expect reported_wait(tab) == "18m 48s" and reported(tab)[3] == "282"

  // What's kept is what ran, and the switch stays on.
  keep_as_timetable(tab)
  expect shown_rows(tab) == my_plan[..3] + [row_text("07:35", my_five), my_plan[3]]
  expect tab.is_checked("Follow timetable") and rehearsed(tab) == ["–", "–", "–", "–"]
}

test "choosing another morning leaves the switch alone, and follows that morning's timetable" {
  tab = open_console()
  set_row(tab, "07:00", my_five)
  tab.press("t")
  choose(tab, :market)
  expect tab.is_checked("Follow timetable") and shown_pattern(tab) == eight_open
  choose(tab, :ordinary)
  expect shown_pattern(tab) == my_five
}
