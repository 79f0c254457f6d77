// What a reload gets. timetable_edits.tests has the questions, and following.tests has running one.
import test_tabs { css, wait }
import ./helpers {
  add_row, agree, choose, eight_open, move_row, my_five, my_plan, open_console, row_text, row_times,
  saved_timetable, set_row, shown_rows, text_of, write_my_plan,
}

with test_tabs

test "two tabs leave each other alone, and a reload gets both of their timetables" {
  set_time_limit(180s)
  (first, second) = (open_console(), open_console())
  set_row(first, "07:00", my_five)
  expect shown_rows(second) == [row_text("07:00", eight_open)]
  before = first.screen()
  write_my_plan(second)
  second.click("Follow timetable")
  expect first.screen() == before

  first.reload()
  expect text_of(first, ".morning") == "August winds" and first.is_visible("Start the rush")
  expect first.is_checked("Follow timetable") and shown_rows(first) == my_plan
  choose(first, :ordinary)
  expect shown_rows(first) == [row_text("07:00", my_five)]
}

test "a reload gets a timetable as it was last changed, and what changes nothing saves nothing" {
  set_time_limit(120s)
  (first, second) = (open_console(), open_console())
  choose(second, :market)
  add_row(second, "07:20")

  // The first tab hadn't shown this morning yet, and still doesn't get the second's row.
  choose(first, :market)
  add_row(first, "07:10")
  agree(first)
  expect row_times(first) == "07:00 | 07:10"
  add_row(second, "07:30")
  agree(second)
  move_row(first, "07:10", "07:10")
  add_row(first, "07:10")
  first.reload()
  expect row_times(first) == "07:00 | 07:20 | 07:30"
}

test "each morning's timetable comes back under that morning" {
  set_time_limit(120s)
  tab = open_console()
  for at, morning in reverse Morning.all {
    choose(tab, morning)
    add_row(tab, "07:1{at}")
  }

  tab.reload()
  for at, morning in reverse Morning.all {
    choose(tab, morning)
    expect row_times(tab) == "07:00 | 07:1{at}"
    expect tab.stored(:local, "timetable-{morning.name}") is not none
  }
}

test "a saved timetable that can't be read or isn't valid starts afresh, and costs nothing else" {
  set_time_limit(180s)
  tab = open_console()
  set_row(tab, "07:00", my_five)
  choose(tab, :windy)
  tab.press("t")
  tab.store(:local, "bests", `{"waits":{"windy":900}}`)
  tab.store(:local, "timetable-windy", saved_timetable([0, 1800], [["qhatu"]]))
  tab.reload()
  expect shown_rows(tab) == ["07:00 Qhatu", "07:30 Qhatu"]

  for bad in [
    saved_timetable([0, 240, 1800, 1800], [["qhatu"]]),
    saved_timetable([0, 1800, 240], [["qhatu"]]),
    saved_timetable([60], [["qhatu"]]),
    saved_timetable([0, 90], [["qhatu"]]),
    saved_timetable([0, 3600], [["qhatu"]]),
    saved_timetable([], [["qhatu"]]),
    saved_timetable([0], [[]]),
    saved_timetable([0], [["centro"]]),
    "nonsense",
  ] {
    tab.store(:local, "timetable-windy", bad)
    tab.reload()
    expect shown_rows(tab) == [row_text("07:00", eight_open)]
  }

  expect text_of(tab, ".morning") == "August winds" and tab.is_checked("Follow timetable")
  add_row(tab, "07:10")
  tab.reload()
  expect row_times(tab) == "07:00 | 07:10"
  choose(tab, :ordinary)
  tab.click(css(".morning"))
  expect shown_rows(tab) == [row_text("07:00", my_five)]
    and text_of(tab, ".best") == "Your best: 15m 00s"
}

test "with storage full a new row is listed, and the page says that it isn't saved" {
  tab = open_console()
  tab.set_storage_full(true)
  add_row(tab, "07:10")
  expect row_times(tab) == "07:00 | 07:10"
  expect tab.screen().contains("Your changes couldn't be saved on this device.")
  tab.reload()
  expect row_times(tab) == "07:00"
}

test "a save that failed isn't taken for another tab's, and a yes outlasts it" {
  set_time_limit(120s)
  tab = open_console()
  add_row(tab, "07:10")
  tab.set_storage_full(true)
  for time in ["07:20", "07:30"] { add_row(tab, time) }
  expect row_times(tab) == "07:00 | 07:10 | 07:20 | 07:30"

  tab.set_storage_full(false)
  add_row(open_console(), "07:15")
  wait(1m)
  expect row_times(open_console()) == "07:00 | 07:10 | 07:15"
  tab.set_storage_full(true)
  add_row(tab, "07:40")
  agree(tab)
  tab.set_storage_full(false)
  add_row(tab, "07:50")
  tab.reload()
  expect row_times(tab) == "07:00 | 07:10 | 07:20 | 07:30 | 07:40 | 07:50"
}

test "an edit is saved over a damaged timetable, even if it gives the rows that were there before" {
  tab = open_console()
  add_row(open_console(), "07:10")
  tab.store(:local, "timetable-ordinary", "nonsense")
  add_row(tab, "07:10")
  tab.reload()
  expect row_times(tab) == "07:00 | 07:10"
}

test "an edit is saved over a damaged timetable, even if it gives a first visit's rows" {
  tab = open_console()
  add_row(tab, "07:10")
  tab.store(:local, "timetable-ordinary", each("nonsense", "null"), is_heard: each(true, false))
  tab.click("Remove the 07:10 row")
  expect tab.stored(:local, "timetable-ordinary") == saved_timetable([0], [List.filled(8, "wayra")])
}
