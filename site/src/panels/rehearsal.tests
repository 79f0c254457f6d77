import test_tabs { BrowserTab, css, wait }
import ../helpers {
  add_row, choose, eight_open, longest_by_station, move_row, my_five, open_console, rehearsed,
  reported, run_until, set_row, shown_pattern, text_of, write_my_plan,
}

with test_tabs

const no_figures: List<Text> = List.filled(8, "–")

const my_plans_figures: List<Text> = ["15m 30s", "29", "88", "267"]
const my_plans_waits = "15m 30s | 11m 05s | 13m 53s | 15m 21s"

fn all_figures(tab: BrowserTab) -> List<Text> { tab.texts(css(".rehearsal dd")) }

fn all_but_the_rehearsal(tab: BrowserTab) -> List<Text> {
  panels = tab.texts(css(".console > :not(:has(.rehearsal)), .plan"))
  panels + tab.stored_keys(:local).map(key => "{key} {tab.stored(:local, key) else ""}")
}

test "a rehearsal gives the timetable's figures at once, and sets no best" {
  tab = open_console()
  expect all_figures(tab) == no_figures
  tab.press_in("Rehearse", "enter")
  expect rehearsed(tab) == ["33m 46s", "120", "0", "0"]
  expect text_of(tab, ".rehearsal [role=status]") == "The longest wait would be 33m 46s."
  set_row(tab, "07:00", my_five)
  expect all_figures(tab) == no_figures and shown_pattern(tab) == eight_open
  tab.click("Rehearse")
  expect tab.texts(css(".rehearsal dl > :not(.at-station)"))
    == ["Longest wait 18m 40s", "Still waiting 219", "Reserved cabins 113", "Unused seats 459"]
  tab.click(css(".morning"))
  expect text_of(tab, ".clock") == "07:00" and text_of(tab, ".best") == ""
}

test "following a timetable gives its rehearsal's figures, at any pace" {
  set_time_limit(240s)
  tab = open_console()
  write_my_plan(tab)
  tab.press("t")
  tab.click("Start the rush")

  // Each pace passes a row's time. At this rate, no frame is a whole number of seconds.
  tab.set_frame_rate(7)
  for (pace, until) in [
    ("60×", "07:03"), ("5×", "07:05"), ("60×", "07:20"), ("60×", "07:29"), ("20×", "07:31"),
    ("60×", "08:00"),
  ] {
    tab.click(pace)
    while text_of(tab, ".clock") != until { wait(500ms) }
    if until == "07:20" { tab.click("Rehearse") }
  }

  expect reported(tab) == my_plans_figures
  expect longest_by_station(tab) == my_plans_waits
  tab.press("escape")
  expect rehearsed(tab) == my_plans_figures and text_of(tab, ".at-station dd") == my_plans_waits
}

test "a rehearsal leaves out my trouble and the autopilot, and changes nothing else" {
  set_time_limit(120s)
  tab = open_console()
  write_my_plan(tab)
  for control in ["Cabin 1: Open", "Crowd", "Gust", "Autopilot"] { tab.click(control) }
  run_until(tab, "07:01")
  before = all_but_the_rehearsal(tab)
  tab.click("Rehearse")
  expect rehearsed(tab) == my_plans_figures and all_but_the_rehearsal(tab) == before
}

test "the figures go when the timetable or the morning changes, and don't come back" {
  set_time_limit(120s)
  tab = open_console()
  for change in 0..4 {
    tab.click("Rehearse")
    expect all_figures(tab) != no_figures
    match change {
      0 => for morning in [Morning.market, :ordinary] { choose(tab, morning) }
      1 => add_row(tab, "07:10")
      2 => move_row(tab, "07:10", "07:11")
      else => tab.click("Remove the 07:11 row")
    }

    expect all_figures(tab) == no_figures
  }
}

test "the figures stay through a refusal, a new start and a change to anything else" {
  tab = open_console()
  add_row(tab, "07:10")
  tab.click("Rehearse")
  move_row(tab, "07:10", "07:10")
  add_row(tab, "07:10")
  for control in ["Cancel", "Follow timetable", "Add a cabin", "Crowd", "Start over"] {
    tab.click(control)
  }

  expect rehearsed(tab) == ["33m 46s", "120", "0", "0"]
}
