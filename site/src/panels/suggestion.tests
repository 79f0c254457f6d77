import test_tabs { BoundingBox, BrowserTab, css, wait }
import ../helpers {
  boxes_on_page, choose, eight_open, open_console, reported_wait, run_until, shown_pattern, text_of,
}

with test_tabs

test "a suggestion that's taken stays as it is when the queues move on" {
  tab = open_console()
  expect tab.is_disabled("Use this pattern")
  run_until(tab, "07:14")
  suggested = text_of(tab, ".suggestion .summary")
  expect suggested.contains("{tab.count(css(".suggestion .for-mirador"))} for Mirador")
  expect text_of(tab, ".pattern .summary") != suggested
  tab.click("Use this pattern")
  run_until(tab, "07:24")
  expect text_of(tab, ".pattern .summary") == suggested
  expect text_of(tab, ".suggestion .summary") != suggested
}

test "the autopilot takes each suggestion, until the controller changes a cabin" {
  tab = open_console()
  tab.click("Autopilot")
  run_until(tab, "07:14")
  expect text_of(tab, ".pattern .summary") == text_of(tab, ".suggestion .summary")
  tab.click("Add a cabin")
  expect not tab.is_checked("Autopilot")
  expect tab.count(css(".pattern .cabins button")) == 11
}

test "switching the autopilot off drops its last pattern for my own" {
  tab = open_console()
  tab.click("Autopilot")
  run_until(tab, "07:14")
  expect text_of(tab, ".pattern .summary").starts_with("Reserves")
  tab.click("Autopilot")
  expect text_of(tab, ".pattern .summary") == "Every cabin is open to riders at the top."
}

const stale_from_five_past = "Taken at 07:05. The queues have changed since."

fn warning(tab: BrowserTab) -> Text { text_of(tab, ".pattern [role=status]") }

fn take_at_five_past(tab: BrowserTab) {
  choose(tab, :market)
  run_until(tab, "07:05")
  tab.click("Use this pattern")
}

test "a suggestion that I took is stale five minutes later, until I edit it" {
  set_time_limit(120s)
  tab = open_console()
  take_at_five_past(tab)
  run_until(tab, "07:09")
  expect warning(tab) == ""
  run_until(tab, "07:10")
  expect warning(tab) == stale_from_five_past
  edits: List<Text> = ["Add a cabin", "Remove the last cabin", "Open all", css(".pattern .next")]
  tab.click(edits[each(0..edits.size)])
  expect warning(tab) == ""
  run_until(tab, "07:20")
  expect warning(tab) == ""
}

test "the warning doesn't pause the line or change the pattern, and its words hold still" {
  tab = open_console()
  take_at_five_past(tab)
  taken = shown_pattern(tab)
  tab.click("Resume")
  wait(5s)
  for _ in 0..8 {
    expect warning(tab) == stale_from_five_past and shown_pattern(tab) == taken
    wait(250ms)
  }

  expect text_of(tab, ".clock") == "07:12"
}

test "there's no warning on autopilot, and a suggestion that comes back keeps its time" {
  tab = open_console()
  take_at_five_past(tab)
  tab.press("a")
  run_until(tab, "07:11")
  tab.press("s")
  expect warning(tab) == ""
  tab.press("a")
  expect warning(tab) == stale_from_five_past
}

test "after a new start of any morning, the pattern counts as made by hand" {
  tab = open_console()
  take_at_five_past(tab)
  taken = shown_pattern(tab)
  if each(true, false) { tab.click("Start over") } else { choose(tab, :windy) }

  tab.click("Leave")
  run_until(tab, "07:11")
  expect warning(tab) == "" and shown_pattern(tab) == taken and tab.is_enabled("Use this pattern")
}

test "S takes nothing while the suggestion is already my pattern, just like the button" {
  tab = open_console()
  tab.press("s")
  run_until(tab, "07:14")
  expect warning(tab) == "" and tab.is_enabled("Use this pattern")
}

test "the warning doesn't move the button that answers it, on any screen" {
  set_time_limit(180s)
  tab = open_console()
  take_at_five_past(tab)
  var places = List<List<BoundingBox>>()
  for time in ["07:09", "07:10"] {
    run_until(tab, time)
    places.push([320, 360, 390, 480, 800, 1000, 1280].map(width => {
      tab.resize(width, 800)
      boxes_on_page(tab, "Use this pattern")[0]
    }))
  }

  expect warning(tab) == stale_from_five_past and places[0] == places[1]
}

test "taking a suggestion at each warning starts the five minutes again, and can set my best" {
  set_time_limit(180s)
  tab = open_console()
  take_at_five_past(tab)
  var taken = "07:05", warned_at = List<Text>()
  tab.click("Resume")
  for _ in 6..60 {
    wait(1s)
    if warning(tab) == "" { continue }
    expect warning(tab) == "Taken at {taken}. The queues have changed since."
    taken = text_of(tab, ".clock")
    warned_at.push(taken)
    tab.press("s")
  }

  expect warned_at.join(" ") == "07:10 07:15 07:20 07:25 07:36 07:44 07:49 07:54 07:59"
  wait(1s)
  expect reported_wait(tab) == "17m 24s"
  expect text_of(tab, ".report .best") == "Your best: 17m 24s"
}

test "there's no warning while I follow the timetable, and a suggestion that comes back keeps its time" {
  tab = open_console()
  take_at_five_past(tab)
  tab.press("t")
  run_until(tab, "07:11")
  expect warning(tab) == ""
  tab.press("t")
  expect warning(tab) == stale_from_five_past
}

test "taking a suggestion switches the timetable off, even if my own pattern was that already" {
  tab = open_console()
  tab.click("Cabin 1 at 07:00: Open")
  tab.press("t")
  tab.click("Use this pattern")
  expect not tab.is_checked("Follow timetable") and shown_pattern(tab) == eight_open
}

test "S leaves the timetable on while the suggestion is what's shown, just like the button" {
  tab = open_console()
  tab.click("Cabin 1: Open")
  tab.press("t")
  tab.press("s")
  expect tab.is_checked("Follow timetable") and tab.is_disabled("Use this pattern")
}
