import test_tabs { BrowserTab, css, role }
import ../helpers {
  add_row, cabins_on_each_line, choose, eight_open, move_row, my_five, my_plan, open_console,
  row_text, row_times, saved_timetable, set_row, shown_pattern, shown_rows, write_my_plan,
}

with test_tabs

const unusable = "Use a time from 07:01 to 07:59."

test "the first row has eight open cabins, can't be moved or removed, and isn't my pattern" {
  tab = open_console()
  expect shown_rows(tab) == [row_text("07:00", eight_open)] and tab.count(css(".start button")) == 0
  set_row(tab, "07:00", my_five)
  expect shown_rows(tab) == [row_text("07:00", my_five)] and shown_pattern(tab) == eight_open
  add_row(tab, "07:59")
  expect tab.count(css(".start button")) == 2
}

test "rows are listed by time, and a time that's refused changes nothing" {
  set_time_limit(120s)
  tab = open_console()
  write_my_plan(tab)
  expect shown_rows(tab) == my_plan
  for (time, refusal) in [
    ("07:30", "There's already a row at 07:30."),
    ("07:00", "There's already a row at 07:00."),
    ("06:59", unusable),
    ("08:00", unusable),
    ("", unusable),
  ] {
    for is_new in [true, false] {
      if is_new { add_row(tab, time) } else { move_row(tab, "07:40", time) }

      expect tab.texts(role(:alert)) == [refusal] and shown_rows(tab) == my_plan
      tab.click("Cancel")
      expect tab.count(role(:alert)) == 0
    }
  }
}

test "a row keeps its pattern when it's moved, even to its own time, and can be removed" {
  set_time_limit(120s)
  tab = open_console()
  write_my_plan(tab)
  move_row(tab, "07:40", "07:40")
  expect shown_rows(tab) == my_plan and tab.count(css(".time-form")) == 0
  move_row(tab, "07:40", "701")
  expect shown_rows(tab) == [my_plan[0], "07:01 Open Mirador Open", my_plan[1], my_plan[2]]
  tab.click("Remove the 07:04 row")
  expect shown_rows(tab) == [my_plan[0], "07:01 Open Mirador Open", my_plan[2]]
}

test "a row has the same buttons and the same warning as my pattern" {
  tab = open_console()
  add_row(tab, "07:10")
  set_row(tab, "07:10", ["Qhatu"])
  expect tab.has_text(role(:alert), "With no open cabin")
  expect tab.is_disabled("Remove the last cabin at 07:10")
  tab.click("Add a cabin at 07:10")
  expect shown_rows(tab)[1] == "07:10 Qhatu Open" and tab.count(role(:alert)) == 0
  tab.click("Open all at 07:10")
  expect shown_rows(tab) == [row_text("07:00", eight_open), "07:10 Open Open"]
}

test "each morning has its own timetable, and a half-typed time isn't taken to another" {
  tab = open_console()
  add_row(tab, "07:10")
  add_row(tab, "07:10")
  choose(tab, :market)
  expect row_times(tab) == "07:00" and tab.count(css(".time-form")) == 0
  add_row(tab, "07:20")
  choose(tab, :ordinary)
  expect row_times(tab) == "07:00 | 07:10"
}

test "rows can be added, edited, moved and removed by keyboard, and the focus follows them" {
  set_time_limit(120s)
  tab = open_console()
  for time in ["0720", "0710"] {
    tab.press_in("Add a row", "enter")
    for digit in time.chars { tab.press("{digit}") }
    tab.press("enter")
  }

  expect tab.is_focused("Move the 07:10 row")
  tab.press("enter")
  tab.press("escape")
  expect tab.is_focused("Move the 07:10 row")
  for key in ["enter", "7", "3", "0", "enter"] { tab.press(key) }
  expect tab.is_focused("Move the 07:30 row")
  while not tab.is_focused("Cabin 2 at 07:30: Open") { tab.press("tab") }
  tab.press("space")
  expect tab.is_focused("Cabin 2 at 07:30: Mirador")

  tab.press_in("Remove the 07:20 row", "enter")
  expect tab.is_focused("Move the 07:30 row")
  for key in ["tab", "enter"] { tab.press(key) }
  expect tab.is_focused("Add a row") and row_times(tab) == "07:00"
  for key in ["enter", "escape"] { tab.press(key) }
  expect tab.is_focused("Add a row")
}

test "sixty full rows fit any screen, and leave my pattern where it was" {
  set_time_limit(240s)
  tab = open_console()
  widths = [320, 390, 800, 1280]
  gaps = widths.map(width => gap_below_diagram(tab, width))
  every_minute = List.filled_by(60, minutes => minutes * 60)
  tab.store(:local, "timetable-ordinary", saved_timetable(every_minute, [
    List.filled(12, "mirador"),
  ]))
  tab.reload()
  tab.press("t")
  tab.click("Rehearse")
  move_row(tab, "07:59", "07:30")
  expect tab.count(css(".rows > li")) == 60 and tab.count(css("path.mark")) == 60
  for at, width in widths {
    expect gap_below_diagram(tab, width) == gaps[at]
    expect not tab.overflows_horizontally(css("html, .timetable"))
  }

  tab.resize(390, 800)
  expect cabins_on_each_line(tab, ".rows > :last-child") == [6, 6]
}

fn gap_below_diagram(tab: BrowserTab, width: Int) -> F64 {
  tab.resize(width, 800)
  tab.bounding_box(css(".pattern")).y - tab.bounding_box(css(".diagram")).y
}

test "on a phone, a refusal comes into view, and the figures and the switch move no row" {
  set_time_limit(120s)
  tab = open_console()
  tab.resize(390, 800)
  add_row(tab, "08:00")
  refusal = tab.bounding_box(role(:alert))
  expect 0.0 < refusal.y < 801.0 - refusal.height

  heights = ["Rehearse", "Cabin 1 at 07:00: Open", "Follow timetable"].map(control => {
    tab.click(control)
    tab.bounding_box(css(".rows")).y - tab.bounding_box(css(".chart")).y
  })

  expect heights.all(height => height == heights[0])
}
