import json
import test_tabs { BrowserTab, css, role, wait }
import ./helpers {
  add_row, agree, choose, decline, eight_open, is_asking, keep_as_timetable, move_row, my_five,
  my_plan, open_console, row_text, row_times, run_until, saved_timetable, set_my_five, set_row,
  shown_rows, text_of, write_my_plan,
}

with test_tabs

test "two tabs leave each other alone, and a reload gets both of their timetables" {
  set_time_limit(180s)
  (first, second) = (open_console(), open_console())
  set_row(first, "07:00", my_five)
  expect shown_rows(second) == [row_text("07:00", eight_open)]
  before = first.screen()
  write_my_plan(second)
  second.click("Follow timetable")
  expect first.screen() == before

  first.reload()
  expect text_of(first, ".morning") == "August winds" and first.is_visible("Start the rush")
  expect first.is_checked("Follow timetable") and shown_rows(first) == my_plan
  choose(first, :ordinary)
  expect shown_rows(first) == [row_text("07:00", my_five)]
}

test "a reload gets a timetable as it was last changed, and what changes nothing saves nothing" {
  set_time_limit(120s)
  (first, second) = (open_console(), open_console())
  choose(second, :market)
  add_row(second, "07:20")

  // The first tab hadn't shown this morning yet, and still doesn't get the second's row.
  choose(first, :market)
  add_row(first, "07:10")
  agree(first)
  expect row_times(first) == "07:00 | 07:10"
  add_row(second, "07:30")
  agree(second)
  move_row(first, "07:10", "07:10")
  add_row(first, "07:10")
  first.reload()
  expect row_times(first) == "07:00 | 07:20 | 07:30"
}

test "each morning's timetable comes back under that morning" {
  set_time_limit(120s)
  tab = open_console()
  for at, morning in reverse Morning.all {
    choose(tab, morning)
    add_row(tab, "07:1{at}")
  }

  tab.reload()
  for at, morning in reverse Morning.all {
    choose(tab, morning)
    expect row_times(tab) == "07:00 | 07:1{at}"
    expect tab.stored(:local, "timetable-{morning.name}") is not none
  }
}

test "a saved timetable that can't be read or isn't valid starts afresh, and costs nothing else" {
  set_time_limit(180s)
  tab = open_console()
  set_row(tab, "07:00", my_five)
  choose(tab, :windy)
  tab.press("t")
  tab.store(:local, "bests", `{"waits":{"windy":900}}`)
  tab.store(:local, "timetable-windy", saved_timetable([0, 1800], [["qhatu"]]))
  tab.reload()
  expect shown_rows(tab) == ["07:00 Qhatu", "07:30 Qhatu"]

  for bad in [
    saved_timetable([0, 240, 1800, 1800], [["qhatu"]]),
    saved_timetable([0, 1800, 240], [["qhatu"]]),
    saved_timetable([60], [["qhatu"]]),
    saved_timetable([0, 90], [["qhatu"]]),
    saved_timetable([0, 3600], [["qhatu"]]),
    saved_timetable([], [["qhatu"]]),
    saved_timetable([0], [[]]),
    saved_timetable([0], [["centro"]]),
    "nonsense",
  ] {
    tab.store(:local, "timetable-windy", bad)
    tab.reload()
    expect shown_rows(tab) == [row_text("07:00", eight_open)]
  }

  expect text_of(tab, ".morning") == "August winds" and tab.is_checked("Follow timetable")
  add_row(tab, "07:10")
  tab.reload()
  expect row_times(tab) == "07:00 | 07:10"
  choose(tab, :ordinary)
  tab.click(css(".morning"))
  expect shown_rows(tab) == [row_text("07:00", my_five)]
    and text_of(tab, ".best") == "Your best: 15m 00s"
}

test "with storage full a new row is listed, and the page says that it isn't saved" {
  tab = open_console()
  tab.set_storage_full(true)
  add_row(tab, "07:10")
  expect row_times(tab) == "07:00 | 07:10"
  expect tab.screen().contains("Your changes couldn't be saved on this device.")
  tab.reload()
  expect row_times(tab) == "07:00"
}

test "an older tab asks once before it replaces the rows that another has saved" {
  set_time_limit(120s)
  (newer, older) = (open_console(), open_console())
  for time in ["07:10", "07:20", "07:30"] { add_row(newer, time) }
  older.click("Cabin 1 at 07:00: Open")
  expect row_times(open_console()) == "07:00 | 07:10 | 07:20 | 07:30"
  expect older.has_text(css("dialog.confirm"), "A reload gets the other tab's rows")
  decline(older)
  newer.reload()
  expect shown_rows(older) == [row_text("07:00", eight_open)] and shown_rows(newer).size == 4

  older.click("Cabin 1 at 07:00: Open")
  agree(older)
  expect shown_rows(older) == [row_text("07:00 Mirador", eight_open[..7])]
  older.click("Cabin 2 at 07:00: Open")
  expect not is_asking(older)
  newer.reload()
  expect shown_rows(newer) == [row_text("07:00 Mirador Mirador", eight_open[..6])]
}

test "a yes covers what another tab saves while the question is open, and that tab then asks" {
  set_time_limit(120s)
  (first, second) = (open_console(), open_console())
  add_row(first, "07:10")
  second.click("Cabin 1 at 07:00: Open")
  add_row(first, "07:20")
  agree(second)
  expect not is_asking(second)
  first.click("Cabin 2 at 07:00: Open")
  expect is_asking(first)
  decline(first)
  expect shown_rows(first) == ["07:00", "07:10", "07:20"].map(time => row_text(time, eight_open))
  first.reload()
  expect shown_rows(first) == [row_text("07:00 Mirador", eight_open[..7])]
}

test "the question pauses the line, and isn't asked of a refused edit or another morning" {
  set_time_limit(120s)
  (newer, older) = (open_console(), open_console())
  add_row(newer, "07:10")
  older.click("Start the rush")
  add_row(older, "08:30")
  expect older.count(role(:alert)) == 1 and not is_asking(older)
  expect text_of(older, ".run") == "Pause"
  older.type(css(".time-form input"), "07:20")
  older.press("enter")
  wait(5s)
  expect is_asking(older) and text_of(older, ".clock") == "07:00"
  decline(older)
  expect older.value(css(".time-form input")) == "07:20" and text_of(older, ".run") != "Pause"

  choose(older, :market)
  add_row(older, "07:15")
  add_row(newer, "07:40")
  expect not is_asking(older) and not is_asking(newer)
  newer.reload()
  expect row_times(newer) == "07:00 | 07:15"
  choose(newer, :ordinary)
  expect row_times(newer) == "07:00 | 07:10 | 07:40"
}

test "a tab that missed another's save asks too, and again after each new one" {
  tab = open_console()
  for starts in [[0, 600], [0, 1200]] {
    theirs = saved_timetable(starts, [["qhatu"]])
    tab.store(:local, "timetable-ordinary", theirs, is_heard: false)
    tab.click("Add a cabin at 07:00")
    expect tab.stored(:local, "timetable-ordinary") == theirs
    agree(tab)
  }

  tab.reload()
  expect shown_rows(tab) == [row_text("07:00 Open Open", eight_open)]
}

test "a save that failed isn't taken for another tab's, and a yes outlasts it" {
  set_time_limit(120s)
  tab = open_console()
  add_row(tab, "07:10")
  tab.set_storage_full(true)
  for time in ["07:20", "07:30"] { add_row(tab, time) }
  expect row_times(tab) == "07:00 | 07:10 | 07:20 | 07:30"

  tab.set_storage_full(false)
  add_row(open_console(), "07:15")
  wait(1m)
  expect row_times(open_console()) == "07:00 | 07:10 | 07:15"
  tab.set_storage_full(true)
  add_row(tab, "07:40")
  agree(tab)
  tab.set_storage_full(false)
  add_row(tab, "07:50")
  tab.reload()
  expect row_times(tab) == "07:00 | 07:10 | 07:20 | 07:30 | 07:40 | 07:50"
}

test "an edit is saved over a damaged timetable, even if it gives the rows that were there before" {
  tab = open_console()
  add_row(open_console(), "07:10")
  tab.store(:local, "timetable-ordinary", "nonsense")
  add_row(tab, "07:10")
  tab.reload()
  expect row_times(tab) == "07:00 | 07:10"
}

test "an edit is saved over a damaged timetable, even if it gives a first visit's rows" {
  tab = open_console()
  add_row(tab, "07:10")
  tab.store(:local, "timetable-ordinary", each("nonsense", "null"), is_heard: each(true, false))
  tab.click("Remove the 07:10 row")
  expect tab.stored(:local, "timetable-ordinary") == saved_timetable([0], [List.filled(8, "wayra")])
}

test "keeping a morning over another tab's rows asks only its own question" {
  set_time_limit(120s)
  tab = open_console()
  add_row(open_console(), "07:10")
  run_until(tab, "08:00")
  keep_as_timetable(tab)
  expect tab.is_visible("Kept.") and not is_asking(tab)
  tab.press("escape")
  add_row(tab, "07:20")
  tab.reload()
  expect row_times(tab) == "07:00 | 07:20"
}

test "a tab asks before it replaces a morning that another tab has kept" {
  set_time_limit(120s)
  (keeper, editor) = (open_console(), open_console())
  add_row(editor, "07:10")
  set_my_five(keeper)
  run_until(keeper, "08:00")
  keep_as_timetable(keeper)
  add_row(editor, "07:20")
  expect is_asking(editor)
  decline(editor)
  expect row_times(editor) == "07:00 | 07:10"
  editor.reload()
  expect shown_rows(editor) == [row_text("07:00", my_five)]
}

test "the question works by keyboard, starts on Cancel, and leaves the focus with the rows" {
  set_time_limit(120s)
  tab = open_console()
  for time in ["07:10", "07:20"] { add_row(tab, time) }
  add_row(open_console(), "07:30")
  for key in ["enter", "escape"] {
    tab.press_in("Remove the 07:10 row", "enter")
    tab.press(key)
    expect tab.is_focused("Remove the 07:10 row")
  }

  for key in ["enter", "tab", "enter"] { tab.press(key) }
  expect tab.is_focused("Move the 07:20 row") and row_times(tab) == "07:00 | 07:20"

  add_row(open_console(), "07:30")
  move_row(tab, "07:20", "07:40")
  for key in ["tab", "enter"] { tab.press(key) }
  expect tab.is_focused("Move the 07:40 row") and tab.count(css(".time-form")) == 0
}

// There are few minutes and mornings, so that the tabs often meet.
type Minute = Int where 1 <= it <= 3
type Step = add(Minute) | move_last(Minute) | remove_last | shorten_first | switch | reload | damage
data Turn { is_second_tab: Bool, step: Step, says_yes: Bool }
type Turns = List<Turn> where it.size <= 10

// A plain timetable of open cabins: each row's minute after 07:00, and how many cabins it has.
type Plain = List<(Int, Int)>

const fresh: Plain = [(0, 8)]

fn after_step(rows: Plain, step: Step) -> Plain {
  (kept, last) = (rows[..rows.size - 1], rows[rows.size - 1])
  match step {
    :add(at) if rows.all(row => row.0 != at) =>
      (rows + [(at, rows[rows.count(row => row.0 < at) - 1].1)]).sorted()
    :move_last(at) if rows.size > 1 and rows.all(row => row.0 != at) =>
      (kept + [(at, last.1)]).sorted()
    :remove_last if rows.size > 1 => kept
    :shorten_first if rows[0].1 > 1 => [(0, rows[0].1 - 1)] + rows[1..]
    else => rows
  }
}

fn try_edit(tab: BrowserTab, rows: Plain, step: Step) {
  last = "07:0{rows[rows.size - 1].0}"
  match step {
    :add(at) => add_row(tab, "07:0{at}")
    :move_last(at) if rows.size > 1 => move_row(tab, last, "07:0{at}")
    :remove_last if rows.size > 1 => tab.click(role(:button, "Remove the {last} row"))
    :shorten_first if rows[0].1 > 1 => tab.click(role(:button, "Remove the last cabin at 07:00"))
    else => {}
  }
}

fn saved_rows(tab: BrowserTab, morning: Morning) -> Plain? {
  saved = try json.try_decode<Timetable>(try tab.stored(:local, "timetable-{morning.name}"))
  saved.rows.map(row => ((row.from - 25200) / 60, row.pattern.cabins.size))
}

test "a tab asks just when it would replace saved rows that it doesn't show, and only a yes does" (
  turns: Turns,
) {
  set_time_limit(240s)
  tabs = [open_console(), open_console()]
  var mornings = [Morning.ordinary, Morning.ordinary]
  var held = List.filled(2, List.filled(4, fresh))
  var saved: List<Plain?> = List.filled(4, none)
  for turn in turns {
    who = if turn.is_second_tab { 1 } else { 0 }
    (tab, morning) = (tabs[who], mornings[who])
    rows = copy held[who][Int(morning)]
    match turn.step {
      :switch => {
        mornings[who] = if morning == :ordinary { :market } else { :ordinary }
        choose(tab, mornings[who])
      }
      :reload => {
        tab.reload()
        if text_of(tab, ".morning") != morning.label { choose(tab, morning) }
        held[who] = saved.map(it => it else fresh)
      }
      :damage => {
        tab.store(:local, "timetable-{morning.name}", saved_timetable([60], [["qhatu"]]))
        saved[Int(morning)] = none
      }
      else => {
        edited = after_step(rows, turn.step)
        would_lose_rows = edited != rows and saved[Int(morning)] is some(theirs) and theirs != rows
        try_edit(tab, rows, turn.step)
        expect is_asking(tab) == would_lose_rows
        expect saved_rows(tab, morning) == saved[Int(morning)] or not would_lose_rows
        if would_lose_rows {
          if turn.says_yes { agree(tab) } else { decline(tab) }
        }

        if tab.is_visible(css(".time-form")) { tab.click("Cancel") }
        if edited != rows and (turn.says_yes or not would_lose_rows) {
          held[who][Int(morning)] = edited
          saved[Int(morning)] = edited
        }
      }
    }

    expect Morning.all.map(it => saved_rows(tab, it)) == saved
    for at, open in tabs {
      expected = held[at][Int(mornings[at])]
      expect shown_rows(open) == expected.map(row => row_text("07:0{row.0}", eight_open[..row.1]))
    }
  }
}
