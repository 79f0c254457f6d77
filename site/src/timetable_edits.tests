// The questions that guard a save.
import json
import test_tabs { BrowserTab, css, role, wait }
import ./helpers {
  add_row, agree, choose, decline, eight_open, is_asking, keep_as_timetable, move_row, my_five,
  open_console, row_text, row_times, run_until, saved_timetable, set_my_five, shown_rows, text_of,
}
import ./rules/mornings { Morning }

with test_tabs

test "an older tab asks once before it replaces the rows that another has saved" {
  set_time_limit(120s)
  (newer, older) = (open_console(), open_console())
  for time in ["07:10", "07:20", "07:30"] { add_row(newer, time) }
  older.click("Cabin 1 at 07:00: Open")
  expect row_times(open_console()) == "07:00 | 07:10 | 07:20 | 07:30"
  expect older.has_text(css("dialog.confirm"), "A reload gets the other tab's rows")
  decline(older)
  newer.reload()
  expect shown_rows(older) == [row_text("07:00", eight_open)] and shown_rows(newer).size == 4

  older.click("Cabin 1 at 07:00: Open")
  agree(older)
  expect shown_rows(older) == [row_text("07:00 Mirador", eight_open[..7])]
  older.click("Cabin 2 at 07:00: Open")
  expect not is_asking(older)
  newer.reload()
  expect shown_rows(newer) == [row_text("07:00 Mirador Mirador", eight_open[..6])]
}

test "a yes covers what another tab saves while the question is open, and that tab then asks" {
  set_time_limit(120s)
  (first, second) = (open_console(), open_console())
  add_row(first, "07:10")
  second.click("Cabin 1 at 07:00: Open")
  add_row(first, "07:20")
  agree(second)
  expect not is_asking(second)
  first.click("Cabin 2 at 07:00: Open")
  expect is_asking(first)
  decline(first)
  expect shown_rows(first) == ["07:00", "07:10", "07:20"].map(time => row_text(time, eight_open))
  first.reload()
  expect shown_rows(first) == [row_text("07:00 Mirador", eight_open[..7])]
}

test "the question pauses the line, and isn't asked of a refused edit or another morning" {
  set_time_limit(120s)
  (newer, older) = (open_console(), open_console())
  add_row(newer, "07:10")
  older.click("Start the rush")
  add_row(older, "08:30")
  expect older.count(role(:alert)) == 1 and not is_asking(older)
  expect text_of(older, ".run") == "Pause"
  older.type(css(".time-form input"), "07:20")
  older.press("enter")
  wait(5s)
  expect is_asking(older) and text_of(older, ".clock") == "07:00"
  decline(older)
  expect older.value(css(".time-form input")) == "07:20" and text_of(older, ".run") != "Pause"

  choose(older, :market)
  add_row(older, "07:15")
  add_row(newer, "07:40")
  expect not is_asking(older) and not is_asking(newer)
  newer.reload()
  expect row_times(newer) == "07:00 | 07:15"
  choose(newer, :ordinary)
  expect row_times(newer) == "07:00 | 07:10 | 07:40"
}

test "a tab that missed another's save asks too, and again after each new one" {
  tab = open_console()
  for starts in [[0, 600], [0, 1200]] {
    theirs = saved_timetable(starts, [["qhatu"]])
    tab.store(:local, "timetable-ordinary", theirs, is_heard: false)
    tab.click("Add a cabin at 07:00")
    expect tab.stored(:local, "timetable-ordinary") == theirs
    agree(tab)
  }

  tab.reload()
  expect shown_rows(tab) == [row_text("07:00 Open Open", eight_open)]
}

test "keeping a morning over another tab's rows asks only its own question" {
  set_time_limit(120s)
  tab = open_console()
  add_row(open_console(), "07:10")
  run_until(tab, "08:00")
  keep_as_timetable(tab)
  expect tab.is_visible("Kept.") and not is_asking(tab)
  tab.press("escape")
  add_row(tab, "07:20")
  tab.reload()
  expect row_times(tab) == "07:00 | 07:20"
}

test "a tab asks before it replaces a morning that another tab has kept" {
  set_time_limit(120s)
  (keeper, editor) = (open_console(), open_console())
  add_row(editor, "07:10")
  set_my_five(keeper)
  run_until(keeper, "08:00")
  keep_as_timetable(keeper)
  add_row(editor, "07:20")
  expect is_asking(editor)
  decline(editor)
  expect row_times(editor) == "07:00 | 07:10"
  editor.reload()
  expect shown_rows(editor) == [row_text("07:00", my_five)]
}

test "the question works by keyboard, starts on Cancel, and leaves the focus with the rows" {
  set_time_limit(120s)
  tab = open_console()
  for time in ["07:10", "07:20"] { add_row(tab, time) }
  add_row(open_console(), "07:30")
  for key in ["enter", "escape"] {
    tab.press_in("Remove the 07:10 row", "enter")
    tab.press(key)
    expect tab.is_focused("Remove the 07:10 row")
  }

  for key in ["enter", "tab", "enter"] { tab.press(key) }
  expect tab.is_focused("Move the 07:20 row") and row_times(tab) == "07:00 | 07:20"

  add_row(open_console(), "07:30")
  move_row(tab, "07:20", "07:40")
  for key in ["tab", "enter"] { tab.press(key) }
  expect tab.is_focused("Move the 07:40 row") and tab.count(css(".time-form")) == 0
}

// There are few minutes and mornings, so that the tabs often meet.
type Minute = Int where 1 <= it <= 3
type Step = add(Minute) | move_last(Minute) | remove_last | shorten_first | switch | reload | damage
data Turn { is_second_tab: Bool, step: Step, says_yes: Bool }
type Turns = List<Turn> where it.size <= 10

// A plain timetable of open cabins: each row's minute after 07:00, and how many cabins it has.
type Plain = List<(Int, Int)>

const fresh: Plain = [(0, 8)]

fn after_step(rows: Plain, step: Step) -> Plain {
  (kept, last) = (rows[..rows.size - 1], rows[rows.size - 1])
  match step {
    :add(at) if rows.all(row => row.0 != at) =>
      (rows + [(at, rows[rows.count(row => row.0 < at) - 1].1)]).sorted()
    :move_last(at) if rows.size > 1 and rows.all(row => row.0 != at) =>
      (kept + [(at, last.1)]).sorted()
    :remove_last if rows.size > 1 => kept
    :shorten_first if rows[0].1 > 1 => [(0, rows[0].1 - 1)] + rows[1..]
    else => rows
  }
}

fn try_edit(tab: BrowserTab, rows: Plain, step: Step) {
  last = "07:0{rows[rows.size - 1].0}"
  match step {
    :add(at) => add_row(tab, "07:0{at}")
    :move_last(at) if rows.size > 1 => move_row(tab, last, "07:0{at}")
    :remove_last if rows.size > 1 => tab.click(role(:button, "Remove the {last} row"))
    :shorten_first if rows[0].1 > 1 => tab.click(role(:button, "Remove the last cabin at 07:00"))
    else => {}
  }
}

fn saved_rows(tab: BrowserTab, morning: Morning) -> Plain? {
  saved = try json.try_decode<Timetable>(try tab.stored(:local, "timetable-{morning.name}"))
  saved.rows.map(row => ((row.from - 25200) / 60, row.pattern.cabins.size))
}

test "a tab asks just when it would replace saved rows that it doesn't show, and only a yes does" (
  turns: Turns,
) {
  set_time_limit(240s)
  tabs = [open_console(), open_console()]
  var mornings = [Morning.ordinary, Morning.ordinary]
  var held = List.filled(2, List.filled(4, fresh))
  var saved: List<Plain?> = List.filled(4, none)
  for turn in turns {
    who = if turn.is_second_tab { 1 } else { 0 }
    (tab, morning) = (tabs[who], mornings[who])
    rows = copy held[who][Int(morning)]
    match turn.step {
      :switch => {
        mornings[who] = if morning == :ordinary { :market } else { :ordinary }
        choose(tab, mornings[who])
      }
      :reload => {
        tab.reload()
        if text_of(tab, ".morning") != morning.label { choose(tab, morning) }
        held[who] = saved.map(it => it else fresh)
      }
      :damage => {
        tab.store(:local, "timetable-{morning.name}", saved_timetable([60], [["qhatu"]]))
        saved[Int(morning)] = none
      }
      else => {
        edited = after_step(rows, turn.step)
        would_lose_rows = edited != rows and saved[Int(morning)] is some(theirs) and theirs != rows
        try_edit(tab, rows, turn.step)
        expect is_asking(tab) == would_lose_rows
        expect saved_rows(tab, morning) == saved[Int(morning)] or not would_lose_rows
        if would_lose_rows {
          if turn.says_yes { agree(tab) } else { decline(tab) }
        }

        if tab.is_visible(css(".time-form")) { tab.click("Cancel") }
        if edited != rows and (turn.says_yes or not would_lose_rows) {
          held[who][Int(morning)] = edited
          saved[Int(morning)] = edited
        }
      }
    }

    expect Morning.all.map(it => saved_rows(tab, it)) == saved
    for at, open in tabs {
      expected = held[at][Int(mornings[at])]
      expect shown_rows(open) == expected.map(row => row_text("07:0{row.0}", eight_open[..row.1]))
    }
  }
}
