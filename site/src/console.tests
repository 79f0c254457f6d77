import test_tabs { BrowserTab, css, role, wait }
import ./helpers {
  cabin_places, eight_open, evenly_spaced, my_five, open_console, row_text, set_my_five,
  shown_pattern, shown_rows, text_of,
}
import ./rules/clock { wait_text }
import ./rules/pattern { Pattern }
import ./rules/stations { midway, origins }

with test_tabs

// With every cabin reserved, a wheelchair user at the top pauses only the other two lines.
test "the page shows the controller's line, and not one that it's compared with" {
  tab = open_console()
  for cabin in 1..=8 { tab.click("Cabin {cabin}: Open") }
  tab.click("Wheelchair")
  tab.click("At Alto Wayra")
  tab.click("5×")
  tab.click("Start the rush")
  wait(6.25s)

  var same = Shift(:ordinary)
  same.cause(:wheelchair(:wayra))
  for _ in 0..31 { same.tick(Pattern([:mirador])) }
  expect same.unreserved.rope.is_paused() and same.advised.rope.is_paused()

  expect cabin_places(tab) == evenly_spaced(1350.0 + 31.25 * 5.0)
  expect tab.count(css(".pause")) == 0 and tab.is_visible("Calm, rope at 5 m/s")
  expect tab.name_of(css(".pattern .next")) == "Cabin 3: Mirador"

  own = same.line
  waits = origins.map(station => wait_text(own.platform(station).longest_wait(same.now)))
  expect tab.texts(css(".station .figure"))[..4] == waits
    and tab.texts(css(".waits strong")) == waits
  counts = [own.entered, own.waiting(), own.riding(), own.finished]
  expect tab.texts(css(".ledger strong")) == counts.map(count => "{count}")
  expect tab.count(css(".cabin circle")) == own.riding()
}

test "pressing A twice leaves my pattern as it was" {
  tab = open_console()
  set_my_five(tab)
  tab.press("a")
  tab.press("a")
  expect shown_pattern(tab) == my_five
}

type Step =
  | autopilot
  | timetable
  | edit_row
  | take_suggestion
  | open_all
  | add_cabin
  | crowd
  | call(Midway)
  | run
  | start_over

type Steps = List<Step> where it.size <= 10

fn suggested_pattern(tab: BrowserTab) -> List<Text> {
  List.filled_by(tab.count(css(".suggestion .cabins > *")), place => {
    cabin = ".suggestion .cabins > :nth-child({place + 1})"
    station = midway.first_where(it => tab.count(css("{cabin}.for-{it.name}")) == 1)
    "{station?.label else "Open"}"
  })
}

test "my own pattern changes only by an edit or a suggestion, and a row only by its own edit" (
  steps: Steps,
) {
  set_time_limit(180s)
  tab = open_console()
  set_my_five(tab)
  var mine = copy my_five, is_on = false, planned = copy eight_open, follows = false
  for step in steps {
    shown = shown_pattern(tab)
    match step {
      :autopilot => {
        tab.press("a")
        is_on = not is_on
      }
      :timetable => {
        tab.press("t")
        follows = not follows
        if follows { is_on = false }
      }
      :edit_row => if planned.size > 1 {
        tab.click(role(:button, "Remove the last cabin at 07:00"))
        _ = planned.pop()
      }
      :take_suggestion => {
        tab.press("s")
        if shown != suggested_pattern(tab) {
          mine = suggested_pattern(tab)
          follows = false
        }
      }
      :open_all => {
        tab.press("o")
        mine = shown.map(_ => "Open")
        (is_on, follows) = (false, false)
      }
      :add_cabin => if shown.size < 12 {
        tab.click(role(:button, "Add a cabin"))
        mine = shown + ["Open"]
        (is_on, follows) = (false, false)
      }
      :crowd => tab.click("Crowd")
      :call(station) => if tab.is_enabled(css(".calls .for-{station.name}")) {
        tab.click(css(".calls .for-{station.name}"))
        expect shown_pattern(tab) == shown
      }
      :run => {
        tab.press("p")
        wait(1s)
        tab.press("p")
      }
      :start_over => if tab.is_enabled(role(:button, "Start over")) {
        tab.click(role(:button, "Start over"))
        if tab.is_visible("Leave") { tab.click("Leave") }
      }
    }

    expect tab.is_checked("Autopilot") == is_on and tab.is_checked("Follow timetable") == follows
    expect shown_pattern(tab)
      == if is_on { suggested_pattern(tab) } else if follows { planned } else { mine }
    expect shown_rows(tab) == [row_text("07:00", planned)]
  }

  if is_on { tab.click("Autopilot") }
  if follows { tab.click("Follow timetable") }
  expect shown_pattern(tab) == mine
}
