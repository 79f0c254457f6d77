import test_tabs { css, wait }
import ./helpers {
  cabin_places, evenly_spaced, my_five, open_console, set_my_five, shown_pattern, text_of,
}
import ./rules/clock { wait_text }
import ./rules/pattern { Pattern }
import ./rules/stations { origins }

with test_tabs

// With every cabin reserved, a wheelchair user at the top pauses only the other two lines.
test "the page shows the controller's line, and not one that it's compared with" {
  tab = open_console()
  for cabin in 1..=8 { tab.click("Cabin {cabin}: Open") }
  tab.click("Wheelchair")
  tab.click("At Alto Wayra")
  tab.click("5×")
  tab.click("Start the rush")
  wait(6.25s)

  var same = Shift(:ordinary)
  same.cause(:wheelchair(:wayra))
  for _ in 0..31 { same.tick(Pattern([:mirador])) }
  expect same.unreserved.rope.is_paused() and same.advised.rope.is_paused()

  expect cabin_places(tab) == evenly_spaced(1350.0 + 31.25 * 5.0)
  expect tab.count(css(".pause")) == 0 and tab.is_visible("Calm, rope at 5 m/s")
  expect tab.name_of(css(".pattern .next")) == "Cabin 3: Mirador"

  own = same.line
  waits = origins.map(station => wait_text(own.platform(station).longest_wait(same.now)))
  expect tab.texts(css(".station .figure"))[..4] == waits
    and tab.texts(css(".waits strong")) == waits
  counts = [own.entered, own.waiting(), own.riding(), own.finished]
  expect tab.texts(css(".ledger strong")) == counts.map(count => "{count}")
  expect tab.count(css(".cabin circle")) == own.riding()
}

test "the morning doesn't go by in a hidden tab" {
  tab = open_console()
  tab.click("Start the rush")
  wait(1s)
  tab.hide()
  wait(30s)
  tab.show()
  wait(1.5s)
  expect text_of(tab, ".clock") == "07:02"
}

test "pressing A twice leaves my pattern as it was" {
  tab = open_console()
  set_my_five(tab)
  tab.press("a")
  tab.press("a")
  expect shown_pattern(tab) == my_five
}
