import test_tabs { css }
import ../helpers { open_console, run_until, seconds_in, text_of }

with test_tabs

fn number_in(text: Str) -> Int {
  text.cut(' ').0.replace(",", "").to_int() else panic("no number")
}

test "the riders add up, and match those in the diagram" {
  tab = open_console()
  tab.click("Autopilot")
  tab.click("Crowd")
  run_until(tab, "07:15")
  [entered, waiting, riding, finished] = tab.texts(css(".ledger strong")).map(number_in) else {
    panic("the ledger has four figures")
  }

  expect entered == waiting + riding + finished
  expect waiting == tab.texts(css(".station .count"))[..4].sum(text => number_in(text))
  expect riding == tab.count(css(".cabin circle"))
  expect finished == number_in(text_of(tab, ".station.for-centro .figure"))
}

test "doing nothing scores as no empty cabins does, and the autopilot as the autopilot does" {
  set_time_limit(120s)
  idle = open_console()
  run_until(idle, "07:25")
  [own, advised, unreserved] = idle.texts(css(".scores dd")) else panic("there are three scores")
  expect own == unreserved and own != advised
  bar = idle.attribute(css(".scores > :nth-child(2)"), "style") else ""
  expect bar.contains(" {100 * seconds_in(advised) / seconds_in(own)}% ")

  on_autopilot = open_console()
  on_autopilot.click("Autopilot")
  run_until(on_autopilot, "07:25")
  expect on_autopilot.texts(css(".scores dd")) == [advised, advised, unreserved]
}
