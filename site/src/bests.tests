import test_tabs { BrowserTab, css }
import ./helpers { open_console, run_until, text_of }

with test_tabs

fn console_with_best(seconds: Int) -> BrowserTab {
  tab = open_console()
  tab.store(:local, "bests", "\{\"waits\":\{\"ordinary\":{seconds}}}")
  tab
}

// With no empty cabins, the ordinary morning's longest wait is 33m 46s.
test "a better result is kept after a reload" {
  set_time_limit(120s)
  tab = console_with_best(2400)
  run_until(tab, "08:00")
  tab.reload()
  tab.click(css(".morning"))
  expect text_of(tab, ".best") == "Your best: 33m 46s"
}

test "a worse result leaves the best alone, and can be tried again" {
  set_time_limit(120s)
  tab = console_with_best(600)
  run_until(tab, "08:00")
  expect text_of(tab, ".best") == "Your best: 10m 00s"
  tab.click("Try again")
  expect text_of(tab, ".morning") == "An ordinary Tuesday" and text_of(tab, ".clock") == "07:00"
}

test "a morning with added trouble doesn't count" {
  set_time_limit(120s)
  tab = console_with_best(3600)
  tab.click("Gust")
  run_until(tab, "08:00")
  expect text_of(tab, ".best") == "Your best: 60m 00s"
  expect tab.is_visible("You added trouble, so this morning doesn't count toward your best.")
}
