import test_tabs { wait }
import ./helpers { open_console, text_of }

with test_tabs

test "the clock runs at the chosen pace, and only when it's told to" {
  tab = open_console()
  wait(5s)
  expect text_of(tab, ".clock") == "07:00"
  tab.click("Start the rush")
  wait(3.5s)
  expect text_of(tab, ".clock") == "07:03"
  tab.click("Pause")
  wait(5s)
  tab.click("20×")
  tab.click("Resume")
  wait(6s)
  expect text_of(tab, ".clock") == "07:05"
}

test "the morning doesn't go by in a hidden tab" {
  tab = open_console()
  tab.click("Start the rush")
  wait(1s)
  tab.hide()
  wait(30s)
  tab.show()
  wait(1.5s)
  expect text_of(tab, ".clock") == "07:02"
}
