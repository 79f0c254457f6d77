import test_tabs { BrowserTab, css }
import ../helpers { add_row, open_console, run_until, seconds_in, text_of }

with test_tabs

fn last_point(tab: BrowserTab, class: Str) -> Text {
  drawn = tab.attribute(css("polyline.{class}"), "points") else ""
  drawn.cut_last(' ').1 else ""
}

test "each station's curve ends at the wait on its sign" {
  set_time_limit(120s)
  tab = open_console()
  tab.click("Autopilot")
  run_until(tab, "07:30")
  expect text_of(tab, ".chart .minutes") == "0 min | 10 min | 20 min | 30 min | 40 min"

  // Half past seven is at x = 48 + 360, and 40 minutes are 168 units high.
  for name in ["wayra", "mirador", "qhatu", "gradas"] {
    waited = seconds_in(text_of(tab, ".station.for-{name} .figure"))
    expect last_point(tab, "for-{name}") == "408,{190 - waited * 168 / 2400}"
  }

  idle = open_console(browser: "another")
  run_until(idle, "07:30")
  worst = idle.texts(css(".station .figure"))[..4].map(it => seconds_in(it)).max() else 0
  expect last_point(tab, "unreserved") == "408,{190 - worst * 168 / 2400}"
}

test "the forecast is on the chart before the morning starts" {
  tab = open_console()
  expect text_of(tab, ".chart .transfer") == "+60 riders | +70 riders"
  expect tab.attribute(css(".transfer", text: "+60 riders"), "transform") == "translate(192 0)"
  expect tab.attribute(css(".chart .wind rect"), "x") == "312"
  expect tab.attribute(css(".chart .wind rect"), "width") == "72"
}

test "another morning has its own forecast" {
  tab = open_console()
  tab.click(css(".morning"))
  tab.click("August winds")
  expect text_of(tab, ".chart .wind") == "Stiff breeze | Strong wind | Gale"
  expect text_of(tab, ".chart .transfer") == "+50 riders | +50 riders"
}

test "the chart marks each row's time while I follow the timetable" {
  tab = open_console()
  add_row(tab, "07:30")
  expect tab.count(css("path.mark")) == 0 and text_of(tab, ".legend .mark") == ""
  tab.press("t")
  expect tab.count(css("path.mark")) == 2 and text_of(tab, ".legend .mark") == "Timetable row"
  expect tab.count(css("path.mark[d^='M48 ']")) == 1
    and tab.count(css("path.mark[d^='M408 ']")) == 1
}
