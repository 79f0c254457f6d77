import test_tabs { BrowserTab, css }
import ../helpers { add_row, open_console, run_until, seconds_in, text_of }

with test_tabs

fn last_point(tab: BrowserTab, class: Str) -> Text {
  drawn = tab.attribute(css("polyline.{class}"), "points") else ""
  drawn.cut_last(' ').1 else ""
}

test "each station's curve ends at the wait on its sign" {
  set_time_limit(120s)
  tab = open_console()
  tab.click("Autopilot")
  run_until(tab, "07:30")
  expect text_of(tab, ".chart .minutes") == "0 min | 10 min | 20 min | 30 min | 40 min"

  // Half past seven is at x = 48 + 360, and 40 minutes are 168 units high.
  for name in ["wayra", "mirador", "qhatu", "gradas"] {
    waited = seconds_in(text_of(tab, ".station.for-{name} .figure"))
    expect last_point(tab, "for-{name}") == "408,{190 - waited * 168 / 2400}"
  }

  idle = open_console(browser: "another")
  run_until(idle, "07:30")
  worst = idle.texts(css(".station .figure"))[..4].map(it => seconds_in(it)).max() else 0
  expect last_point(tab, "unreserved") == "408,{190 - worst * 168 / 2400}"
}

test "the forecast is on the chart before the morning starts" {
  tab = open_console()
  expect text_of(tab, ".chart .transfer") == "+60 riders | +70 riders"
  expect tab.attribute(css(".transfer", text: "+60 riders"), "transform") == "translate(192 0)"
  expect tab.attribute(css(".chart .wind rect"), "x") == "312"
  expect tab.attribute(css(".chart .wind rect"), "width") == "72"
}

test "another morning has its own forecast" {
  tab = open_console()
  tab.click(css(".morning"))
  tab.click("August winds")
  expect text_of(tab, ".chart .wind") == "Stiff breeze | Strong wind | Gale"
  expect text_of(tab, ".chart .transfer") == "+50 riders | +50 riders"
}

test "the chart marks each row's time while I follow the timetable" {
  tab = open_console()
  add_row(tab, "07:30")
  expect tab.count(css("path.mark")) == 0 and text_of(tab, ".legend .mark") == ""
  tab.press("t")
  expect tab.count(css("path.mark")) == 2 and text_of(tab, ".legend .mark") == "Timetable row"
  expect tab.count(css("path.mark[d^='M48 ']")) == 1
    and tab.count(css("path.mark[d^='M408 ']")) == 1
}

test "an added gust and crowd are marked beside the forecast's, until I start over" {
  set_time_limit(120s)
  tab = open_console()
  run_until(tab, "07:05")
  tab.click("Gust")
  run_until(tab, "07:20")
  tab.click("Crowd")
  expect text_of(tab, ".chart .wind") == "Stiff breeze | Gale"
  expect text_of(tab, ".chart .transfer") == "+60 riders | +70 riders | +80 riders"

  // A minute is 12 units wide, and 07:00 is at x = 48.
  expect tab.count(css(".chart .wind rect[x='108'][width='24']")) == 1
  expect tab.attribute(css(".transfer", text: "+80 riders"), "transform") == "translate(288 0)"

  for control in ["Start over", "Leave"] { tab.click(control) }
  expect text_of(tab, ".chart .wind, .chart .transfer") == "Stiff breeze | +60 riders | +70 riders"
}

test "gusts that run together are one gale, which stops at 08:00, and a minute's crowds add up" {
  set_time_limit(120s)
  tab = open_console()
  for time in ["07:01", "07:02", "07:59"] {
    run_until(tab, time)
    for trouble in ["Gust", "Gust", "Crowd", "Crowd"] { tab.click(trouble) }
  }

  expect text_of(tab, ".chart .wind") == "Stiff breeze | Gale | Gale"
  expect tab.count(css(".wind rect[x='60'][width='36'], .wind rect[x='756'][width='12']")) == 2
  expect tab.texts(css(".chart .transfer"))[2..] == ["+160 riders", "+160 riders", "+160 riders"]
}

test "trouble that's added on top of the forecast's covers no label, on any screen" {
  set_time_limit(180s)
  tab = open_console()
  for time in ["07:12", "07:13", "07:24"] {
    run_until(tab, time)
    for trouble in ["Gust", "Crowd"] { tab.click(trouble) }
  }

  for (width, count) in [(360, 5), (1280, 8)] {
    tab.resize(width, 800)
    boxes = tab.bounding_boxes(css(".wind text, .transfer text")).filter(it => it.width > 0.0)
    expect boxes.size == count
    for at, one in boxes {
      for other in boxes[..at] {
        (left_one, right_one) = if one.x < other.x { (one, other) } else { (other, one) }
        expect left_one.x + left_one.width <= right_one.x
          or (one.y - other.y).abs() > one.height - 1.0
      }
    }
  }
}

test "the forecast's labels keep their places, and every label stays on the chart" (
  morning: Morning,
) {
  times = List.filled_by(3600, second => rush_start + second)
  gusts = List.filled_by(30, at => {
    WindSpell { from: times[at * 121], until: times[at * 121] + 120, wind: :gale }
  })

  labels = labels_for(morning, gusts, times.map(time => Crowd { time, riders: 80 }))
  forecast = morning.winds().map(_ => 1) + morning.crowds().map(_ => 0)
  expect labels[..forecast.size].map(it => it.line) == forecast
  expect labels.size == forecast.size + 30 + 60
  expect labels.all(it => 48 <= it.x <= 768 and 21 + it.line * label_height <= 190)
}
