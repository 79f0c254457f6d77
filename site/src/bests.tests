import test_tabs { BrowserTab, css, open_blank_tab, wait }
import ./helpers {
  choose, my_five, open_console, reported_wait, run_until, set_my_five, shown_pattern, speed_up,
  text_of,
}
import ./rules/clock { wait_text }

with test_tabs

fn console_with_best(seconds: Int) -> BrowserTab {
  tab = open_console()
  tab.store(:local, "bests", "\{\"waits\":\{\"ordinary\":{seconds}}}")
  tab
}

// What the menu shows under each of the four mornings.
fn listed_bests(tab: BrowserTab) -> List<Text> {
  tab.click(css(".morning"))
  listed = Morning.all.map(
    it => text_of(tab, "[aria-label='{it.label}'] .best").replace("Your best: ", "")
  )
  tab.press("escape")
  listed
}

// With no empty cabins, the ordinary morning's longest wait is 33m 46s.
test "a better result is kept after a reload" {
  set_time_limit(120s)
  tab = console_with_best(2400)
  run_until(tab, "08:00")
  tab.reload()
  tab.click(css(".morning"))
  expect text_of(tab, ".best") == "Your best: 33m 46s"
}

test "a worse result leaves the best alone, and can be tried again" {
  set_time_limit(120s)
  tab = console_with_best(600)
  run_until(tab, "08:00")
  expect text_of(tab, ".best") == "Your best: 10m 00s"
  tab.click("Try again")
  expect text_of(tab, ".morning") == "An ordinary Tuesday" and text_of(tab, ".clock") == "07:00"
}

test "a morning with added trouble doesn't count" {
  set_time_limit(120s)
  tab = console_with_best(3600)
  tab.click("Gust")
  run_until(tab, "08:00")
  expect text_of(tab, ".best") == "Your best: 60m 00s"
  expect tab.is_visible("You added trouble, so this morning doesn't count toward your best.")
}

test "a first result is saved under its own morning alone" {
  set_time_limit(120s)
  tab = console_with_best(3600)
  choose(tab, :windy)
  run_until(tab, "08:00")
  own = reported_wait(tab)
  expect text_of(tab, ".report .best") == "Your best: {own}"
  tab.reload()
  expect listed_bests(tab) == ["60m 00s", own, "", ""]
}

test "two tabs that finish different mornings together keep both bests" {
  set_time_limit(120s)
  (market, worst) = (open_console(), open_console())
  choose(market, :market)
  choose(worst, :worst)
  market.click("Start the rush")
  worst.click("Start the rush")
  wait(61s)
  expected = ["", "", reported_wait(market), reported_wait(worst)]
  expect expected[2] != expected[3] and listed_bests(open_console()) == expected
}

// These names are in people's browsers, so renaming a morning would lose its best.
test "each morning shows the best that was saved under its name" {
  tab = open_console()
  tab.store(:local, "bests", `{"waits":{"worst":4,"market":3,"windy":2,"ordinary":1}}`)
  expect listed_bests(tab) == ["1s", "2s", "3s", "4s"]
}

test "saved bests that can't be read show as none" {
  tab = open_console()
  tab.store(:local, "bests", each("nonsense", `{"waits":{"ordinary":-5}}`))
  tab.reload()
  expect listed_bests(tab) == ["", "", "", ""]
}

test "a saved best that isn't valid costs no other, before my next result or after it" {
  set_time_limit(120s)
  tab = open_console()
  tab.store(
    :local,
    "bests",
    "\{\"waits\":\{\"market\":900,\"windy\":{each("-1", `"soon"`, "null")}}}",
  )
  tab.reload()
  expect listed_bests(tab) == ["", "", "15m 00s", ""]
  speed_up(tab)
  run_until(tab, "08:00")
  tab.reload()
  expect listed_bests(tab) == ["33m 46s", "", "15m 00s", ""]
}

type Damage =
  | negative
  | fraction
  | too_large
  | text
  | null
  | list
  | object
  | half_a_character
  | deep

type Entry = missing | valid(u16) | damaged(Damage) | damaged_twice(Damage)

fn damaged_text(damage: Damage) -> Text {
  match damage {
    :negative => "-1"
    :fraction => "0.5"
    :too_large => "1e999"
    :text => `"900"`
    :null => "null"
    :list => "[900]"
    :object => `{"market":1,"market":2}`
    :half_a_character => `"\ud800"`
    :deep => "[".repeat(500) + "]".repeat(500)
  }
}

fn members_for(name: Str, entry: Entry) -> List<Text> {
  match entry {
    :missing => []
    :valid(seconds) => ["\"{name}\":{seconds}"]
    :damaged(damage) => ["\"{name}\":{damaged_text(damage)}"]
    :damaged_twice(damage) => List.filled(2, "\"{name}\":{damaged_text(damage)}")
  }
}

test "a damaged best that repeats a name costs no other, and a repeated best keeps its lowest" {
  tab = open_console()
  tab.store(:local, "bests", `{"waits":{"windy":{"a":1,"a":2},"market":0,"worst":5,"worst":7}}`)
  tab.reload()
  expect listed_bests(tab) == ["", "", "0s", "5s"]
}

test "each valid best is listed, whatever is saved beside it" (entries: [Entry; 5]) {
  set_time_limit(120s)
  names = ["ordinary", "windy", "market", "worst", "holiday"]
  members = List.filled_by(5, at => members_for(names[at], entries[at])).flat_map(it => it)
  tab = open_blank_tab()
  tab.store(:local, "bests", "\{\"waits\":\{{members.join(",")}}}")
  tab.visit("/")
  expect listed_bests(tab)
    == entries[..4].map(entry => if entry is :valid(seconds) { wait_text(seconds) } else { "" })
}

test "a morning that's left early doesn't count" {
  tab = open_console()
  run_until(tab, "07:02")
  choose(tab, :windy)
  tab.click("Leave")
  expect listed_bests(tab) == ["", "", "", ""]
}

const used_autopilot = "You used the autopilot, so this morning doesn't count toward your best."

test "switching the autopilot on and off while paused counts, but a morning on it doesn't" {
  set_time_limit(180s)
  tab = open_console()
  set_my_five(tab)
  for _ in 0..2 { tab.press("a") }
  run_until(tab, "07:30")
  for _ in 0..2 { tab.press("a") }
  run_until(tab, "08:00")
  expect reported_wait(tab) == "18m 40s" and text_of(tab, ".best") == "Your best: 18m 40s"

  // Switching it on afterward doesn't change what the report says.
  tab.click("Look at the line")
  tab.click("Autopilot")
  tab.click("See the report")
  expect not tab.is_visible(used_autopilot)

  tab.click("Try again")
  run_until(tab, "07:14")
  tab.press("s")
  run_until(tab, "08:00")
  expect reported_wait(tab) == "16m 48s" and text_of(tab, ".best") == "Your best: 18m 40s"
  expect tab.is_visible(used_autopilot)
  tab.click("Look at the line")
  tab.click("Autopilot")
  expect shown_pattern(tab) == my_five
}

test "a minute on autopilot rules out that morning, but not the next try" {
  set_time_limit(180s)
  tab = open_console()
  tab.click("Autopilot")
  run_until(tab, "07:01")
  tab.click("Autopilot")
  run_until(tab, "08:00")
  expect reported_wait(tab) == "33m 46s" and text_of(tab, ".best") == ""
  expect tab.is_visible(used_autopilot)
  tab.click("Try again")
  run_until(tab, "08:00")
  expect text_of(tab, ".best") == "Your best: 33m 46s" and not tab.is_visible(used_autopilot)
}

test "with added trouble and the autopilot too, the report mentions only the trouble" {
  set_time_limit(120s)
  tab = open_console()
  tab.click("Autopilot")
  tab.click("Gust")
  run_until(tab, "08:00")
  expect tab.is_visible("You added trouble, so this morning doesn't count toward your best.")
  expect not tab.is_visible(used_autopilot) and text_of(tab, ".best") == ""
}
