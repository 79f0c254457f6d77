import json
import test_tabs { BoundingBox, BrowserTab, css, open_blank_tab, open_tab, role, wait }
import ./diagram/layout
import ./rules/mornings { Morning }

pub fn open_console(browser: Str = "tab") -> BrowserTab {
  tab = open_tab("/", browser: browser)
  speed_up(tab)
  tab
}

// This is a fresh load on a screen of that size, so it's at the usual pace.
pub fn open_at(width: Int, height: Int, has_touch: Bool = false) -> BrowserTab {
  tab = open_blank_tab()
  if has_touch { tab.add_touch_screen() }
  tab.resize(width, height)
  tab.visit("/")
  tab
}

// At four frames a second and the fastest pace, each frame is 15 seconds on the line.
pub fn speed_up(tab: BrowserTab) {
  tab.set_frame_rate(4)
  tab.click("60×")
}

// How far down the page has been scrolled.
pub fn scrolled(tab: BrowserTab) -> F64 { -tab.bounding_box(css(".console")).y }

// These are measured from the top of the page, so scrolling doesn't change them.
pub fn boxes_on_page(tab: BrowserTab, target: Str) -> List<BoundingBox> {
  offset = scrolled(tab)
  tab.bounding_boxes(target).map(box => BoundingBox { ..box, y: box.y + offset })
}

pub fn text_of(tab: BrowserTab, selector: Str) -> Text { tab.texts(css(selector)).join(" | ") }

pub fn choose(tab: BrowserTab, morning: Morning) {
  tab.click(css(".morning"))
  tab.click(css("[aria-label='{morning.label}']"))
}

pub fn shown_pattern(tab: BrowserTab) -> List<Text> { tab.texts(css(".pattern .cabins small")) }

pub const my_five: List<Text> = ["Open", "Mirador", "Open", "Qhatu", "Open"]

// This starts from eight open cabins.
pub fn set_my_five(tab: BrowserTab) {
  for _ in 0..3 { tab.click(role(:button, "Remove the last cabin")) }
  for cabin in ["2: Open", "4: Open", "4: Mirador"] { tab.click("Cabin {cabin}") }
}

pub const eight_open: List<Text> = List.filled(8, "Open")

// Each row as its time and its cabins, as in "07:40 Open Mirador Open".
pub fn shown_rows(tab: BrowserTab) -> List<Text> {
  times = tab.texts(css(".rows time"))
  List.filled_by(times.size, at => {
    row_text(times[at], tab.texts(css(".rows > :nth-child({at + 1}) .cabins small")))
  })
}

pub fn row_text(time: Str, cabins: [Text]) -> Text { "{time} {cabins.join(" ")}" }

pub fn row_times(tab: BrowserTab) -> Text { text_of(tab, ".rows time") }

pub fn add_row(tab: BrowserTab, time: Str) {
  tab.click(role(:button, "Add a row"))
  tab.type(css(".time-form input"), time)
  tab.press("enter")
}

pub fn move_row(tab: BrowserTab, from: Str, to: Str) {
  tab.click(role(:button, "Move the {from} row"))
  tab.type(css(".time-form input"), to)
  tab.press("enter")
}

// This can shorten a row, but not lengthen it.
pub fn set_row(tab: BrowserTab, time: Str, cabins: [Text]) {
  names: List<Text> = ["Open", "Mirador", "Qhatu", "Gradas"]
  row = shown_rows(tab).first_where(it => it.starts_with(time)) else panic("there's no such row")
  shown = row.split(' ').list()[1..]
  for _ in cabins.size..shown.size { tab.click(role(:button, "Remove the last cabin at {time}")) }
  for place, wanted in cabins {
    var at = names.find(shown[place]) else panic("that isn't a cabin")
    while names[at % 4] != wanted {
      tab.click(role(:button, "Cabin {place + 1} at {time}: {names[at % 4]}"))
      at += 1
    }
  }
}

pub fn is_asking(tab: BrowserTab) -> Bool { tab.count(css("dialog.confirm")) == 1 }

// These answer either question about replacing a timetable.
pub fn agree(tab: BrowserTab) { tab.click(css("dialog.confirm button", text: "Replace it")) }

pub fn decline(tab: BrowserTab) { tab.click(css("dialog.confirm button", text: "Cancel")) }

pub fn keep_as_timetable(tab: BrowserTab) {
  tab.click("Keep as timetable")
  agree(tab)
}

pub const two_for_gradas: List<Text> = ["Open", "Gradas", "Open", "Gradas", "Open"]

pub const my_plan: List<Text> = [
  "07:00 Open Open Open Open Open Open Open Open",
  "07:04 Open Mirador Open Qhatu Open",
  "07:30 Open Gradas Open Gradas Open",
  "07:40 Open Mirador Open",
]

pub fn write_my_plan(tab: BrowserTab) {
  choose(tab, :windy)
  add_row(tab, "07:04")
  set_row(tab, "07:04", my_five)
  add_row(tab, "07:40")
  set_row(tab, "07:40", ["Open", "Mirador", "Open"])
  add_row(tab, "07:30")
  expect shown_rows(tab)[2] == row_text("07:30", my_five)
  set_row(tab, "07:30", two_for_gradas)
}

pub fn cabin_places(tab: BrowserTab) -> List<Text?> {
  List.filled_by(48, at => tab.attribute(css(".on-rope > :nth-child({at + 1})"), "transform"))
}

// Where 48 cabins belong if they're 60 m apart, and the first is this far round the loop.
pub fn evenly_spaced(first: F64) -> List<Text?> {
  List.filled_by(48, number => {
    place = layout.cabin_placement((first + 60.0 * F64(number)) % 2880.0)
    some("translate({place.grip.pair()}) scale({place.scale.to_fixed(2)})")
  })
}

// Runs the line until the clock shows this time, and pauses it there.
pub fn run_until(tab: BrowserTab, time: Str) {
  minutes = minutes_in(time) - minutes_in(text_of(tab, ".clock"))
  tab.click(css(".run"))
  wait(1s * minutes)
  expect text_of(tab, ".clock") == time
  if tab.is_visible("Pause") { tab.click("Pause") }

  // The report ignores clicks for its first second.
  if time == "08:00" { wait(1s) }
}

fn minutes_in(time: Str) -> Int {
  digits = time.replace(":", "").to_int() else panic("that isn't a time")
  digits / 100 * 60 + digits % 100
}

// Reads a wait such as "12m 05s" or "40s".
pub fn seconds_in(text: Str) -> Int {
  text.split(' ').list().sum(part => {
    number = part[..part.size - 1].to_int() else panic("that isn't a wait")
    if part.ends_with("m") { number * 60 } else { number }
  })
}

// How many cabins are on each line, from the top down.
pub fn cabins_on_each_line(tab: BrowserTab, editor: Str) -> List<Int> {
  var counts = Map<Int, Int>()
  for box in tab.bounding_boxes(css("{editor} .cabins button")) {
    counts.get_or_insert(box.y.to_int() else panic("that isn't a place"), 0) += 1
  }

  counts.values()
}

pub fn reported_wait(tab: BrowserTab) -> Text {
  text_of(tab, ".report h2").strip_prefix("The longest wait was ") else panic("there's no report")
}

// The report's column of each station's longest wait.
pub fn longest_by_station(tab: BrowserTab) -> Text {
  text_of(tab, ".report tbody tr > :nth-child(4)")
}

// The longest wait, the riders still waiting, the reserved cabins and the unused seats.
pub fn reported(tab: BrowserTab) -> List<Text> {
  sentences = tab.texts(css(".report .left, .report .reservations")).join(" ")
  [reported_wait(tab)] + sentences.split(' ').list().filter_map(word => {
    number = try word.strip_suffix(".")
    (try number.replace(",", "").to_int()).with_commas()
  })
}

// The same four figures, from the rehearsal that's shown.
pub fn rehearsed(tab: BrowserTab) -> List<Text> {
  tab.texts(css(".rehearsal dl > :not(.at-station) dd"))
}

// These names are in people's browsers. Each row starts so many seconds after 07:00, and the rows
// take the patterns in turn.
pub fn saved_timetable(starts: [Int], patterns: [List<Text>]) -> Text {
  rows = List.filled_by(starts.size, at => {
    cabins = patterns[at % patterns.size]
    json.fill(`{"from":?,"pattern":{"cabins":?}}`, 25200 + starts[at], cabins)
  })

  "\{\"rows\":[{rows.join(",")}]}"
}
