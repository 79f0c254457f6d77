import test_tabs { css, role }
import ../helpers { cabins_on_each_line, open_console, run_until, text_of }

with test_tabs

test "pressing a cabin takes it through each midway station, and then opens it again" {
  tab = open_console()
  for use in ["Open", "Mirador", "Qhatu"] { tab.click("Cabin 2: {use}") }
  tab.click("Cabin 4: Open")
  tab.click("Cabin 5: Open")
  expect text_of(tab, ".pattern .summary") == "Reserves 3 in every 8: 2 for Mirador, 1 for Gradas."
  tab.click("Cabin 2: Gradas")
  expect text_of(tab, ".pattern .summary") == "Reserves 2 in every 8: 2 for Mirador."
  tab.click("Open all")
  expect text_of(tab, ".pattern .summary") == "Every cabin is open to riders at the top."
  expect tab.count(css(".pattern .cabins button")) == 8
}

test "a pattern has one to twelve cabins, and one that shuts out the top gets a warning" {
  tab = open_console()
  for _ in 0..4 { tab.click("Add a cabin") }
  expect tab.is_disabled("Add a cabin")
  for _ in 0..11 { tab.click("Remove the last cabin") }
  expect tab.is_disabled("Remove the last cabin") and not tab.is_visible(role(:alert))
  tab.click("Cabin 1: Open")
  expect tab.has_text(role(:alert), "With no open cabin")
}

test "cabins leave by the pattern, starting with the one that's marked as next" {
  tab = open_console()
  expect tab.name_of(css(".pattern .next")) == "Cabin 8: Open"
  tab.click("Cabin 8: Open")

  // Five cabins leave each minute, and each is six departures from Mirador.
  run_until(tab, "07:01")
  expect tab.count(css(".cabin.for-mirador")) == 1
  expect text_of(tab, ".cabin.for-mirador text").starts_with("M·")
  expect tab.count(css(".cabin.for-mirador circle:not(.for-mirador)")) == 0
  tab.click("Open all")
  expect tab.count(css(".cabin.for-mirador")) == 1
  run_until(tab, "07:02")
  expect tab.count(css(".cabin.for-mirador")) == 0

  // Ten have left, which is once through the pattern and two more.
  expect tab.name_of(css(".pattern .next")) == "Cabin 2: Open"
}

test "opening all of five cabins leaves five" {
  tab = open_console()
  for _ in 0..3 { tab.click("Remove the last cabin") }
  tab.click("Cabin 2: Open")
  tab.click("Open all")
  expect text_of(tab, ".pattern .cabins small") == "Open | Open | Open | Open | Open"
}

type Edit = add | remove | press(u8) | open_all
type Edits = List<Edit> where it.size <= 8

test "each edit changes just what it says, and keeps the rest of the pattern" (edits: Edits) {
  set_time_limit(180s)
  names = ["Open", "Mirador", "Qhatu", "Gradas"]
  tab = open_console()
  var presses = List.filled(8, 0)
  for step in edits {
    match step {
      :add if presses.size < 12 => {
        tab.click(role(:button, "Add a cabin"))
        presses.push(0)
      }
      :remove if presses.size > 1 => {
        tab.click(role(:button, "Remove the last cabin"))
        _ = presses.pop()
      }
      :add | :remove => continue
      :press(number) => {
        place = Int(number) % presses.size
        tab.click("Cabin {place + 1}: {names[presses[place] % 4]}")
        presses[place] += 1
      }
      :open_all => {
        tab.press("o")
        presses.fill(0)
      }
    }

    expect tab.texts(css(".pattern .cabins small")) == presses.map(count => "{names[count % 4]}")
  }
}

test "cabins that don't fit on one line are shared evenly between the lines" {
  set_time_limit(180s)
  tab = open_console()
  tab.resize(390, 800)
  expect cabins_on_each_line(tab, ".pattern") == [4, 4]
  for _ in 0..4 { tab.click("Add a cabin") }
  for size in reverse 5..=12 {
    for (width, room) in [(320, 5), (360, 6), (390, 7), (430, 8), (1280, 12)] {
      tab.resize(width, 800)
      lines = cabins_on_each_line(tab, ".pattern")
      expect lines.size == size.ceil_div(room) and lines.sum() == size
      expect lines.all(one => lines.all(other => one - other <= 1))
    }

    tab.click("Remove the last cabin")
  }
}
