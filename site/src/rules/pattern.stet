// The repeating pattern that the controller sets. Each of its cabins is for one station. A cabin
// that's for the top station is an ordinary open one, and the rest are reserved.
import json { Json }
import ./stations { Origin, Station, origins }

pub const longest = 12

pub type Pattern { pub readonly cabins: List<Origin> } where 1 <= cabins.size <= longest
pub Pattern is Json

pub fn Pattern.new(take cabins: List<Origin>) -> Pattern {
  require 1 <= cabins.size <= longest

  Pattern { cabins }
}

// One cabin would do, but eight leave the controller some to reserve.
pub const all_open = Pattern(List.filled(8, origins[0]))

// The reservation of the cabin that leaves the top as this departure. It goes by the rope's own
// count, so that a pattern that's changed often doesn't keep starting over from its first cabin.
pub fn Pattern.reservation(self, departure: Int) -> Station? {
  claim result != :wayra and (result else :wayra) == @cabins[departure.floor_mod(@cabins.size)]

  station = @cabins[@place_of(departure)]
  if station == :wayra { none } else { station }
}

pub fn Pattern.place_of(self, departure: Int) -> Int { departure.floor_mod(@cabins.size) }

pub fn Pattern.count_for(self, station: Station) -> Int { @cabins.count(it => it == station) }

pub fn Pattern.reserved(self) -> Int { @cabins.size - @count_for(:wayra) }

pub fn Pattern.can_grow(self) -> Bool { @cabins.size < longest }

pub fn Pattern.can_shrink(self) -> Bool { @cabins.size > 1 }

pub fn Pattern.grow(edit self) {
  if @can_grow() { @cabins.push(:wayra) }
}

pub fn Pattern.shrink(edit self) {
  if @can_shrink() { @cabins.truncate(@cabins.size - 1) }
}

pub fn Pattern.open_all(edit self) { @cabins.fill(:wayra) }

// Gives one cabin to the next station down, or opens it again after the last.
pub fn Pattern.cycle(edit self, place: Int) {
  @cabins[place] = origins[(Int(@cabins[place]) + 1) % origins.size]
}

// What the controller can do to a pattern, whether it's their own or a timetable's.
pub type Change = cycle(place: Int) | grow | shrink | open_all

pub fn Pattern.apply(edit self, change: Change) {
  match change {
    :cycle(place) => @cycle(place)
    :grow => @grow()
    :shrink => @shrink()
    :open_all => @open_all()
  }
}

test "a pattern repeats" {
  pattern = Pattern([:wayra, :qhatu, :gradas])
  expected: List<Station?> = [none, :qhatu, :gradas, none, :qhatu]
  expect List.filled_by(5, departure => pattern.reservation(departure)) == expected
}

test "a pattern has from one to twelve cabins" {
  var pattern = copy all_open
  for _ in 0..20 { pattern.grow() }
  expect pattern.cabins.size == 12
  for _ in 0..20 { pattern.shrink() }
  expect pattern.cabins.size == 1
}

test "a cabin is added or removed at the end" {
  var pattern = Pattern([:mirador, :qhatu, :gradas])
  pattern.shrink()
  pattern.grow()
  expect pattern.cabins == [:mirador, :qhatu, :wayra]
}
