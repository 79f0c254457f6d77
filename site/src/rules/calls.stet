// The controller's calls for one cabin. A call lasts until its cabin gets to the station.
import ./rope { CabinNumber, Rope }
import ./stations { Midway, Station }

pub type Calls {
  // The stations whose calls have no cabin yet, in the order that they were made.
  pub readonly waiting: List<Station> = [],
  pub readonly on_its_way: Map<Station, CabinNumber> = Map(),
}
  // A station has one call at a time, and only a midway station has any.
  claim every later in 0..@waiting.size {
    every earlier in 0..later { @waiting[earlier] != @waiting[later] }
  }
  claim every station in @waiting {
    not @on_its_way.has(station) and station != :wayra and station != :centro
  }

pub fn Calls.new() -> Calls { Calls {} }

pub fn Calls.has(self, station: Station) -> Bool {
  @waiting.has(station) or @on_its_way.has(station)
}

pub fn Calls.is_empty(self) -> Bool { @waiting.is_empty() and @on_its_way.is_empty() }

// A call that has no cabin goes to the back of those that are waiting.
pub fn Calls.add(edit self, station: Midway, cabin: CabinNumber?) {
  proved require not @has(station)

  if cabin is some(number) { @on_its_way[station] = number } else { @waiting.push(station) }
}

// Returns the reservation of a cabin that's leaving the top. If the pattern has none for it, it
// goes to the call that has waited longest.
pub fn Calls.offer(edit self, cabin: CabinNumber, from_pattern: Station?) -> Station? {
  spec answered = if from_pattern is none { (old @waiting).first() } else { none }
  claim result == if from_pattern is none { answered } else { from_pattern }
  claim @waiting == (old @waiting)[if answered is none { 0 } else { 1 }..]
  claim every station: Station {
    @on_its_way.get(station)
      == if answered == station { some(cabin) } else { (old @on_its_way).get(station) }
  }

  if from_pattern is not none or @waiting.is_empty() { return from_pattern }
  station = @waiting.remove(0)
  @on_its_way[station] = cabin
  station
}

pub fn Calls.end_arrived(edit self, rope: Rope) {
  claim @waiting == old @waiting
  claim every station: Station {
    cabin = (old @on_its_way).get(station)
    has_arrived = cabin is some(number) and rope.place(number) == station.meters
    @on_its_way.get(station) == if has_arrived { none } else { cabin }
  }

  @on_its_way.retain((station, cabin) => rope.position(cabin) != station.meters)
}
