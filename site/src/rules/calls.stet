// The controller's calls for one cabin. A call lasts until its cabin gets to the station.
import ./rope { CabinNumber, Rope }
import ./stations { Midway, Station }

pub type Calls {
  // The stations whose calls have no cabin yet, in the order that they were made.
  pub readonly waiting: List<Station> = [],
  pub readonly on_its_way: Map<Station, CabinNumber> = Map(),
}

pub fn Calls.new() -> Calls { Calls {} }

pub fn Calls.has(self, station: Station) -> Bool {
  @waiting.has(station) or @on_its_way.has(station)
}

pub fn Calls.is_empty(self) -> Bool { @waiting.is_empty() and @on_its_way.is_empty() }

// A call that has no cabin goes to the back of those that are waiting.
pub fn Calls.add(edit self, station: Midway, cabin: CabinNumber?) {
  require not @has(station)

  if cabin is some(number) { @on_its_way[station] = number } else { @waiting.push(station) }
}

// Gives this cabin to the call that has waited longest, if there is one, and returns its station.
pub fn Calls.answer_next(edit self, cabin: CabinNumber) -> Station? {
  if @waiting.is_empty() { return none }
  station = @waiting.remove(0)
  @on_its_way[station] = cabin
  station
}

pub fn Calls.end_arrived(edit self, rope: Rope) {
  @on_its_way.retain((station, cabin) => rope.position(cabin) != station.meters)
}
