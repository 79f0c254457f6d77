// The rope is one loop, which runs down the hill and back up. A cabin has no position of its own,
// only a place on the rope, so there's no way for one to move without the rest.
import ./promised
import ./stations { Station }

pub const cabin_count = 48
pub const spacing = 60
pub const length = cabin_count * spacing

// The bottom station is halfway round, and a cabin reaches every station at the same moment.
claim Station.centro.meters * 2 == length
claim every station: Station { station.meters % spacing == 0 }

pub type CabinNumber = Int where 0 <= it < cabin_count

// `speed` is the fastest that the rope may run, in meters a second.
pub table Wind | label: Str     | speed: Int {
  calm         | "Calm"         | 5
  breeze       | "Stiff breeze" | 4
  strong       | "Strong wind"  | 3
  gale         | "Gale"         | 2
}

// More wind always means a slower rope, but wind alone never stops it.
claim every wind: Wind {
  wind.speed > 0 and every worse: Wind {
    if Int(worse) > Int(wind) { worse.speed < wind.speed }
  }
}

pub type Rope { pub readonly meters_run: Int = 0, pub readonly seconds_paused: Int = 0 }
  claim @meters_run >= 0 and @seconds_paused >= 0

pub fn Rope.new() -> Rope { Rope {} }

// How far round the loop a cabin is, in meters from the top station.
pub fn Rope.position(self, cabin: CabinNumber) -> Int {
  claim 0 <= result < length and result == @place(cabin)

  (@meters_run + cabin * spacing) % length
}

// The same for claims. It can't overflow, and goes by the promised figures and not the code's.
pub spec fn Rope.place(self, cabin: Int) -> Int {
  (@meters_run + cabin * promised.spacing) % promised.rope_length
}

pub fn Rope.is_paused(self) -> Bool { @seconds_paused > 0 }

pub fn Rope.is_at_stations(self) -> Bool { @meters_run % spacing == 0 }

// How many cabins have come round to the top station.
pub fn Rope.departures(self) -> Int { @meters_run / spacing }

// The cabin that came round to the top station last.
pub fn Rope.last_departed(self) -> CabinNumber {
  claim @place(result) == @meters_run % promised.spacing

  (-@departures()).floor_mod(cabin_count)
}

// How far the rope will run in the next second. It never runs a cabin through a station.
pub fn Rope.next_move(self, wind: Wind) -> Int {
  claim 0 <= result <= wind.speed
  claim (result == 0) == (@seconds_paused > 0)
  claim result == 0 or result == wind.speed or (@meters_run + result) % promised.spacing == 0

  if @is_paused() { 0 } else { min(wind.speed, spacing - @meters_run % spacing) }
}

// Lets one second pass, and returns true if that brought cabins into the stations.
pub fn Rope.run(edit self, wind: Wind) -> Bool {
  claim @meters_run == old @meters_run + old @next_move(wind)
  claim @seconds_paused == max(old @seconds_paused - 1, 0)
  claim result == (@is_at_stations() and not old @is_paused())

  if @is_paused() {
    @seconds_paused -= 1
    return false
  }

  @meters_run += @next_move(wind)
  @is_at_stations()
}

pub fn Rope.pause(edit self, seconds: Size) { @seconds_paused = seconds }

// Each cabin is always exactly one spacing behind the next, all the way round the loop.
pub proof fn keeps_order_and_spacing(rope: Rope, cabin: CabinNumber) {
  claim rope.place((cabin + 1) % cabin_count) == (rope.place(cabin) + spacing) % length
}

// When cabins come into the stations, no station is left without one.
pub proof fn reaches_every_station(rope: Rope, station: Station) {
  require rope.meters_run % promised.spacing == 0

  spec cabin =
    (station.meters / promised.spacing - rope.meters_run / promised.spacing).floor_mod(cabin_count)
  claim rope.place(cabin) == station.meters
}
