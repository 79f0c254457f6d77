// Who may get into a cabin, and who gets out.
import ./promised
import ./stations { Station }

pub const seats = 10

// `joined` is when they joined the queue, in seconds since midnight.
pub data Rider { from: Station, to: Station, joined: Int, uses_wheelchair: Bool = false }
  where from.is_above(to)

pub type Cabin { pub readonly riders: List<Rider> = [], pub readonly reserved_for: Station? = none }
  claim @riders.size <= promised.seats
  // A cabin that's reserved for a station has nobody who would still be aboard there.
  claim if @reserved_for is some(station) {
    every rider in @riders { rider.to.meters <= station.meters }
  }

pub fn Cabin.new(reserved_for: Station? = none) -> Cabin { Cabin { reserved_for } }

// A reservation shuts out just those who would still be aboard at its station.
pub spec fn allows(reserved_for: Station?, rider: Rider) -> Bool {
  station = reserved_for else return true
  rider.to.meters <= station.meters
}

// Those who get in are the first in line whom the reservation allows, and as many as will fit.
pub spec fn first_in_line(queue: [Rider], reserved_for: Station?, room: Int) -> [Rider] {
  allowed = queue.filter(rider => allows(reserved_for, rider))
  allowed[..min(allowed.size, max(room, 0))]
}

// Everyone else stays, in the same order.
pub spec fn passed_by(queue: [Rider], reserved_for: Station?, room: Int) -> [Rider] {
  last = queue.last() else return []
  ahead = queue[..queue.size - 1]
  gets_in = allows(reserved_for, last) and ahead.count(rider => allows(reserved_for, rider)) < room
  passed_by(ahead, reserved_for, room) + if gets_in { [] } else { [last] }
}

pub fn Cabin.admits(self, rider: Rider) -> Bool {
  claim result == allows(@reserved_for, rider)

  if @reserved_for is some(station) { not station.is_above(rider.to) } else { true }
}

// A call needs an open cabin with a free seat. Like any reserved cabin, it also has to have nobody
// who would still be aboard at its station.
pub fn Cabin.can_be_called_to(self, station: Station) -> Bool {
  @reserved_for is none
    and @riders.size < seats
    and @riders.all(rider => not station.is_above(rider.to))
}

pub fn Cabin.reserve(edit self, station: Station) {
  proved require @can_be_called_to(station)

  @reserved_for = station
}

// Lets out the riders whose stop this is, and returns how many they were. A reservation lasts until
// the cabin gets to its station.
pub fn Cabin.arrive(edit self, station: Station) -> Int {
  claim @riders == old @riders.filter(rider => rider.to != station)
  claim result == old @riders.count(rider => rider.to == station)
  claim @reserved_for == if old @reserved_for == station { none } else { old @reserved_for }

  before = @riders.size
  @riders.retain(rider => rider.to != station)
  if @reserved_for == station { @reserved_for = none }
  before - @riders.size
}

// Takes riders from the queue, and returns those who got in.
pub fn Cabin.board(edit self, edit queue: List<Rider>) -> List<Rider> {
  spec room = seats - old @riders.size
  claim result == first_in_line(old queue, @reserved_for, room)
  claim queue == passed_by(old queue, @reserved_for, room)
  claim @riders == old @riders + result and @reserved_for == old @reserved_for
  claim is_permutation(old queue, result + queue)

  // Nobody watches a seat go by that they could have had.
  claim @riders.size == promised.seats or every rider in queue { not allows(@reserved_for, rider) }

  var boarded = List<Rider>(), left_behind = List<Rider>()
  for rider in queue {
    if @riders.size + boarded.size < seats and @admits(rider) {
      boarded.push(rider)
    } else {
      left_behind.push(rider)
    }
  }

  @riders.extend(boarded)
  queue = left_behind
  boarded
}
