// Suggests a pattern from the queues as they stand. It knows nothing of who is still to come.
import ./clock { minute }
import ./line { Line }
import ./pattern { Pattern, all_open }
import ./stations { Origin, origins }

const pattern_size = 10

// A wait that's shorter than this isn't worth an empty cabin by itself.
const patience = 3 * minute

// An open cabin can serve any station, so the top starts with this much need. That keeps every
// cabin open until a midway station has about a cabinful waiting, or a few who have waited long.
const head_start = 200 * minute

pub fn suggest(line: Line, now: Int) -> Pattern {
  // The top is never shut out, and no cabin is reserved for a platform with nobody on it.
  claim result.cabins.has(:wayra)
  claim every station in result.cabins {
    station == :wayra or not line.platform(station).queue.is_empty()
  }

  // Whoever has waited longest isn't forgotten because their queue is short.
  claim every station in origins {
    wait = line.platform(station).longest_wait(now)
    wait < 3 * 60 or any served in result.cabins { line.platform(served).longest_wait(now) >= wait }
  }

  cabins = share_out(line, now)
  prove every at in cabins { at == :wayra or not line.platform(at).queue.is_empty() }
  if cabins.all(station => station == :wayra) { all_open } else { Pattern(spread(cabins)) }
}

// Shares the cabins in proportion to need, as Sainte-Laguë's method shares seats in a parliament.
fn share_out(line: Line, now: Int) -> List<Origin> {
  var cabins: List<Origin> = [:wayra]
  overdue = origins.filter(station => line.platform(station).longest_wait(now) >= patience)
  if overdue.max_by(it => line.platform(it).longest_wait(now)) is some(station) {
    cabins.push(station)
  }

  asking = origins.filter(it => it == :wayra or not line.platform(it).queue.is_empty())
  while cabins.size < pattern_size {
    neediest = asking.max_by(it => need(line, now, it) / (2 * cabins.count(own => own == it) + 1))
    cabins.push(neediest else panic("the top always asks"))
  }

  cabins
}

// The time that a queue will have waited, all told, a minute from now. Looking ahead makes a crowd
// count as soon as it arrives.
fn need(line: Line, now: Int, station: Origin) -> Int {
  waited = line.platform(station).queue.sum(rider => now + minute - rider.joined)
  if station == :wayra { waited + head_start } else { waited }
}

// Spaces each station's cabins evenly through the pattern. In a tie, the higher station goes first.
fn spread(cabins: [Origin]) -> List<Origin> {
  claim is_permutation(result, cabins)

  places = List.filled_by(cabins.size, at => (ideal_place(cabins, at), cabins[at]))
  places.sorted_by(it => (it.0, it.1.meters)).map(it => it.1)
}

// As a fraction of the pattern. A station's two cabins belong a quarter and three quarters along.
fn ideal_place(cabins: [Origin], at: Int) -> F64 {
  earlier = cabins[..at].count(it => it == cabins[at])
  (F64(earlier) + 0.5) / F64(cabins.count(it => it == cabins[at]))
}
