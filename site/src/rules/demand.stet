// Who turns up, where and when. A morning has a fixed seed, so it's the same each time it's played.
import math { pi }
import random
import ./cabin { Rider }
import ./clock { minute, rush_start }
import ./mornings { Morning }
import ./stations { Origin, Station, origins }

// The Turquesa line meets this one here.
pub const interchange: Origin = :qhatu

const wheelchair_share = 0.0012

table peak_riders_a_minute(station: Station) -> F64 {
  :wayra   => 52.0
  :mirador => 9.0
  :qhatu   => 6.0
  :gradas  => 10.0
  :centro  => 0.0
}

// How strongly a station draws riders from those above it.
table pull(station: Station) -> F64 {
  :wayra   => 0.0
  :mirador => 4.0
  :qhatu   => 8.0
  :gradas  => 8.0
  :centro  => 80.0
}

pub type Demand { morning: Morning, rng: random.Rng }

pub fn Demand.new(morning: Morning) -> Demand { Demand { morning, rng: random.new(Int(morning)) } }

// The riders who join a queue in the second that ends at `now`.
pub fn Demand.arrivals(edit self, now: Int) -> List<Rider> {
  var riders = List<Rider>()
  for station in origins {
    a_minute = peak_riders_a_minute(station) * busyness(now) * @morning.demand
    if @rng.chance(a_minute / F64(minute)) {
      uses_wheelchair = @rng.chance(wheelchair_share)
      riders.push(Rider { ..@rider(station, now), uses_wheelchair })
    }
  }

  for crowd in @morning.crowds() {
    if crowd.time == now { riders.append(@crowd(crowd.riders, now)) }
  }

  riders
}

// This has random numbers of its own, since using up the morning's would change who comes later.
pub fn Demand.added_crowd(self, size: Int, now: Int) -> List<Rider> {
  var spare = Demand { ..self, rng: random.new(now) }
  spare.crowd(size, now)
}

fn Demand.crowd(edit self, size: Int, now: Int) -> List<Rider> {
  List.filled_by(size, _ => @rider(interchange, now))
}

fn Demand.rider(edit self, from: Origin, now: Int) -> Rider {
  pulls = Station.all.map(to => if from.is_above(to) { pull(to) } else { 0.0 })
  choice = @rng.weighted(pulls) else panic("Centro is below every origin")
  Rider { from, to: Station.all[choice], joined: now }
}

// This rises to 1 at a quarter past seven, and falls away in time for a well-run line to clear.
fn busyness(now: Int) -> F64 {
  minutes_from_peak = F64(now - rush_start) / F64(minute) - 15.0
  0.59 + 0.41 * (minutes_from_peak / 44.0 * pi).cos()
}
