// The whole line: the rope, its cabins and the platforms, moved on a second at a time.
import ./cabin { Cabin, Rider, first_in_line, passed_by, seats }
import ./calls { Calls }
import ./pattern { Pattern }
import ./platform { Platform, joined_by }
import ./rope { CabinNumber, Rope, Wind, cabin_count }
import ./stations { Midway, Station, station_at }

pub const wheelchair_pause = 30

pub type Line {
  pub readonly rope: Rope = Rope(),
  pub readonly cabins: List<Cabin> = List.filled(cabin_count, Cabin()),
  platforms: List<Platform> = List.filled(Station.all.size, Platform()),
  pub readonly entered: Int = 0,
  pub readonly finished: Int = 0,
  pub readonly calls: Calls = Calls(),
  // How many cabins have been reserved, and the seats that their own stations left empty.
  pub readonly reserved_cabins: Int = 0,
  pub readonly unused_seats: Int = 0,
  // Where wheelchairs are being loaded, from the top down, for as long as that pauses the rope.
  pub readonly paused_at: List<Station> = [],
}
  claim @cabins.size == cabin_count and @platforms.size == Station.all.size
  claim are_at_their_stations(@platforms)
  // Riders entering always equal those waiting, riding and finished.
  claim @entered == waiting_on(@platforms) + riding_in(@cabins) + @finished
  // Nobody is carried past their stop, and no reservation outlasts its station.
  claim every number in 0..cabin_count { is_on_its_way(@cabins[number], @rope.place(number)) }
  // A call that's on its way has a cabin that's reserved for its station.
  claim every station, number in @calls.on_its_way { @cabins[number].reserved_for == station }
  // The rope is never paused without a reason to show, or for longer than one boarding takes.
  claim @paused_at.is_empty() == (@rope.seconds_paused == 0) and @rope.seconds_paused <= 30
  claim every at in 1..@paused_at.size { @paused_at[at - 1].meters < @paused_at[at].meters }

spec fn are_at_their_stations(platforms: [Platform]) -> Bool {
  every at, platform in platforms {
    every rider in platform.queue { Int(rider.from) == at }
  }
}

spec fn is_on_its_way(cabin: Cabin, position: Int) -> Bool {
  (every rider in cabin.riders { rider.from.meters <= position < rider.to.meters })
    and if cabin.reserved_for is some(station) { position < station.meters } else { true }
}

spec fn keeps_reservation(before: Cabin, after: Cabin, position: Int) -> Bool {
  station = before.reserved_for else return true
  position == station.meters or after.reserved_for == station
}

// A cabin that the pattern would leave open goes to the call that has waited longest, if any.
pub spec fn leaves_for(pattern: Pattern, moved: Rope, waiting: [Station]) -> Station? {
  from_pattern = pattern.reservation(moved.meters_run / 60)
  if from_pattern is none { waiting.first() } else { from_pattern }
}

// Only the top station gives a reservation, and a cabin is open again from the one that it was for.
spec fn next_reservation(cabin: Cabin, at: Station, from_top: Station?) -> Station? {
  if at == :wayra { from_top } else if cabin.reserved_for == at { none } else { cabin.reserved_for }
}

// The `answered` call has the cabin at the top, and those whose cabins have got there are over.
spec fn has_served_calls(before: Calls, after: Calls, moved: Rope, answered: Station?) -> Bool {
  after.waiting == before.waiting[if answered is none { 0 } else { 1 }..]
    and every station: Station {
      sent = after.on_its_way.get(station)
      if before.on_its_way.get(station) is some(number) {
        if moved.place(number) == station.meters { sent is none } else { sent == number }
      } else if answered == station {
        sent is some(number) and moved.place(number) == 0
      } else {
        sent is none
      }
    }
}

// At a station, those whose stop it is get out, and then the first in line take the free seats.
spec fn is_served(at: Station, before: Cabin, after: Cabin, queue: [Rider], left: [Rider]) -> Bool {
  opaque
  staying = before.riders.filter(rider => rider.to != at)
  room = 10 - staying.size
  after.riders == staying + first_in_line(queue, after.reserved_for, room)
    and left == passed_by(queue, after.reserved_for, room)
}

// The cabin has a wheelchair user who got in right where it is now.
spec fn has_new_wheelchair(cabin: Cabin, position: Int) -> Bool {
  any rider in cabin.riders { rider.uses_wheelchair and rider.from.meters == position }
}

// One of the first `count` cabins has just taken a wheelchair user at this station.
spec fn took_wheelchair_at(station: Station, cabins: [Cabin], moved: Rope, count: Int) -> Bool {
  any number in 0..count {
    moved.place(number) == station.meters and has_new_wheelchair(cabins[number], station.meters)
  }
}

// How many riders in the first `count` cabins are at their own stop.
spec fn at_their_stops(cabins: [Cabin], moved: Rope, count: Int) -> Int {
  range_list(0, count).sum(number => {
    cabins[number].riders.count(rider => rider.to.meters == moved.place(number))
  })
}

// The seats that are still empty in a cabin that has just boarded at the station it was kept for.
spec fn seats_unused(before: Cabin, after: Cabin, position: Int) -> Int {
  station = before.reserved_for else return 0
  if position == station.meters { 10 - after.riders.size } else { 0 }
}

// These two also cover the first `count` cabins.
spec fn all_seats_unused(before: [Cabin], after: [Cabin], moved: Rope, count: Int) -> Int {
  range_list(0, count)
    .sum(number => seats_unused(before[number], after[number], moved.place(number)))
}

spec fn reserved_at_top(cabins: [Cabin], moved: Rope, count: Int) -> Int {
  range_list(0, count)
    .count(number => moved.place(number) == 0 and cabins[number].reserved_for is not none)
}

spec fn keeps_worst_waits(before: [Platform], after: [Platform], now: Int) -> Bool {
  every at, platform in before {
    every wait: Int {
      after[at].has_had_wait(wait, now) == platform.has_had_wait(wait, now)
    }
  }
}

spec fn waiting_on(platforms: [Platform]) -> Int { platforms.sum(platform => platform.queue.size) }

spec fn riding_in(cabins: [Cabin]) -> Int { cabins.sum(cabin => cabin.riders.size) }

pub fn Line.new() -> Line { Line {} }

pub fn Line.waiting(self) -> Int {
  claim result == waiting_on(@platforms)

  @platforms.sum(platform => platform.queue.size)
}

pub fn Line.riding(self) -> Int {
  claim result == riding_in(@cabins)

  @cabins.sum(cabin => cabin.riders.size)
}

pub fn Line.platform(self, station: Station) -> read Platform { @platforms[Int(station)] }

// The rider has been counted and has joined their own station's queue, and no other has changed.
pub spec fn is_entered_by(before: Line, after: Line, rider: Rider) -> Bool {
  after.entered == before.entered + 1 and every at: Station {
    queue = before.platform(at).queue
    after.platform(at).queue == if at == rider.from { joined_by(queue, rider) } else { queue }
  }
}

pub fn Line.enter(edit self, rider: Rider) {
  claim is_entered_by(old self, self, rider)
  claim identical(self, Line { ..old self, platforms: @platforms, entered: @entered })

  @platforms[Int(rider.from)].join(rider)
  @entered += 1
}

// The cabin is open, is coming down to the station, has a free seat, and will be empty there.
spec fn Line.will_do(self, number: Int, station: Station) -> Bool {
  cabin = @cabins[number]
  cabin.reserved_for is none
    and @rope.place(number) < station.meters
    and cabin.riders.size < 10
    and every rider in cabin.riders { rider.to.meters <= station.meters }
}

// `found` is the nearest cabin that will do, or none if there isn't one.
spec fn Line.is_nearest(self, found: CabinNumber?, station: Station) -> Bool {
  number = found else return every other in 0..cabin_count { not @will_do(other, station) }
  @will_do(number, station) and every other in 0..cabin_count {
    if @will_do(other, station) { @rope.place(other) <= @rope.place(number) }
  }
}

// Reserves the nearest cabin that will do. If there's none, the call waits for one at the top.
pub fn Line.call(edit self, station: Midway) {
  // Whatever else it does, it changes one cabin at most, and never one that's reserved.
  claim every number in 0..cabin_count {
    identical(@cabins[number], old @cabins[number])
      or (old @cabins[number].reserved_for is none
        and @cabins[number].riders == old @cabins[number].riders
        and @calls.on_its_way.get(station) == number)
  }

  claim identical(self, Line {
    ..old self,
    cabins: @cabins,
    calls: @calls,
    reserved_cabins: @reserved_cabins,
  })

  claim every other: Station {
    other == station or @calls.on_its_way.get(other) == (old @calls.on_its_way).get(other)
  }

  claim if old @calls.has(station) {
    identical(self, old self)
  } else if @calls.on_its_way.get(station) is some(number) {
    (old self).is_nearest(number, station)
      and @calls.waiting == old @calls.waiting
      and @reserved_cabins == old @reserved_cabins + 1
  } else {
    (old self).is_nearest(none, station)
      and @calls.waiting == old @calls.waiting + [station]
      and @reserved_cabins == old @reserved_cabins
  }

  if @calls.has(station) { return }
  nearest = @nearest_to_call(station)
  @calls.add(station, nearest)
  number = nearest else return
  @cabins[number].reserve(station)
  @reserved_cabins += 1
}

fn Line.nearest_to_call(self, station: Station) -> CabinNumber? {
  claim @is_nearest(result, station)

  var nearest: CabinNumber? = none, lowest = -1
  for number, cabin in @cabins {
    invariant if nearest is some(found) {
      @will_do(found, station) and lowest == @rope.place(found)
    } else {
      lowest == -1
    }

    invariant every done in 0..number {
      if @will_do(done, station) { @rope.place(done) <= lowest }
    }

    position = @rope.position(number)
    if lowest < position < station.meters and cabin.can_be_called_to(station) {
      (nearest, lowest) = (number, position)
    }
  }

  nearest
}

// Lets the second that ends at `now` pass.
pub fn Line.run(edit self, now: Int, wind: Wind, pattern: Pattern) {
  // Every cabin moves by the same distance, and so they all stop together.
  spec distance = old @rope.next_move(wind)
  claim @rope.meters_run == old @rope.meters_run + distance
  claim every number in 0..cabin_count {
    @rope.place(number) == ((old @rope).place(number) + distance) % rope.length
  }

  claim @entered == old @entered

  // A cabin keeps its reservation until it gets to that station, whatever the pattern is by then.
  claim every number in 0..cabin_count {
    keeps_reservation(old @cabins[number], @cabins[number], @rope.place(number))
  }

  // Every cabin that comes into a station is served there, and nobody gets in or out otherwise.
  spec arrives = distance > 0 and (old @rope.meters_run + distance) % 60 == 0
  claim arrives or (identical(@cabins, old @cabins) and identical(@platforms, old @platforms))
  claim every number in 0..cabin_count {
    if arrives and station_at(@rope.place(number)) is some(at) {
      (queue, left) = (old @platforms[Int(at)].queue, @platforms[Int(at)].queue)
      is_served(at, old @cabins[number], @cabins[number], queue, left)
    } else {
      identical(@cabins[number], old @cabins[number])
    }
  }

  // Cabins leave the top in the pattern's order, and waiting calls take its open ones.
  claim every number in 0..cabin_count {
    if arrives and station_at(@rope.place(number)) is some(at) {
      from_top = leaves_for(pattern, @rope, old @calls.waiting)
      @cabins[number].reserved_for == next_reservation(old @cabins[number], at, from_top)
    }
  }

  // A call stops waiting just when it gets such a cabin, and ends just when its cabin gets there.
  spec is_open = pattern.reservation((old @rope.meters_run + distance) / 60) is none
  spec answered = if is_open { (old @calls.waiting).first() } else { none }
  claim if arrives {
    has_served_calls(old @calls, @calls, @rope, answered)
  } else {
    identical(@calls, old @calls)
  }

  // Those who finish are just those whose cabin is now at their own stop.
  claim @finished - old @finished
    == if arrives { at_their_stops(old @cabins, @rope, cabin_count) } else { 0 }

  // A reserved cabin is counted as it leaves the top, and its empty seats at its own station.
  claim @reserved_cabins - old @reserved_cabins
    == if arrives { reserved_at_top(@cabins, @rope, cabin_count) } else { 0 }
  claim @unused_seats - old @unused_seats
    == if arrives { all_seats_unused(old @cabins, @cabins, @rope, cabin_count) } else { 0 }

  // Boarding leaves each station's worst wait of the morning as it was.
  claim keeps_worst_waits(old @platforms, @platforms, now)

  // A pause starts just when a wheelchair user gets in, and is 30 seconds however many do.
  claim @rope.seconds_paused == 30 or @rope.seconds_paused == max(old @rope.seconds_paused - 1, 0)
  claim (@rope.seconds_paused == 30) == any number in 0..cabin_count {
    arrives and has_new_wheelchair(@cabins[number], @rope.place(number))
  }

  // A pause names just the stations where one got in, for as long as it lasts.
  claim if @rope.seconds_paused == 30 {
    every at: Station {
      @paused_at.has(at) == took_wheelchair_at(at, @cabins, @rope, cabin_count)
    }
  }

  claim if 0 < @rope.seconds_paused < 30 { @paused_at == old @paused_at }

  if @rope.run(wind) {
    spec moved = @rope
    @calls.end_arrived(@rope)
    reservation = @calls.offer(@rope.last_departed(), pattern.reservation(@rope.departures()))
    prove reservation == leaves_for(pattern, moved, old @calls.waiting)
    prove arrives
    prove has_served_calls(old @calls, @calls, moved, answered)
    for number in 0..cabin_count {
      invariant @cabins.size == cabin_count and @platforms.size == Station.all.size
      invariant are_at_their_stations(@platforms)
      invariant @entered == waiting_on(@platforms) + riding_in(@cabins) + @finished
      invariant @rope.meters_run == moved.meters_run
      invariant keeps_worst_waits(old @platforms, @platforms, now)
      invariant every done in 0..number { is_on_its_way(@cabins[done], moved.place(done)) }
      invariant every done in 0..number {
        keeps_reservation(old @cabins[done], @cabins[done], moved.place(done))
      }

      invariant every rest in number..cabin_count { identical(@cabins[rest], old @cabins[rest]) }
      invariant every rest in number..cabin_count {
        if station_at(moved.place(rest)) is some(station) {
          identical(@platforms[Int(station)], old @platforms[Int(station)])
        }
      }

      invariant every done in 0..number {
        if station_at(moved.place(done)) is some(at) {
          (queue, left) = (old @platforms[Int(at)].queue, @platforms[Int(at)].queue)
          is_served(at, old @cabins[done], @cabins[done], queue, left)
            and @cabins[done].reserved_for == next_reservation(old @cabins[done], at, reservation)
        } else {
          identical(@cabins[done], old @cabins[done])
        }
      }

      invariant @rope.seconds_paused == if @paused_at.is_empty() { 0 } else { 30 }
      invariant (not @paused_at.is_empty())
        == any done in 0..number { has_new_wheelchair(@cabins[done], moved.place(done)) }
      invariant every at: Station {
        @paused_at.has(at) == took_wheelchair_at(at, @cabins, moved, number)
      }

      invariant @finished == old @finished + at_their_stops(old @cabins, moved, number)
      invariant @reserved_cabins == old @reserved_cabins + reserved_at_top(@cabins, moved, number)
      invariant @unused_seats
        == old @unused_seats + all_seats_unused(old @cabins, @cabins, moved, number)

      proof stays_on_its_way(@cabins[number], old @rope, moved, number)
      station = station_at(@rope.position(number)) else continue
      visit = serve(station, edit @platforms[Int(station)], edit @cabins[number], reservation, now)
      @finished += visit.finished
      if visit.left_reserved { @reserved_cabins += 1 }
      @unused_seats += visit.unused_seats
      if visit.took_wheelchair {
        @rope.pause(wheelchair_pause)
        @paused_at = Station.all.filter(it => it == station or @paused_at.has(it))
      }
    }
  } else {
    // No cabin has got to a station, so each is still on its way.
    prove every number in 0..cabin_count {
      is_on_its_way(@cabins[number], @rope.place(number))
    } by {
      stays_on_its_way(@cabins[number], old @rope, @rope, number)
    }
  }

  if not @rope.is_paused() { @paused_at.clear() }
}

// The rope never runs a cabin through a station, so one that hasn't come into one is on its way.
proof fn stays_on_its_way(cabin: Cabin, before: Rope, after: Rope, number: CabinNumber) {
  require is_on_its_way(cabin, before.place(number))
  require before.meters_run <= after.meters_run <= before.meters_run - before.meters_run % 60 + 60

  claim is_on_its_way(cabin, after.place(number))
    or (after.meters_run != before.meters_run
      and after.meters_run % 60 == 0
      and station_at(after.place(number)) is not none)

  spec (from, to) = (before.place(number), after.place(number))
  prove from % 60 == before.meters_run % 60 and to % 60 == after.meters_run % 60
}

data Visit { finished: Int, took_wheelchair: Bool, left_reserved: Bool, unused_seats: Int }

// One cabin's call at a station. At the top it's given `reservation`.
fn serve(
  station: Station,
  edit platform: Platform,
  edit cabin: Cabin,
  reservation: Station?,
  now: Int,
) -> Visit {
  proved require reservation != :wayra
  proved require every rider in platform.queue { rider.from == station }
  proved require is_on_its_way(cabin, (station.meters - 1).floor_mod(rope.length))

  claim is_served(station, old cabin, cabin, old platform.queue, platform.queue)
  claim cabin.reserved_for == next_reservation(old cabin, station, reservation)
  claim result.took_wheelchair == has_new_wheelchair(cabin, station.meters)
  claim result.finished == old cabin.riders.count(rider => rider.to.meters == station.meters)
  claim result.left_reserved == (station == :wayra and cabin.reserved_for is not none)
  claim result.unused_seats == seats_unused(old cabin, cabin, station.meters)
  claim platform.queue.size + cabin.riders.size + result.finished
    == old platform.queue.size + old cabin.riders.size
  claim every rider in platform.queue { rider.from == station }
  claim every wait: Int {
    platform.has_had_wait(wait, now) == (old platform).has_had_wait(wait, now)
  }

  claim is_on_its_way(cabin, station.meters) and keeps_reservation(old cabin, cabin, station.meters)

  if station == :wayra { cabin = Cabin(reserved_for: reservation) }
  is_own_station = cabin.reserved_for == station
  finished = cabin.arrive(station)
  took_wheelchair = platform.load(edit cabin, now)
  Visit {
    finished,
    took_wheelchair,
    left_reserved: station == :wayra and reservation is not none,
    unused_seats: if is_own_station { seats - cabin.riders.size } else { 0 },
  }
}

// This is the rule as those who are waiting see it. Once their cabin is past the station above
// theirs, everyone in it is about to get out, so all of its seats will be free.
pub proof fn reserved_cabin_arrives_free(line: Line, number: rope.CabinNumber, station: Station) {
  require line.cabins[number].reserved_for == station
  require every above: Station {
    if above.is_above(station) { above.meters <= line.rope.place(number) }
  }

  claim every rider in line.cabins[number].riders { rider.to == station }
}
