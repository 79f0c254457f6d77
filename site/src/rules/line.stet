// The whole line: the rope, its cabins and the platforms, moved on a second at a time.
// `Line.run` is the heart of it. The words that the claims use are defined in line_spec.stet.
import ./cabin { Cabin, Rider, first_in_line, passed_by, seats }
import ./calls { Calls }
import ./pattern { Pattern }
import ./platform { Platform, joined_by }
import ./promised
import ./rope { CabinNumber, Rope, Wind, cabin_count }
import ./stations { Midway, Station, station_at }

part line_spec

pub const wheelchair_pause = 30

pub type Line {
  pub readonly rope: Rope = Rope(),
  pub readonly cabins: List<Cabin> = List.filled(cabin_count, Cabin()),
  platforms: List<Platform> = List.filled(Station.all.size, Platform()),
  pub readonly entered: Int = 0,
  pub readonly finished: Int = 0,
  pub readonly calls: Calls = Calls(),
  // How many cabins have been reserved, and the seats that their own stations left empty.
  pub readonly reserved_cabins: Int = 0,
  pub readonly unused_seats: Int = 0,
  // Where wheelchairs are being loaded, from the top down, for as long as that pauses the rope.
  pub readonly paused_at: List<Station> = [],
}
  claim @cabins.size == cabin_count and @platforms.size == Station.all.size
  claim are_at_their_stations(@platforms)
  // Riders entering always equal those waiting, riding and finished.
  claim @entered == waiting_on(@platforms) + riding_in(@cabins) + @finished
  // Nobody is carried past their stop, and no reservation outlasts its station.
  claim every number in 0..cabin_count { is_on_its_way(@cabins[number], @rope.place(number)) }
  // A call that's on its way has a cabin that's reserved for its station.
  claim every station, number in @calls.on_its_way { @cabins[number].reserved_for == station }
  // The rope is never paused without a reason to show, or for longer than one boarding takes.
  claim @paused_at.is_empty() == (@rope.seconds_paused == 0)
    and @rope.seconds_paused <= promised.wheelchair_pause
  claim every at in 1..@paused_at.size { @paused_at[at - 1].meters < @paused_at[at].meters }

pub fn Line.new() -> Line { Line {} }

// Lets the second that ends at `now` pass.
pub fn Line.run(edit self, now: Int, wind: Wind, pattern: Pattern) {
  spec arrives = brings_cabins_in(old @rope, wind)
  claim moves_cabins_together(old @rope, @rope, wind)
  claim keeps_reservations(old self, self)
  claim serves_arriving_cabins(old self, self, arrives)
  claim sends_cabins_by(pattern, old self, self, arrives)
  claim answers_calls(old @calls, @calls, @rope, pattern, arrives)
  claim keeps_counts(old self, self, arrives)
  claim keeps_worst_waits(old @platforms, @platforms, now)
  claim pauses_for_wheelchairs(old self, self, arrives)

  if @rope.run(wind) {
    @calls.end_arrived(@rope)
    reservation = @calls.offer(@rope.last_departed(), pattern.reservation(@rope.departures()))
    spec moved = @rope
    prove arrives and reservation == leaves_for(pattern, moved, old @calls.waiting)
    prove answers_calls(old @calls, @calls, @rope, pattern, arrives)
    for number in 0..cabin_count {
      invariant @rope.meters_run == moved.meters_run
      invariant accounts_for(@entered - @finished, @platforms, @cabins)
      invariant keeps_worst_waits(old @platforms, @platforms, now)
      invariant is_untouched_from(number, old self, @platforms, @cabins, moved)
      invariant sends_on_first(number, old @cabins, @cabins, moved)
      invariant serves_first(number, old self, @platforms, @cabins, moved, reservation)
      invariant @finished == old @finished + at_their_stops(old @cabins, moved, number)
      invariant @reserved_cabins == old @reserved_cabins + reserved_at_top(@cabins, moved, number)
      invariant @unused_seats
        == old @unused_seats + all_seats_unused(old @cabins, @cabins, moved, number)
      invariant @rope.seconds_paused == if @paused_at.is_empty() { 0 } else { wheelchair_pause }
      invariant @paused_at.is_empty() != any_took_wheelchair(@cabins, moved, number)
      invariant names_wheelchair_stops(@paused_at, @cabins, moved, number)

      proof stays_on_its_way(@cabins[number], old @rope, moved, number)

      station = station_at(@rope.position(number)) else continue
      visit = serve(station, edit @platforms[Int(station)], edit @cabins[number], reservation, now)
      @finished += visit.finished
      if visit.left_reserved { @reserved_cabins += 1 }
      @unused_seats += visit.unused_seats
      if visit.took_wheelchair {
        @rope.pause(wheelchair_pause)
        @paused_at = Station.all.filter(it => it == station or @paused_at.has(it))
      }
    }
  } else {
    proof all_stay_on_their_way(old self, @rope)
  }

  if not @rope.is_paused() { @paused_at.clear() }
}

data Visit { finished: Int, took_wheelchair: Bool, left_reserved: Bool, unused_seats: Int }

// Lets riders out of a cabin that has come into a station, and others in. At the top, the cabin is
// given `reservation`.
fn serve(
  station: Station,
  edit platform: Platform,
  edit cabin: Cabin,
  reservation: Station?,
  now: Int,
) -> Visit {
  proved require reservation != :wayra
  proved require every rider in platform.queue { rider.from == station }
  proved require is_on_its_way(cabin, (station.meters - 1).floor_mod(rope.length))

  claim is_served(station, old cabin, cabin, old platform.queue, platform.queue)
  claim cabin.reserved_for == next_reservation(old cabin, station, reservation)
  claim result.took_wheelchair == has_new_wheelchair(cabin, station.meters)
  claim result.finished == old cabin.riders.count(rider => rider.to.meters == station.meters)
  claim result.left_reserved == (station == :wayra and cabin.reserved_for is not none)
  claim result.unused_seats == seats_unused(old cabin, cabin, station.meters)
  claim platform.queue.size + cabin.riders.size + result.finished
    == old platform.queue.size + old cabin.riders.size
  claim every rider in platform.queue { rider.from == station }
  claim every wait: Int {
    platform.has_had_wait(wait, now) == (old platform).has_had_wait(wait, now)
  }

  claim is_on_its_way(cabin, station.meters) and keeps_reservation(old cabin, cabin, station.meters)

  if station == :wayra { cabin = Cabin(reserved_for: reservation) }
  is_own_station = cabin.reserved_for == station
  finished = cabin.arrive(station)
  took_wheelchair = platform.load(edit cabin, now)
  Visit {
    finished,
    took_wheelchair,
    left_reserved: station == :wayra and reservation is not none,
    unused_seats: if is_own_station { seats - cabin.riders.size } else { 0 },
  }
}

pub fn Line.enter(edit self, rider: Rider) {
  claim is_entered_by(old self, self, rider)
  claim identical(self, Line { ..old self, platforms: @platforms, entered: @entered })

  @platforms[Int(rider.from)].join(rider)
  @entered += 1
}

// Reserves the nearest cabin that will do. If there's none, the call waits for one at the top.
pub fn Line.call(edit self, station: Midway) {
  // Whatever else it does, it changes one cabin at most, and never one that's reserved.
  claim every number in 0..cabin_count {
    identical(@cabins[number], old @cabins[number])
      or (old @cabins[number].reserved_for is none
        and @cabins[number].riders == old @cabins[number].riders
        and @calls.on_its_way.get(station) == number)
  }

  claim identical(self, Line {
    ..old self,
    cabins: @cabins,
    calls: @calls,
    reserved_cabins: @reserved_cabins,
  })

  claim every other: Station {
    other == station or @calls.on_its_way.get(other) == (old @calls.on_its_way).get(other)
  }

  claim if old @calls.has(station) {
    identical(self, old self)
  } else if @calls.on_its_way.get(station) is some(number) {
    (old self).is_nearest(number, station)
      and @calls.waiting == old @calls.waiting
      and @reserved_cabins == old @reserved_cabins + 1
  } else {
    (old self).is_nearest(none, station)
      and @calls.waiting == old @calls.waiting + [station]
      and @reserved_cabins == old @reserved_cabins
  }

  if @calls.has(station) { return }
  nearest = @nearest_to_call(station)
  @calls.add(station, nearest)
  number = nearest else return
  @cabins[number].reserve(station)
  @reserved_cabins += 1
}

fn Line.nearest_to_call(self, station: Station) -> CabinNumber? {
  claim @is_nearest(result, station)

  var nearest: CabinNumber? = none, lowest = -1
  for number, cabin in @cabins {
    invariant if nearest is some(found) {
      @will_do(found, station) and lowest == @rope.place(found)
    } else {
      lowest == -1
    }

    invariant every done in 0..number {
      if @will_do(done, station) { @rope.place(done) <= lowest }
    }

    position = @rope.position(number)
    if lowest < position < station.meters and cabin.can_be_called_to(station) {
      (nearest, lowest) = (number, position)
    }
  }

  nearest
}

pub fn Line.waiting(self) -> Int {
  claim result == waiting_on(@platforms)

  @platforms.sum(platform => platform.queue.size)
}

pub fn Line.riding(self) -> Int {
  claim result == riding_in(@cabins)

  @cabins.sum(cabin => cabin.riders.size)
}

pub fn Line.platform(self, station: Station) -> read Platform { @platforms[Int(station)] }
