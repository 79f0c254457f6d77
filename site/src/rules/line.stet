// The whole line: the rope, its cabins and the platforms, moved on a second at a time.
import ./cabin { Cabin, Rider }
import ./pattern { Pattern }
import ./platform { Platform, joined_by }
import ./rope { Rope, Wind, cabin_count }
import ./stations { Station, station_at }

pub const wheelchair_pause = 30

pub type Line {
  pub readonly rope: Rope = Rope(),
  pub readonly cabins: List<Cabin> = List.filled(cabin_count, Cabin()),
  platforms: List<Platform> = List.filled(Station.all.size, Platform()),
  pub readonly entered: Int = 0,
  pub readonly finished: Int = 0,
  // Where a wheelchair is being loaded, for as long as that pauses the rope.
  pub readonly paused_at: Station? = none,
}
  claim @cabins.size == cabin_count and @platforms.size == Station.all.size
  claim are_at_their_stations(@platforms)
  // Riders entering always equal those waiting, riding and finished.
  claim @entered == waiting_on(@platforms) + riding_in(@cabins) + @finished
  // Nobody is carried past their stop, and no reservation outlasts its station.
  claim every number in 0..cabin_count { is_on_its_way(@cabins[number], @rope.position(number)) }

spec fn are_at_their_stations(platforms: [Platform]) -> Bool {
  every at, platform in platforms {
    every rider in platform.queue { Int(rider.from) == at }
  }
}

spec fn is_on_its_way(cabin: Cabin, position: Int) -> Bool {
  (every rider in cabin.riders { position < rider.to.meters })
    and if cabin.reserved_for is some(station) { position < station.meters } else { true }
}

spec fn keeps_reservation(before: Cabin, after: Cabin, position: Int) -> Bool {
  station = before.reserved_for else return true
  position == station.meters or after.reserved_for == station
}

spec fn waiting_on(platforms: [Platform]) -> Int { platforms.sum(platform => platform.queue.size) }

spec fn riding_in(cabins: [Cabin]) -> Int { cabins.sum(cabin => cabin.riders.size) }

pub fn Line.new() -> Line { Line {} }

pub fn Line.waiting(self) -> Int {
  claim result == waiting_on(@platforms)

  @platforms.sum(platform => platform.queue.size)
}

pub fn Line.riding(self) -> Int {
  claim result == riding_in(@cabins)

  @cabins.sum(cabin => cabin.riders.size)
}

pub fn Line.platform(self, station: Station) -> read Platform { @platforms[Int(station)] }

pub fn Line.enter(edit self, rider: Rider) {
  claim @entered == old @entered + 1 and @finished == old @finished
  claim identical(self, Line { ..old self, platforms: @platforms, entered: @entered })
  claim every station: Station {
    queue = (old self).platform(station).queue
    @platform(station).queue == if station == rider.from { joined_by(queue, rider) } else { queue }
  }

  @platforms[Int(rider.from)].join(rider)
  @entered += 1
}

// Lets the second that ends at `now` pass.
pub fn Line.run(edit self, now: Int, wind: Wind, pattern: Pattern) {
  // Every cabin moves by the same distance, and so they all stop together.
  spec distance = old @rope.next_move(wind)
  claim every number in 0..cabin_count {
    @rope.position(number) == ((old @rope).position(number) + distance) % rope.length
  }

  claim @entered == old @entered

  // A cabin keeps its reservation until it gets to that station, whatever the pattern is by then.
  claim every number in 0..cabin_count {
    keeps_reservation(old @cabins[number], @cabins[number], @rope.position(number))
  }

  if @rope.run(wind) {
    spec moved = @rope
    reservation = pattern.reservation(@rope.departures())
    for number in 0..cabin_count {
      invariant @cabins.size == cabin_count and @platforms.size == Station.all.size
      invariant are_at_their_stations(@platforms)
      invariant @entered == waiting_on(@platforms) + riding_in(@cabins) + @finished
      invariant @rope.meters_run == moved.meters_run
      invariant every done in 0..number { is_on_its_way(@cabins[done], moved.position(done)) }
      invariant every done in 0..number {
        keeps_reservation(old @cabins[done], @cabins[done], moved.position(done))
      }

      invariant every rest in number..cabin_count { identical(@cabins[rest], old @cabins[rest]) }

      station = station_at(@rope.position(number)) else continue
      if station == :wayra { @cabins[number] = Cabin(reserved_for: reservation) }
      @finished += @cabins[number].arrive(station)
      if @platforms[Int(station)].load(edit @cabins[number], now) {
        @rope.pause(wheelchair_pause)
        @paused_at = station
      }
    }
  }

  if not @rope.is_paused() { @paused_at = none }
}

// This is the rule as those who are waiting see it. Once their cabin is past the station above
// theirs, everyone in it is about to get out, so all of its seats will be free.
pub proof fn reserved_cabin_arrives_free(line: Line, number: rope.CabinNumber, station: Station) {
  require line.cabins[number].reserved_for == station
  require every above: Station {
    if above.is_above(station) { above.meters <= line.rope.position(number) }
  }

  claim every rider in line.cabins[number].riders { rider.to == station }
}
