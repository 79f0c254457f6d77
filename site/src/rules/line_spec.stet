// What the claims in line.stet mean, and the lemmas that prove them. None of this runs. It's worded
// apart from the code that it checks, so that one slip can't change both.
part of line

// ---- What's true of every Line ----

spec fn are_at_their_stations(platforms: [Platform]) -> Bool {
  every at, platform in platforms {
    every rider in platform.queue { Int(rider.from) == at }
  }
}

spec fn is_on_its_way(cabin: Cabin, position: Int) -> Bool {
  (every rider in cabin.riders { rider.from.meters <= position < rider.to.meters })
    and if cabin.reserved_for is some(station) { position < station.meters } else { true }
}

spec fn waiting_on(platforms: [Platform]) -> Int { platforms.sum(platform => platform.queue.size) }

spec fn riding_in(cabins: [Cabin]) -> Int { cabins.sum(cabin => cabin.riders.size) }

// ---- What `Line.run` does in a second, in the order of its claims ----

// This second ends with a cabin in each station. The functions below get that as `arrives`.
spec fn brings_cabins_in(before: Rope, wind: Wind) -> Bool {
  distance = before.next_move(wind)
  distance > 0 and (before.meters_run + distance) % promised.spacing == 0
}

// Every cabin moves by the same distance, and so they all stop together.
spec fn moves_cabins_together(before: Rope, after: Rope, wind: Wind) -> Bool {
  distance = before.next_move(wind)
  after.meters_run == before.meters_run + distance and every number in 0..cabin_count {
    after.place(number) == (before.place(number) + distance) % rope.length
  }
}

// A cabin keeps its reservation until it gets to that station, whatever the pattern is by then.
spec fn keeps_reservations(before: Line, after: Line) -> Bool {
  every number in 0..cabin_count {
    keeps_reservation(before.cabins[number], after.cabins[number], after.rope.place(number))
  }
}

spec fn keeps_reservation(before: Cabin, after: Cabin, position: Int) -> Bool {
  station = before.reserved_for else return true
  position == station.meters or after.reserved_for == station
}

// Every cabin that comes into a station is served there, and nobody gets in or out otherwise.
spec fn serves_arriving_cabins(before: Line, after: Line, arrives: Bool) -> Bool {
  (arrives
      or (identical(after.cabins, before.cabins) and identical(after.platforms, before.platforms)))
    and every number in 0..cabin_count {
      if arrives and station_at(after.rope.place(number)) is some(at) {
        (queue, left) = (before.platforms[Int(at)].queue, after.platforms[Int(at)].queue)
        is_served(at, before.cabins[number], after.cabins[number], queue, left)
      } else {
        identical(after.cabins[number], before.cabins[number])
      }
    }
}

// At a station, those whose stop it is get out, and then the first in line take the free seats.
spec fn is_served(at: Station, before: Cabin, after: Cabin, queue: [Rider], left: [Rider]) -> Bool {
  opaque
  staying = before.riders.filter(rider => rider.to != at)
  room = promised.seats - staying.size
  after.riders == staying + first_in_line(queue, after.reserved_for, room)
    and left == passed_by(queue, after.reserved_for, room)
}

// Cabins leave the top in the pattern's order, and waiting calls take its open ones.
spec fn sends_cabins_by(pattern: Pattern, before: Line, after: Line, arrives: Bool) -> Bool {
  from_top = leaves_for(pattern, after.rope, before.calls.waiting)
  every number in 0..cabin_count {
    if arrives and station_at(after.rope.place(number)) is some(at) {
      after.cabins[number].reserved_for == next_reservation(before.cabins[number], at, from_top)
    }
  }
}

// A cabin that the pattern would leave open goes to the call that has waited longest, if any.
pub spec fn leaves_for(pattern: Pattern, moved: Rope, waiting: [Station]) -> Station? {
  from_pattern = pattern.reservation(moved.meters_run / promised.spacing)
  if from_pattern is none { waiting.first() } else { from_pattern }
}

// Only the top station gives a reservation, and a cabin is open again from the one that it was for.
spec fn next_reservation(cabin: Cabin, at: Station, from_top: Station?) -> Station? {
  if at == :wayra { from_top } else if cabin.reserved_for == at { none } else { cabin.reserved_for }
}

// A call stops waiting just when it gets such a cabin, and ends just when its cabin gets there.
spec fn answers_calls(
  before: Calls,
  after: Calls,
  moved: Rope,
  pattern: Pattern,
  arrives: Bool,
) -> Bool {
  if not arrives { return identical(after, before) }
  is_open = pattern.reservation(moved.meters_run / promised.spacing) is none
  answered = if is_open { before.waiting.first() } else { none }
  has_served_calls(before, after, moved, answered)
}

// The `answered` call has the cabin at the top, and those whose cabins have got there are over.
spec fn has_served_calls(before: Calls, after: Calls, moved: Rope, answered: Station?) -> Bool {
  after.waiting == before.waiting[if answered is none { 0 } else { 1 }..]
    and every station: Station {
      sent = after.on_its_way.get(station)
      if before.on_its_way.get(station) is some(number) {
        if moved.place(number) == station.meters { sent is none } else { sent == number }
      } else if answered == station {
        sent is some(number) and moved.place(number) == 0
      } else {
        sent is none
      }
    }
}

// Nobody enters, and those who finish are just those whose cabin is now at their own stop. A
// reserved cabin is counted as it leaves the top, and its empty seats at its own station.
spec fn keeps_counts(before: Line, after: Line, arrives: Bool) -> Bool {
  finishing = at_their_stops(before.cabins, after.rope, cabin_count)
  reserved = reserved_at_top(after.cabins, after.rope, cabin_count)
  unused = all_seats_unused(before.cabins, after.cabins, after.rope, cabin_count)
  after.entered == before.entered
    and after.finished - before.finished == (if arrives { finishing } else { 0 })
    and after.reserved_cabins - before.reserved_cabins == (if arrives { reserved } else { 0 })
    and after.unused_seats - before.unused_seats == (if arrives { unused } else { 0 })
}

// How many riders in the first `count` cabins are at their own stop.
spec fn at_their_stops(cabins: [Cabin], moved: Rope, count: Int) -> Int {
  range_list(0, count).sum(number => {
    cabins[number].riders.count(rider => rider.to.meters == moved.place(number))
  })
}

// The seats that are still empty in a cabin that has just boarded at the station it was kept for.
spec fn seats_unused(before: Cabin, after: Cabin, position: Int) -> Int {
  station = before.reserved_for else return 0
  if position == station.meters { promised.seats - after.riders.size } else { 0 }
}

// These two also cover the first `count` cabins.
spec fn all_seats_unused(before: [Cabin], after: [Cabin], moved: Rope, count: Int) -> Int {
  range_list(0, count)
    .sum(number => seats_unused(before[number], after[number], moved.place(number)))
}

spec fn reserved_at_top(cabins: [Cabin], moved: Rope, count: Int) -> Int {
  range_list(0, count)
    .count(number => moved.place(number) == 0 and cabins[number].reserved_for is not none)
}

// Boarding leaves each station's worst wait of the morning as it was.
spec fn keeps_worst_waits(before: [Platform], after: [Platform], now: Int) -> Bool {
  every at, platform in before {
    every wait: Int {
      after[at].has_had_wait(wait, now) == platform.has_had_wait(wait, now)
    }
  }
}

// A pause starts just when a wheelchair user gets in, and is no longer if several do. It names just
// the stations where one got in, for as long as it lasts.
spec fn pauses_for_wheelchairs(before: Line, after: Line, arrives: Bool) -> Bool {
  starts = arrives and any_took_wheelchair(after.cabins, after.rope, cabin_count)
  paused = after.rope.seconds_paused
  (paused == promised.wheelchair_pause) == starts
    and if starts {
      names_wheelchair_stops(after.paused_at, after.cabins, after.rope, cabin_count)
    } else {
      paused == max(before.rope.seconds_paused - 1, 0)
        and (paused == 0 or after.paused_at == before.paused_at)
    }
}

// One of the first `count` cabins has just taken a wheelchair user.
spec fn any_took_wheelchair(cabins: [Cabin], moved: Rope, count: Int) -> Bool {
  any number in 0..count { has_new_wheelchair(cabins[number], moved.place(number)) }
}

// `named` has just the stations where one of them did.
spec fn names_wheelchair_stops(named: [Station], cabins: [Cabin], moved: Rope, count: Int) -> Bool {
  every at: Station {
    named.has(at) == any number in 0..count {
      moved.place(number) == at.meters and has_new_wheelchair(cabins[number], at.meters)
    }
  }
}

// The cabin has a wheelchair user who got in right where it is now.
spec fn has_new_wheelchair(cabin: Cabin, position: Int) -> Bool {
  any rider in cabin.riders { rider.uses_wheelchair and rider.from.meters == position }
}

// ---- What `Line.enter` and `Line.call` do ----

// The rider has been counted and has joined their own station's queue, and no other has changed.
pub spec fn is_entered_by(before: Line, after: Line, rider: Rider) -> Bool {
  after.entered == before.entered + 1 and every at: Station {
    queue = before.platform(at).queue
    after.platform(at).queue == if at == rider.from { joined_by(queue, rider) } else { queue }
  }
}

// The cabin is open, is coming down to the station, has a free seat, and will be empty there.
spec fn Line.will_do(self, number: Int, station: Station) -> Bool {
  cabin = @cabins[number]
  cabin.reserved_for is none
    and @rope.place(number) < station.meters
    and cabin.riders.size < promised.seats
    and every rider in cabin.riders { rider.to.meters <= station.meters }
}

// `found` is the nearest cabin that will do, or none if there isn't one.
spec fn Line.is_nearest(self, found: CabinNumber?, station: Station) -> Bool {
  number = found else return every other in 0..cabin_count { not @will_do(other, station) }
  @will_do(number, station) and every other in 0..cabin_count {
    if @will_do(other, station) { @rope.place(other) <= @rope.place(number) }
  }
}

// ---- Proofs ----

// These four hold partway through `Line.run`, once the rope has `moved` and the first `count`
// cabins have had their turn.
spec fn accounts_for(riders: Int, platforms: [Platform], cabins: [Cabin]) -> Bool {
  cabins.size == cabin_count
    and platforms.size == Station.all.size
    and are_at_their_stations(platforms)
    and riders == waiting_on(platforms) + riding_in(cabins)
}

spec fn is_untouched_from(
  count: Int,
  before: Line,
  platforms: [Platform],
  cabins: [Cabin],
  moved: Rope,
) -> Bool {
  (every rest in count..cabin_count { identical(cabins[rest], before.cabins[rest]) })
    and every rest in count..cabin_count {
      if station_at(moved.place(rest)) is some(at) {
        identical(platforms[Int(at)], before.platforms[Int(at)])
      }
    }
}

spec fn sends_on_first(count: Int, before: [Cabin], after: [Cabin], moved: Rope) -> Bool {
  (every done in 0..count { is_on_its_way(after[done], moved.place(done)) })
    and every done in 0..count {
      keeps_reservation(before[done], after[done], moved.place(done))
    }
}

spec fn serves_first(
  count: Int,
  before: Line,
  platforms: [Platform],
  cabins: [Cabin],
  moved: Rope,
  from_top: Station?,
) -> Bool {
  every done in 0..count {
    if station_at(moved.place(done)) is some(at) {
      (queue, left) = (before.platforms[Int(at)].queue, platforms[Int(at)].queue)
      is_served(at, before.cabins[done], cabins[done], queue, left)
        and cabins[done].reserved_for == next_reservation(before.cabins[done], at, from_top)
    } else {
      identical(cabins[done], before.cabins[done])
    }
  }
}

// The rope never runs a cabin through a station, so one that hasn't come into one is on its way.
proof fn stays_on_its_way(cabin: Cabin, before: Rope, after: Rope, number: CabinNumber) {
  require is_on_its_way(cabin, before.place(number))
  require before.meters_run
    <= after.meters_run
    <= before.meters_run - before.meters_run % promised.spacing + promised.spacing

  claim is_on_its_way(cabin, after.place(number))
    or (after.meters_run != before.meters_run
      and after.meters_run % promised.spacing == 0
      and station_at(after.place(number)) is not none)

  spec (from, to) = (before.place(number), after.place(number))
  prove from % promised.spacing == before.meters_run % promised.spacing
    and to % promised.spacing == after.meters_run % promised.spacing
}

// If no cabin has got to a station, each is still on its way.
proof fn all_stay_on_their_way(line: Line, moved: Rope) {
  spec before = line.rope.meters_run

  require moved.meters_run == before
    or before < moved.meters_run < before - before % promised.spacing + promised.spacing

  claim every number in 0..cabin_count {
    is_on_its_way(line.cabins[number], moved.place(number))
  } by {
    stays_on_its_way(line.cabins[number], line.rope, moved, number)
  }
}

// This is the rule as those who are waiting see it. Once their cabin is past the station above
// theirs, everyone in it is about to get out, so all of its seats will be free.
pub proof fn reserved_cabin_arrives_free(line: Line, number: rope.CabinNumber, station: Station) {
  require line.cabins[number].reserved_for == station
  require every above: Station {
    if above.is_above(station) { above.meters <= line.rope.place(number) }
  }

  claim every rider in line.cabins[number].riders { rider.to == station }
}
