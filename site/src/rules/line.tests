import ./pattern { all_open }
import ./stations { Origin, midway }

// A line with its own clock. In calm weather the first cabin leaves at 12 seconds, and takes 72 to
// go from one station to the next.
type Bench { line: Line = Line(), now: Int = 0 }

fn Bench.add(edit self, count: Int, from: Station, to: Station, uses_wheelchair: Bool = false) {
  for _ in 0..count {
    @line.enter(Rider { from, to, joined: @now, uses_wheelchair })
  }
}

fn Bench.run_to(edit self, time: Int, pattern: Pattern = all_open, wind: Wind = :calm) {
  while @now < time {
    @now += 1
    @line.run(@now, wind, pattern)
  }
}

fn Bench.counts(self) -> (Int, Int, Int) { (@line.waiting(), @line.riding(), @line.finished) }

test "a rider waits, rides and finishes" {
  var bench = Bench {}
  bench.add(1, :wayra, :qhatu)
  bench.run_to(11)
  expect bench.counts() == (1, 0, 0)
  bench.run_to(155)
  expect bench.counts() == (0, 1, 0)
  bench.run_to(156)
  expect bench.counts() == (0, 0, 1)
}

fn left_at_mirador(pattern: Pattern) -> Int {
  var bench = Bench {}
  bench.add(200, :wayra, :centro)
  bench.run_to(83, pattern)
  bench.add(25, :mirador, :centro)
  bench.run_to(120, pattern)
  bench.line.platform(:mirador).queue.size
}

test "four full cabins glide past Mirador, unless some were reserved for it" {
  expect left_at_mirador(pattern.all_open) == 25
  expect left_at_mirador(Pattern([:wayra, :mirador])) == 5
  expect left_at_mirador(Pattern([:wayra, :qhatu])) == 25
}

test "a reserved cabin counts as it leaves, and its empty seats once it has boarded at its station" {
  var bench = Bench {}
  bench.add(4, :wayra, :mirador)
  bench.run_to(12, Pattern([:qhatu]))
  expect (bench.line.reserved_cabins, bench.line.unused_seats) == (1, 0)
  bench.run_to(155)
  expect (bench.line.reserved_cabins, bench.line.unused_seats) == (1, 0)
  bench.add(3, :qhatu, :centro)
  bench.run_to(156)
  expect (bench.line.reserved_cabins, bench.line.unused_seats) == (1, 7)
  bench.run_to(1000)
  expect (bench.line.reserved_cabins, bench.line.unused_seats) == (1, 7)
}

test "a wheelchair boarding pauses the rope for half a minute" {
  var bench = Bench {}
  bench.add(1, :qhatu, :centro, uses_wheelchair: true)
  bench.run_to(41)
  expect bench.line.paused_at == [:qhatu] and bench.line.rope.meters_run == 60
  bench.run_to(43)
  expect bench.line.paused_at.is_empty() and bench.line.rope.meters_run == 65
}

test "wheelchair users who board in the same second share one pause" {
  var bench = Bench {}
  bench.add(1, :mirador, :centro, uses_wheelchair: true)
  bench.add(1, each(Station.wayra, :mirador, :gradas), :centro, uses_wheelchair: true)
  bench.run_to(42)
  expect bench.counts() == (0, 2, 0) and bench.line.rope.meters_run == 60
  bench.run_to(43)
  expect bench.line.rope.meters_run == 65
}

test "a wheelchair user whom full or reserved cabins pass by doesn't pause the rope" {
  (at_the_top, pattern) = each((200, Pattern([:wayra])), (0, Pattern([:qhatu])))
  var bench = Bench {}
  bench.add(at_the_top, :wayra, :centro)
  bench.run_to(83, pattern)
  bench.add(1, :mirador, :centro, uses_wheelchair: true)
  bench.run_to(120, pattern)
  expect bench.line.platform(:mirador).wheelchairs() == 1 and bench.line.rope.meters_run == 600
}

test "a wheelchair user doesn't pause the rope again by riding through a station, or getting out" {
  var bench = Bench {}
  bench.add(1, :wayra, :qhatu, uses_wheelchair: true)
  bench.run_to(230)
  expect bench.counts() == (0, 0, 1) and bench.line.rope.meters_run == 1000
}

// Each reserved cabin as its distance from the top and its station, from the top down.
fn Bench.reserved(self) -> List<(Int, Station)> {
  var found = List<(Int, Station)>()
  for number, cabin in @line.cabins {
    if cabin.reserved_for is some(station) { found.push((@line.rope.position(number), station)) }
  }

  found.sorted_by(it => it.0)
}

test "a call takes the nearest cabin above its station, and not one that's in it" {
  (time, place) = each((11, 715), (12, 660), (13, 665))
  var bench = Bench {}
  bench.run_to(time)
  bench.line.call(:qhatu)
  expect bench.reserved() == [(place, :qhatu)] and bench.line.reserved_cabins == 1
}

test "a call passes over a cabin that's reserved or full, down to one that's just leaving the top" {
  var bench = Bench {}
  bench.run_to(24, Pattern([:gradas]))
  bench.add(30, :wayra, :mirador)
  bench.run_to(72)
  bench.line.call(:mirador)
  expect bench.reserved() == [(0, :mirador), (240, :gradas), (300, :gradas)]
}

test "a call passes over a cabin with a free seat if anyone would still be aboard at the station" {
  (stop, place) = each((Station.mirador, 300), (Station.qhatu, 240))
  var bench = Bench {}
  bench.add(9, :wayra, stop)
  bench.run_to(72)
  bench.line.call(:mirador)
  expect bench.reserved() == [(place, :mirador)]
}

test "waiting calls take the cabins that would leave open, in the order that they were made" {
  var bench = Bench {}
  bench.add(400, :wayra, :centro)
  bench.run_to(240)
  for station in [midway[2], midway[0], midway[2]] { bench.line.call(station) }
  expect bench.reserved().is_empty() and bench.line.calls.waiting == [:gradas, :mirador]
  bench.run_to(300, Pattern([:wayra, :qhatu]))
  expect bench.reserved()
    == [(0, :qhatu), (60, :mirador), (120, :qhatu), (180, :gradas), (240, :qhatu)]
  expect bench.line.calls.waiting.is_empty() and bench.line.reserved_cabins == 5
}

test "a call lasts until its own cabin gets there, whatever other cabins do" {
  var bench = Bench {}
  bench.run_to(72, Pattern([:mirador]))
  bench.line.call(:mirador)
  bench.run_to(155)
  bench.line.call(:mirador)
  expect bench.line.calls.has(:mirador) and bench.reserved() == [(355, :mirador)]
  bench.add(3, :mirador, :centro)
  bench.run_to(156)
  expect bench.line.calls.is_empty()
  expect (bench.line.reserved_cabins, bench.line.unused_seats) == (7, 67)
}

// The model shares no code with the line. It has only the 25 cabins on the way down, nearest the
// top first, and shifts them along. Stations are numbered from 0.
data ModelRider { stop: Int, since: Int, uses_wheelchair: Bool }
data ModelCabin { riders: List<ModelRider> = [], kept_for: Int = 0, is_called: Bool = false }
data ModelStation { queue: List<ModelRider> = [], past_waits: List<Int> = [] }

data Model {
  cabins: List<ModelCabin> = List.filled(25, ModelCabin {}),
  stations: List<ModelStation> = List.filled(5, ModelStation {}),
  now: Int = 0,
  sent: Int = 0,
  meters_since_sent: Int = 0,
  finished: Int = 0,
  sent_reserved: Int = 0,
  unused_seats: Int = 0,
  stopped_until: Int = 0,
  stopped_for: List<Int> = [],
  waiting_calls: List<Int> = [],
}

fn Model.add(edit self, count: Int, here: Int, stop: Int, uses_wheelchair: Bool) {
  edit queue = @stations[here].queue
  queue.grow_by(count, ModelRider { stop, since: @now, uses_wheelchair })
  queue.sort_by(rider => not rider.uses_wheelchair)
}

fn Model.has_call(self, here: Int) -> Bool {
  @waiting_calls.has(here) or @cabins[..here * 6].any(car => car.is_called and car.kept_for == here)
}

fn Model.call(edit self, here: Int) {
  if @has_call(here) { return }
  for place in reverse 0..here * 6 {
    edit car = @cabins[place]
    is_open = place >= car.kept_for * 6
    if is_open and car.riders.size < 10 and not car.riders.any(rider => rider.stop > here) {
      (car.kept_for, car.is_called) = (here, true)
      @sent_reserved += 1
      return
    }
  }

  @waiting_calls.push(here)
}

fn Model.tick(edit self, pattern: [Origin], wind: Wind) {
  @now += 1
  if @now <= @stopped_until { return }
  @meters_since_sent += 5 - Int(wind)
  if @meters_since_sent >= 60 { @shift(pattern) }
}

fn Model.shift(edit self, pattern: [Origin]) {
  @sent += 1
  @meters_since_sent = 0
  @stopped_for = []
  _ = @cabins.pop()
  @cabins.insert(0, ModelCabin { kept_for: Int(pattern[@sent % pattern.size]) })
  if @cabins[0].kept_for == 0 and @waiting_calls.size > 0 {
    @cabins[0] = ModelCabin { kept_for: @waiting_calls.remove(0), is_called: true }
  }

  if @cabins[0].kept_for > 0 { @sent_reserved += 1 }
  for here in 0..5 {
    edit car = @cabins[here * 6]
    @finished += car.riders.count(rider => rider.stop == here)
    car.riders.retain(rider => rider.stop != here)
    for rider in replace(edit @stations[here].queue, []) {
      if car.riders.size == 10 or here < car.kept_for < rider.stop {
        @stations[here].queue.push(rider)
        continue
      }

      car.riders.push(rider)
      @stations[here].past_waits.push(@now - rider.since)
      if rider.uses_wheelchair {
        @stopped_until = @now + 30
        if not @stopped_for.has(here) { @stopped_for.push(here) }
      }
    }

    if here > 0 and car.kept_for == here { @unused_seats += 10 - car.riders.size }
  }
}

fn as_in_model(riders: [Rider]) -> List<ModelRider> {
  riders.map(it => ModelRider {
    stop: Int(it.to),
    since: it.joined,
    uses_wheelchair: it.uses_wheelchair,
  })
}

fn Model.expect_to_match(self, line: Line) {
  expect line.rope.meters_run == 60 * @sent + @meters_since_sent and line.finished == @finished
  expect line.reserved_cabins == @sent_reserved and line.unused_seats == @unused_seats
  expect line.rope.seconds_paused == max(@stopped_until - @now, 0)
  expect line.paused_at.map(it => Int(it)) == if @now < @stopped_until { @stopped_for } else { [] }
  expect line.calls.waiting.map(it => Int(it)) == @waiting_calls
  for station in midway { expect line.calls.has(station) == @has_call(Int(station)) }

  for place, car in @cabins {
    real = line.cabins[(place - @sent).floor_mod(48)]
    expect as_in_model(real.riders) == car.riders
    expect Int(real.reserved_for else :wayra)
      == if place < car.kept_for * 6 { car.kept_for } else { 0 }
  }

  for here, station in @stations {
    real = line.platform(Station.all[here])
    expect as_in_model(real.queue) == station.queue
    so_far = station.queue.map(rider => @now - rider.since)
    waits = station.past_waits + so_far
    expect real.longest_wait(@now) == (so_far.max() else 0)
    expect real.worst_wait(@now) == (waits.max() else 0)
    expect real.riders() == waits.size
      and real.average_wait(@now) == waits.sum() / max(waits.size, 1)
  }
}

type Few = Int where 0 <= it <= 2
data Group { from: Station, to: Station, on_foot: u8, in_wheelchairs: Few } where from.is_above(to)
type Groups = List<Group> where it.size <= 4
type Presses = List<Midway> where it.size <= 4

// Several groups come in one second, so that wheelchair users often board at two stations at once.
// A spell is at least a minute, and can end with the cabins anywhere.
data Spell { groups: Groups, calls: Presses, pattern: Pattern, wind: Wind, extra_seconds: u8 }

test "the line agrees with a plain model" (spells: List<Spell>) {
  var bench = Bench {}, model = Model {}
  for spell in spells {
    for group in spell.groups {
      for (count, uses_wheelchair) in [
        (Int(group.on_foot), false),
        (Int(group.in_wheelchairs), true),
      ] {
        bench.add(count, group.from, group.to, uses_wheelchair: uses_wheelchair)
        model.add(count, Int(group.from), Int(group.to), uses_wheelchair)
      }
    }

    for station in spell.calls {
      bench.line.call(station)
      model.call(Int(station))
      model.expect_to_match(bench.line)
    }

    bench.run_to(bench.now + 60 + spell.extra_seconds, spell.pattern, spell.wind)
    while model.now < bench.now { model.tick(spell.pattern.cabins, spell.wind) }
    model.expect_to_match(bench.line)
  }
}
