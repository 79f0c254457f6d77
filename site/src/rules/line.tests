import ./stations { Origin }

// A line with its own clock. In calm weather the first cabin leaves at 12 seconds, and takes 72 to
// go from one station to the next.
type Bench { line: Line = Line(), now: Int = 0 }

fn Bench.add(edit self, count: Int, from: Station, to: Station, uses_wheelchair: Bool = false) {
  for _ in 0..count {
    @line.enter(Rider { from, to, joined: @now, uses_wheelchair })
  }
}

fn Bench.run_to(edit self, time: Int, plan: Pattern = pattern.all_open, wind: Wind = :calm) {
  while @now < time {
    @now += 1
    @line.run(@now, wind, plan)
  }
}

fn Bench.counts(self) -> (Int, Int, Int) { (@line.waiting(), @line.riding(), @line.finished) }

test "a rider waits, rides and finishes" {
  var bench = Bench {}
  bench.add(1, :wayra, :qhatu)
  bench.run_to(11)
  expect bench.counts() == (1, 0, 0)
  bench.run_to(155)
  expect bench.counts() == (0, 1, 0)
  bench.run_to(156)
  expect bench.counts() == (0, 0, 1)
}

fn left_at_mirador(plan: Pattern) -> Int {
  var bench = Bench {}
  bench.add(200, :wayra, :centro)
  bench.run_to(83, plan)
  bench.add(25, :mirador, :centro)
  bench.run_to(120, plan)
  bench.line.platform(:mirador).queue.size
}

test "four full cabins glide past Mirador, unless some were reserved for it" {
  expect left_at_mirador(pattern.all_open) == 25
  expect left_at_mirador(Pattern([:wayra, :mirador])) == 5
  expect left_at_mirador(Pattern([:wayra, :qhatu])) == 25
}

test "a wheelchair boarding pauses the rope for half a minute" {
  var bench = Bench {}
  bench.add(1, :qhatu, :centro, uses_wheelchair: true)
  bench.run_to(41)
  expect bench.line.paused_at == :qhatu and bench.line.rope.meters_run == 60
  bench.run_to(43)
  expect bench.line.paused_at is none and bench.line.rope.meters_run == 65
}

test "wheelchair users who board in the same second share one pause" {
  var bench = Bench {}
  bench.add(1, :mirador, :centro, uses_wheelchair: true)
  bench.add(1, each(Station.wayra, :mirador, :gradas), :centro, uses_wheelchair: true)
  bench.run_to(42)
  expect bench.counts() == (0, 2, 0) and bench.line.rope.meters_run == 60
  bench.run_to(43)
  expect bench.line.rope.meters_run == 65
}

test "a wheelchair user whom full or reserved cabins pass by doesn't pause the rope" {
  (at_the_top, plan) = each((200, Pattern([:wayra])), (0, Pattern([:qhatu])))
  var bench = Bench {}
  bench.add(at_the_top, :wayra, :centro)
  bench.run_to(83, plan)
  bench.add(1, :mirador, :centro, uses_wheelchair: true)
  bench.run_to(120, plan)
  expect bench.line.platform(:mirador).wheelchairs() == 1 and bench.line.rope.meters_run == 600
}

test "a wheelchair user doesn't pause the rope again by riding through a station, or getting out" {
  var bench = Bench {}
  bench.add(1, :wayra, :qhatu, uses_wheelchair: true)
  bench.run_to(230)
  expect bench.counts() == (0, 0, 1) and bench.line.rope.meters_run == 1000
}

// The model shares no code with the line. It has only the 25 cabins on the way down, nearest the
// top first, and shifts them along. Stations are numbered from 0, and a rider is just their stop.
data ModelCabin { stops: List<Int> = [], kept_for: Int = 0 }

data Model {
  cabins: List<ModelCabin> = List.filled(25, ModelCabin {}),
  queues: List<List<Int>> = [[], [], [], [], []],
  sent: Int = 0,
}

fn Model.shift(edit self, plan: [Origin]) {
  @sent += 1
  _ = @cabins.pop()
  @cabins.insert(0, ModelCabin { kept_for: Int(plan[@sent % plan.size]) })
  for here in 0..5 {
    edit car = @cabins[here * 6]
    car.stops.retain(stop => stop != here)
    var staying = List<Int>()
    for stop in @queues[here] {
      is_in_the_way = here < car.kept_for < stop
      if car.stops.size == 10 or is_in_the_way { staying.push(stop) } else { car.stops.push(stop) }
    }

    @queues[here] = staying
  }
}

data Spell { from: Station, to: Station, riders: u8, plan: Pattern, wind: Wind }

test "the line agrees with a plain model" (spells: List<Spell>) {
  var bench = Bench {}, model = Model {}
  for spell in spells {
    if spell.from.is_above(spell.to) {
      bench.add(spell.riders, spell.from, spell.to)
      model.queues[Int(spell.from)].grow_by(spell.riders, Int(spell.to))
    }

    for _ in 0..5 {
      bench.run_to(bench.now + 60 / spell.wind.speed, spell.plan, spell.wind)
      model.shift(spell.plan.cabins)
    }

    for place, car in model.cabins {
      real = bench.line.cabins[(place - model.sent).floor_mod(48)]
      expect real.riders.map(rider => Int(rider.to)) == car.stops
    }

    for station in Station.all {
      stops = bench.line.platform(station).queue.map(rider => Int(rider.to))
      expect stops == model.queues[Int(station)]
    }
  }
}
