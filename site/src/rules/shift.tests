import ./score { worst_wait }
import ./stations { origins }

fn Shift.run(edit self, seconds: Int, pattern: Pattern = all_open) {
  for _ in 0..seconds { @tick(pattern) }
}

test "with nothing reserved, the top is fine and Qhatu is stranded" {
  var shift = Shift(:ordinary)
  shift.run(3600)
  expect shift.line.platform(:wayra).worst_wait(shift.now) < 5 * minute
  expect shift.line.platform(:qhatu).worst_wait(shift.now) > 20 * minute
  expect shift.line == shift.unreserved
}

test "a morning has the same riders whatever the pattern, and stops at eight" {
  var idle = Shift(:market), busy = Shift(:market)
  expect idle.now == rush_start and not idle.has_begun()
  idle.run(3600)
  busy.run(4000, Pattern([:wayra, :qhatu]))
  expect busy.now == rush_end and busy.is_over()
  expect busy.unreserved == idle.line and busy.line != idle.line
}

test "everyone who turns up in a morning is let onto their platform" (morning: Morning) {
  var shift = Shift(morning), street = Demand(morning), due = List<Rider>()
  shift.run(3600)
  for time in rush_start - 299..=rush_end { due.append(street.arrivals(time)) }
  for at in origins {
    expect shift.line.platform(at).riders() == due.count(rider => rider.from == at)
  }
}

test "an added crowd or wheelchair user joins the queue on all three lines" (from: Origin) {
  var shift = Shift(:ordinary)
  before = shift.line.entered
  shift.cause(:crowd)
  expect shift.line.platform(:qhatu).queue.size == 80
  shift.cause(:wheelchair(from))
  for one in [shift.line, shift.unreserved, shift.advised] {
    expect one.entered == before + 81 and one == shift.line
    expect one.platform(from).queue[0]
      == Rider { from, to: :centro, joined: rush_start, uses_wheelchair: true }
  }
}

test "added riders wait from when they're added" {
  var shift = Shift(:ordinary)
  shift.run(10 * minute)
  before = shift.line.platform(:qhatu).total_wait(shift.now)
  shift.cause(each(Trouble.crowd, :wheelchair(:qhatu)))
  expect shift.line.platform(:qhatu).total_wait(shift.now) == before
}

test "a morning with an added crowd has just 80 more riders" {
  var plain = Shift(:ordinary), crowded = Shift(:ordinary)
  crowded.cause(:crowd)
  plain.run(3600)
  crowded.run(3600)
  expect crowded.line.entered - plain.line.entered == 80
}

type Troubles = List<(Trouble, u8)> where it.size <= 8

test "whatever is added, a line that's run in the same way as another ends up the same" (
  morning: Morning,
  troubles: Troubles,
) {
  var idle = Shift(morning), on_autopilot = Shift(morning)
  for (trouble, seconds) in troubles {
    idle.cause(trouble)
    idle.run(seconds)
    on_autopilot.cause(trouble)
    for _ in 0..seconds { on_autopilot.tick(copy on_autopilot.suggestion) }
    expect idle.line == idle.unreserved and idle.line == on_autopilot.unreserved
    expect on_autopilot.line == on_autopilot.advised and on_autopilot.line == idle.advised
  }
}

test "added trouble brings its own riders, and changes nobody else's coming" (
  morning: Morning,
  troubles: Troubles,
) {
  var plain = Shift(morning), troubled = Shift(morning), added = [0, 0, 0, 0]
  for (trouble, seconds) in troubles {
    troubled.cause(trouble)
    if trouble == :crowd { added[Int(Station.qhatu)] += 80 }
    if trouble is :wheelchair(from) { added[Int(from)] += 1 }
    plain.run(seconds)
    troubled.run(seconds)
    for at in origins {
      more = troubled.line.platform(at).riders() - plain.line.platform(at).riders()
      expect more == added[Int(at)]
    }
  }
}

test "a gust slows all three ropes for just two minutes" {
  var shift = Shift(:market)
  shift.run(each(0, minute))
  start = shift.line.rope.meters_run
  shift.cause(:gust)
  shift.run(121)
  for one in [shift.line, shift.unreserved, shift.advised] {
    expect one.rope.meters_run - start == 120 * 2 + 5
  }
}

test "the gusts and crowds that are noted are just those that were added" (troubles: Troubles) {
  var shift = Shift(:market), gusts = List<Int>(), crowds = List<Crowd>()
  for (trouble, seconds) in troubles {
    shift.cause(trouble)
    if trouble == :gust { gusts.push(shift.now) }
    if trouble == :crowd { crowds.push(Crowd { time: shift.now, riders: 80 }) }
    expect (shift.wind() == :gale) == gusts.any(from => shift.now < from + 120)
    shift.run(seconds)
  }

  expect shift.added_crowds == crowds
  for time in rush_start..shift.now + 121 {
    spells = shift.gusts.count(spell => spell.from <= time < spell.until)
    expect spells == if gusts.any(from => from <= time < from + 120) { 1 } else { 0 }
  }
}

test "each kind of trouble marks the morning as changed" (trouble: Trouble) {
  var shift = Shift(:ordinary)
  shift.cause(trouble)
  expect shift.has_added_trouble
}

test "trouble can't be added once the morning is over" {
  var shift = Shift(:ordinary)
  shift.run(3600)
  ended = copy shift.line
  for trouble in [Trouble.gust, :crowd, :wheelchair(:qhatu)] { shift.cause(trouble) }
  expect shift.line == ended and shift.wind() == :calm and not shift.has_added_trouble
}

test "the connecting line delivers its crowd in one second" {
  var shift = Shift(:ordinary)
  shift.run(12 * minute)
  just_in = shift.line.platform(:qhatu).queue.count(rider => rider.joined == shift.now)
  expect just_in == 60
}

test "each morning's wind and crowds come just when its forecast says" (morning: Morning) {
  var shift = Shift(morning)
  while not shift.is_over() {
    spells = morning.winds().filter(spell => spell.from <= shift.now < spell.until)
    expect spells.map(spell => spell.wind) == [shift.wind()].filter(wind => wind != :calm)

    before = shift.line.platform(:qhatu).riders()
    shift.tick(all_open)
    due = morning.crowds().filter(crowd => crowd.time == shift.now).sum(crowd => crowd.riders)

    // One more may walk in from the street.
    expect due <= shift.line.platform(:qhatu).riders() - before <= due + 1
  }
}

test "taking every suggestion cuts each morning's longest wait by over a third" (morning: Morning) {
  var shift = Shift(morning)
  while not shift.is_over() { shift.tick(copy shift.suggestion) }
  expect shift.line == shift.advised
  expect 3 * worst_wait(shift.line, shift.now) < 2 * worst_wait(shift.unreserved, shift.now)
}

test "one second on autopilot marks the morning, unless that's already over" {
  second = each(0, 1800, 3599, 3600)
  var shift = Shift(:ordinary)
  for at in 0..=3600 {
    shift.tick_as(Choice(all_open, is_on_autopilot: at == second), Timetable())
  }

  expect shift.has_used_autopilot == (second < 3600)
}

// Saved bests were set against these mornings, so a change to the figures would make them unfair.
test "the same patterns at the same times give the waits that they always have" {
  figures = Morning.all.map(morning => {
    var shift = Shift(morning)
    shift.run(10 * minute)
    shift.run(20 * minute, Pattern([:wayra, :mirador, :wayra, :qhatu, :wayra]))
    while not shift.is_over() {
      shift.tick_as(Choice(all_open, is_on_autopilot: true), Timetable())
    }

    total = origins.sum(at => shift.line.platform(at).total_wait(shift.now))
    (worst_wait(shift.line, shift.now), total)
  })

  expect figures == [(1150, 1436326), (1109, 1127687), (1092, 1550066), (1416, 1873970)]
}

// Runs the line up to this time of day, written as in 7_20_06.
fn Shift.run_to(edit self, time: Int, pattern: Pattern = all_open) {
  @run(time / 10000 * 3600 + time / 100 % 100 * 60 + time % 100 - @now, pattern)
}

// The called cabin leaves the top in just this second.
fn Shift.expect_departure(edit self, time: Int, station: Station, pattern: Pattern = all_open) {
  @run_to(time - 1, pattern)
  expect @line.calls.waiting.has(station)
  @tick(pattern)
  number = @line.calls.on_its_way[station]
  expect @line.rope.position(number) == 0 and @line.cabins[number].reserved_for == station
}

// Ten riders get in, and the call ends, in just this second.
fn Shift.expect_boarding(edit self, time: Int, station: Station, pattern: Pattern = all_open) {
  @run_to(time - 1, pattern)
  before = @line.platform(station).boarded
  expect @line.calls.has(station)
  @tick(pattern)
  expect @line.platform(station).boarded == before + 10 and not @line.calls.has(station)
}

test "two calls at 07:20 get the next two cabins from the top" {
  var shift = Shift(:ordinary)
  shift.run_to(7_20_00)
  shift.call(:gradas)
  shift.call(:mirador)
  shift.expect_departure(7_20_06, :gradas)
  shift.expect_departure(7_20_18, :mirador)
  shift.expect_boarding(7_24_08, :gradas)
}

test "a call at 07:48 on my timetable gets the empty cabin 60 m above Qhatu" {
  var shift = Shift(:windy)
  last_row = Pattern([:wayra, :mirador, :wayra])
  shift.run_to(7_04_00)
  shift.run_to(7_30_00, Pattern([:wayra, :mirador, :wayra, :qhatu, :wayra]))
  shift.run_to(7_40_00, Pattern([:wayra, :gradas, :wayra, :gradas, :wayra]))
  shift.run_to(7_48_00, last_row)
  shift.call(:qhatu)
  expect shift.line.rope.position(shift.line.calls.on_its_way[:qhatu]) == 660
  shift.expect_boarding(7_48_12, :qhatu, last_row)
}

test "a call on autopilot gets the next cabin that the suggestion leaves open" {
  var shift = Shift(:ordinary)
  for _ in 0..20 * minute { shift.tick(copy shift.suggestion) }
  shift.call(:qhatu)
  shift.expect_departure(7_20_06, :qhatu, copy shift.suggestion)
}

test "a call that has waited five minutes gets the first cabin that's open" {
  var shift = Shift(:ordinary)
  shift.run_to(7_10_00, Pattern([:qhatu]))
  shift.call(:mirador)
  shift.run_to(7_15_00, Pattern([:qhatu]))
  shift.expect_departure(7_15_12, :mirador)
  shift.expect_boarding(7_16_54, :mirador)
}

test "a call can be made in the morning's last second, but not once it's over" {
  seconds = each(3599, 3600)
  var shift = Shift(:ordinary)
  shift.run(seconds)
  shift.call(:qhatu)
  expect shift.line.calls.has(:qhatu) == (seconds < 3600)
}
