// One morning at the controls. The same riders and weather are also given to two other lines, which
// show what difference the controller makes. One reserves nothing, and one takes every suggestion.
import ./advice { suggest }
import ./cabin { Rider }
import ./choice { Choice }
import ./clock { minute, rush_end, rush_start }
import ./demand { Demand }
import ./line { Line, is_entered_by, leaves_for }
import ./mornings { Crowd, Morning, WindSpell }
import ./pattern { Pattern, all_open }
import ./rope { Wind }
import ./score { Sample, sample }
import ./stations { Midway, Origin, Station }
import ./timetable { Timetable }

// The line opens early enough for its first cabins to reach the bottom before the shift begins.
const warm_up = 5 * minute

const sample_gap = 30
const gust_length = 2 * minute
pub const extra_crowd = 80

// What the controller can add to a morning, to see how a pattern copes.
pub type Trouble = gust | crowd | wheelchair(Origin)

pub type Shift {
  pub readonly morning: Morning,
  pub readonly now: Int = rush_start - warm_up,
  pub readonly line: Line = Line(),
  pub readonly unreserved: Line = Line(),
  pub readonly advised: Line = Line(),
  advised_pattern: Pattern = all_open,
  // This is renewed once a minute, so that it holds still long enough to be read.
  pub readonly suggestion: Pattern = all_open,
  pub readonly history: List<Sample> = [],
  // The pattern that ran the first second of each minute since 07:00.
  pub readonly minute_patterns: List<Pattern> = [],
  pub readonly has_added_trouble: Bool = false,
  pub readonly has_used_autopilot: Bool = false,
  // The wind and crowds that were added, in order. Gusts that run together are one spell.
  pub readonly gusts: List<WindSpell> = [],
  pub readonly added_crowds: List<Crowd> = [],
  demand: Demand,
}
  claim @unreserved.entered == @line.entered and @advised.entered == @line.entered
  claim every cabin in @unreserved.cabins { cabin.reserved_for is none }
  claim @unreserved.calls.is_empty() and @advised.calls.is_empty()
  claim @minute_patterns.size == max(@now - 7 * 3600 + 59, 0) / 60

spec fn has_run_in(before: Line, after: Line, wind: Wind) -> Bool {
  after.rope.meters_run == before.rope.meters_run + before.rope.next_move(wind)
}

// A cabin that has just come round to the top has the reservation that this pattern gives it, or
// else that of the first waiting call.
spec fn has_followed(before: Line, after: Line, pattern: Pattern) -> Bool {
  every number, cabin in after.cabins {
    if after.rope.meters_run != before.rope.meters_run and after.rope.place(number) == 0 {
      cabin.reserved_for == leaves_for(pattern, after.rope, before.calls.waiting)
    } else {
      true
    }
  }
}

pub fn Shift.new(morning: Morning) -> Shift {
  var shift = Shift { morning, demand: Demand(morning) }
  for _ in 0..warm_up { shift.tick(all_open) }
  shift
}

pub fn Shift.has_begun(self) -> Bool { @now > rush_start }

pub fn Shift.is_over(self) -> Bool { @now >= rush_end }

pub fn Shift.wind(self) -> Wind {
  if @gusts.last() is some(gust) and @now < gust.until { gust.wind } else { @morning.wind_at(@now) }
}

// Lets one second pass, with the controller's line run as they've chosen.
pub fn Shift.tick_as(edit self, choice: Choice, timetable: Timetable) {
  require @now >= rush_start

  spec chosen = if choice.is_on_autopilot {
    old @suggestion
  } else if choice.follows_timetable {
    timetable.row_at(old @now).pattern
  } else {
    choice.own
  }

  claim has_followed(old @line, @line, chosen)

  // The morning is marked just when the autopilot has run a second of it.
  claim @has_used_autopilot
    == (old @has_used_autopilot or (choice.is_on_autopilot and @now > old @now))

  if choice.is_on_autopilot and not @is_over() { @has_used_autopilot = true }
  @tick(choice.in_force(@suggestion, timetable.row_at(@now).pattern))
}

// Lets one second pass.
pub fn Shift.tick(edit self, pattern: Pattern) {
  // All three ropes run in the same wind.
  claim if not old @is_over() {
    has_run_in(old @line, @line, old @wind())
      and has_run_in(old @unreserved, @unreserved, old @wind())
      and has_run_in(old @advised, @advised, old @wind())
  }

  // The controller's pattern is the one that their own line runs.
  claim has_followed(old @line, @line, pattern)

  // It's noted down just when this is the first second of one of the rush's minutes.
  spec is_noted = 7 * 3600 <= old @now < 8 * 3600 and old @now % 60 == 0
  claim @minute_patterns == old @minute_patterns + if is_noted { [pattern] } else { [] }

  claim @now == if old @is_over() { old @now } else { old @now + 1 }
  claim @has_used_autopilot == old @has_used_autopilot

  if @is_over() { return }
  wind = @wind()
  if @now >= rush_start and @now % minute == 0 { @minute_patterns.push(pattern) }
  @now += 1
  for rider in @demand.arrivals(@now) {
    // Letting riders in moves none of the three ropes.
    invariant identical(@line.rope, old @line.rope)
    invariant identical(@unreserved.rope, old @unreserved.rope)
    invariant identical(@advised.rope, old @advised.rope)

    @enter(rider)
  }

  @line.run(@now, wind, pattern)
  @unreserved.run(@now, wind, all_open)
  @advised.run(@now, wind, @advised_pattern)

  if @now < rush_start { return }
  if @now % minute == 0 { @renew_suggestion() }
  if @now % sample_gap == 0 { @history.push(sample(@line, @unreserved, @now)) }
}

// Only the controller's line gets the call. It isn't trouble, and doesn't renew the suggestion.
pub fn Shift.call(edit self, station: Midway) {
  claim identical(self, Shift { ..old self, line: @line })
  claim if @now < 8 * 3600 { @line.calls.has(station) } else { identical(@line, old @line) }
  claim every other: Station {
    other == station or @line.calls.has(other) == (old @line.calls).has(other)
  }

  if not @is_over() { @line.call(station) }
}

pub fn Shift.cause(edit self, trouble: Trouble) {
  // Trouble comes on top of a morning, and changes neither its weather nor who is still to come.
  claim @morning == old @morning and @now == old @now and identical(@demand, old @demand)
  claim @has_used_autopilot == old @has_used_autopilot

  if @is_over() { return }
  match trouble {
    :gust => @add_gust()
    :crowd => {
      for rider in @demand.added_crowd(extra_crowd, @now) { @enter(rider) }
      @added_crowds.push(Crowd { time: @now, riders: extra_crowd })
    }
    :wheelchair(from) => @enter(Rider { from, to: :centro, joined: @now, uses_wheelchair: true })
  }

  @has_added_trouble = true
  @renew_suggestion()
}

fn Shift.add_gust(edit self) {
  until = @now + gust_length
  if edit @gusts.last() is some(latest) and @now <= latest.until {
    latest.until = until
  } else {
    @gusts.push(WindSpell { from: @now, until, wind: :gale })
  }
}

fn Shift.renew_suggestion(edit self) {
  @suggestion = suggest(@line, @now)
  @advised_pattern = suggest(@advised, @now)
}

// A claim in app.stet makes this the only way onto a line.
fn Shift.enter(edit self, rider: Rider) {
  claim is_entered_by(old @line, @line, rider)
  claim is_entered_by(old @unreserved, @unreserved, rider)
  claim is_entered_by(old @advised, @advised, rider)

  @line.enter(rider)
  @unreserved.enter(rider)
  @advised.enter(rider)
}
