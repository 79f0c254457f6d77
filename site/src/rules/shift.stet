// One morning at the controls. The same riders and weather are also given to two other lines, which
// show what difference the controller makes. One reserves nothing, and one takes every suggestion.
import ./advice { suggest }
import ./cabin { Rider }
import ./clock { minute, rush_end, rush_start }
import ./demand { Demand }
import ./line { Line }
import ./mornings { Morning }
import ./pattern { Pattern, all_open }
import ./rope { Wind }
import ./score { Sample, sample }
import ./stations { Origin }

// The line opens early enough for its first cabins to reach the bottom before the shift begins.
const warm_up = 5 * minute

const sample_gap = 30
const gust_length = 2 * minute
pub const extra_crowd = 80

// What the controller can add to a morning, to see how a pattern copes.
pub type Trouble = gust | crowd | wheelchair(Origin)

pub type Shift {
  pub readonly morning: Morning,
  pub readonly now: Int = rush_start - warm_up,
  pub readonly line: Line = Line(),
  pub readonly unreserved: Line = Line(),
  pub readonly advised: Line = Line(),
  advised_pattern: Pattern = all_open,
  // This is renewed once a minute, so that it holds still long enough to be read.
  pub readonly suggestion: Pattern = all_open,
  pub readonly history: List<Sample> = [],
  pub readonly has_added_trouble: Bool = false,
  demand: Demand,
  gust_until: Int = 0,
}

pub fn Shift.new(morning: Morning) -> Shift {
  var shift = Shift { morning, demand: Demand(morning) }
  for _ in 0..warm_up { shift.tick(all_open) }
  shift
}

pub fn Shift.has_begun(self) -> Bool { @now > rush_start }

pub fn Shift.is_over(self) -> Bool { @now >= rush_end }

pub fn Shift.wind(self) -> Wind {
  if @now < @gust_until { :gale } else { @morning.wind_at(@now) }
}

// Lets one second pass.
pub fn Shift.tick(edit self, pattern: Pattern) {
  if @is_over() { return }
  wind = @wind()
  @now += 1
  for rider in @demand.arrivals(@now) { @enter(rider) }
  @line.run(@now, wind, pattern)
  @unreserved.run(@now, wind, all_open)
  @advised.run(@now, wind, @advised_pattern)

  if @now < rush_start { return }
  if @now % minute == 0 { @renew_suggestion() }
  if @now % sample_gap == 0 { @history.push(sample(@line, @unreserved, @now)) }
}

pub fn Shift.cause(edit self, trouble: Trouble) {
  if @is_over() { return }
  match trouble {
    :gust => @gust_until = @now + gust_length
    :crowd => for rider in @demand.crowd(extra_crowd, @now) { @enter(rider) }
    :wheelchair(from) => @enter(Rider { from, to: :centro, joined: @now, uses_wheelchair: true })
  }

  @has_added_trouble = true
  @renew_suggestion()
}

fn Shift.renew_suggestion(edit self) {
  @suggestion = suggest(@line, @now)
  @advised_pattern = suggest(@advised, @now)
}

fn Shift.enter(edit self, rider: Rider) {
  @line.enter(rider)
  @unreserved.enter(rider)
  @advised.enter(rider)
}
