// How the controller has chosen to run their line: by their own pattern, by timetable or on
// autopilot.
import json { Json }
import ./clock { minute }
import ./pattern { Pattern }

const stays_fresh = 5 * minute

pub type Choice {
  pub readonly own: Pattern,
  pub readonly is_on_autopilot: Bool,
  // This stays on while the autopilot overrides it.
  // A setup that was saved before there were timetables doesn't have it.
  pub readonly follows_timetable: Bool = false,
  // When their own pattern was taken from a suggestion, or none if it counts as made by hand.
  taken_at: Int? = none,
}

// These names are in people's browsers, so they have to stay. "is_following" is from before there
// were timetables, when it meant following the suggestions, which is what the autopilot does.
pub Choice is Json {
  own as "own_pattern"
  is_on_autopilot as "is_following"
  skip taken_at
}

pub fn Choice.new(
  take own: Pattern,
  is_on_autopilot: Bool = false,
  follows_timetable: Bool = false,
) -> Choice {
  claim identical(result, Choice { own, is_on_autopilot, follows_timetable, taken_at: none })

  Choice { own, is_on_autopilot, follows_timetable }
}

// `planned` is what the timetable has for the present second.
pub fn Choice.in_force(self, suggestion: Pattern, planned: Pattern) -> Pattern {
  if @is_on_autopilot { suggestion } else if @follows_timetable { planned } else { @own }
}

pub fn Choice.set_autopilot(edit self, is_on: Bool) {
  claim identical(self, Choice { ..old self, is_on_autopilot: is_on })

  @is_on_autopilot = is_on
}

pub fn Choice.follow_timetable(edit self, is_on: Bool) {
  claim identical(self, Choice {
    ..old self,
    follows_timetable: is_on,
    is_on_autopilot: @is_on_autopilot,
  })

  claim @is_on_autopilot == (old @is_on_autopilot and not is_on)

  @follows_timetable = is_on
  if is_on { @is_on_autopilot = false }
}

pub fn Choice.take_suggestion(edit self, suggestion: Pattern, planned: Pattern, now: Int) {
  spec shown = if old @follows_timetable { planned } else { old @own }
  claim if old @is_on_autopilot or shown == suggestion {
    identical(self, old self)
  } else {
    @own == suggestion and @taken_at == now and not @is_on_autopilot and not @follows_timetable
  }

  if @in_force(suggestion, planned) == suggestion { return }
  @follows_timetable = false
  @own = suggestion
  @taken_at = now
}

pub fn Choice.count_as_handmade(edit self) {
  claim identical(self, Choice { ..old self, taken_at: none })

  @taken_at = none
}

// When the pattern in force was taken, if it's a suggestion that has gone stale.
pub fn Choice.taken_at_if_stale(self, suggestion: Pattern, now: Int) -> Int? {
  claim every time: Int {
    (result == time)
      == (not @is_on_autopilot
        and not @follows_timetable
        and @taken_at == time
        and now - time >= 300
        and suggestion != @own)
  }

  if @is_on_autopilot or @follows_timetable { return none }
  time = try @taken_at
  if now - time >= stays_fresh and @own != suggestion { time } else { none }
}

test "the five minutes run from the second of taking, and only another suggestion restarts them" {
  (first, second) = (Pattern([:wayra, :qhatu]), Pattern([:qhatu, :wayra]))
  var choice = Choice(Pattern([:wayra]))
  choice.take_suggestion(first, second, 40)
  choice.take_suggestion(first, second, 100)
  expect choice.taken_at_if_stale(second, 339) is none
  expect choice.taken_at_if_stale(second, 340) == 40
  expect choice.taken_at_if_stale(first, 340) is none
}
