import ./clock { minute, rush_start, time_text }
import ./pattern { Pattern }

type Minutes = Int where 0 <= it < 60
type Presses = List<(Minutes, u8)> where it.size <= 20

test "a rehearsal gives what pausing on each row's minute and setting it by hand does" (
  morning: Morning,
  presses: Presses,
) {
  var timetable = Timetable()
  for (minutes, cabin) in presses {
    time = rush_start + minutes * minute
    if not timetable.rows.any(row => row.from == time) { timetable.add(time) }
    timetable.edit_pattern(timetable.rows.count(row => row.from < time), :cycle(Int(cabin) % 8))
  }

  var by_hand = Shift(morning), mine = copy all_open
  while not by_hand.is_over() {
    for row in timetable.rows {
      if row.from == by_hand.now { mine = row.pattern }
    }

    by_hand.tick_as(Choice(mine), Timetable())
  }

  expect rehearse(morning, timetable) == figures_of(by_hand)

  // Keeping that morning gives a timetable that runs the same, with no row like the one before.
  kept = Timetable.of_minutes(by_hand.minute_patterns)
  for minutes in 0..60 {
    time = rush_start + minutes * minute
    expect kept.row_at(time).pattern == timetable.row_at(time).pattern
  }

  for at in 1..kept.rows.size { expect kept.rows[at].pattern != kept.rows[at - 1].pattern }
}

test "a pattern that's set after a minute's first second is kept from the next minute" {
  set_at = rush_start + 10 * minute + each(1, 30, 60)
  var shift = Shift(:ordinary)
  while shift.now < set_at { shift.tick(all_open) }
  while shift.now < rush_start + 45 * minute {
    shift.tick(Pattern([:wayra, :mirador, :wayra, :qhatu, :wayra]))
  }

  while not shift.is_over() {
    shift.tick(Pattern([:wayra, :wayra, :wayra, :wayra, :wayra]))
  }

  kept = Timetable.of_minutes(shift.minute_patterns)
  expect kept.rows.map(row => time_text(row.from)) == ["07:00", "07:11", "07:45"]
  expect rehearse(:ordinary, kept)
    is Figures { longest_wait: 1720, reserved_cabins: 64, unused_seats: 83, .. }
}
