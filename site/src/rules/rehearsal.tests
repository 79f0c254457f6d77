import ./clock { minute, rush_start }
import ./pattern { Pattern }

type Minutes = Int where 0 <= it < 60
type Presses = List<(Minutes, u8)> where it.size <= 20

test "a rehearsal gives what pausing on each row's minute and setting it by hand does" (
  morning: Morning,
  presses: Presses,
) {
  var plan = Timetable()
  for (minutes, cabin) in presses {
    time = rush_start + minutes * minute
    if not plan.rows.any(row => row.from == time) { plan.add(time) }
    plan.edit_pattern(plan.rows.count(row => row.from < time), :cycle(Int(cabin) % 8))
  }

  var by_hand = Shift(morning), mine = copy all_open
  while not by_hand.is_over() {
    for row in plan.rows {
      if row.from == by_hand.now { mine = row.pattern }
    }

    by_hand.tick_as(Choice(mine), Timetable())
  }

  expect rehearse(morning, plan) == figures_of(by_hand)
}
