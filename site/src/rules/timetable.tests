fn at_minute(minutes: Int) -> Int { rush_start + minutes * minute }

test "a row is in force from the first second of its minute" {
  var timetable = Timetable()
  timetable.add(at_minute(30))
  starts = [0, 1799, 1800, 3600].map(seconds => timetable.row_at(rush_start + seconds).from)
  expect starts == [0, 0, 30, 30].map(at_minute)
}

test "a row can be at any free minute from 07:01 to 07:59, and at no other time" {
  var timetable = Timetable()
  for time in [at_minute(-1), at_minute(60), at_minute(30) + 30] {
    expect timetable.add(time) fails Refusal.unusable
  }

  for minutes in reverse 1..60 { timetable.add(at_minute(minutes)) }
  expect timetable.rows.map(row => row.from) == List.filled_by(60, at_minute)
  for row in copy timetable.rows { expect timetable.add(row.from) fails Refusal.taken(_) }
}

// These are few, so that steps often ask for the same minute.
type Minutes = Int where -1 <= it <= 8
type Step = add(Minutes) | retime(u8, Minutes) | remove(u8) | press(u8)

// The model has a place for each minute, which is empty unless a row starts then.
test "a timetable agrees with a plain model" (steps: List<Step>) {
  var timetable = Timetable(), model: List<Pattern?> = List.filled(60, none)
  model[0] = all_open
  for step in steps {
    used = List.filled_by(60, it => it).filter(it => model[it] is not none)
    match step {
      :add(to) if to < 0 or used.has(to) => expect timetable.add(at_minute(to)) fails _
      :add(to) => {
        timetable.add(at_minute(to))
        model[to] = model[used.filter(it => it < to).max() else 0]
      }
      :retime(number, to) if used.size > 1 => {
        at = 1 + Int(number) % (used.size - 1)
        if to < 0 or (used.has(to) and to != used[at]) {
          expect timetable.retime(at, at_minute(to)) fails _
        } else {
          timetable.retime(at, at_minute(to))
          model.swap(used[at], to)
        }
      }
      :remove(number) if used.size > 1 => {
        at = 1 + Int(number) % (used.size - 1)
        timetable.remove(at)
        model[used[at]] = none
      }
      :retime(_, _) | :remove(_) => continue
      :press(number) => {
        at = Int(number) % used.size
        timetable.edit_pattern(at, :cycle(at % 8))
        if edit model[used[at]] is some(kept) { kept.cycle(at % 8) }
      }
    }

    var expected = List<Row>()
    for minutes, place in model {
      if place is some(kept) {
        expected.push(Row { from: at_minute(minutes), pattern: kept })
      }

      expect timetable.row_at(at_minute(minutes) + 59) == expected.last()
    }

    expect timetable.rows == expected
  }
}
