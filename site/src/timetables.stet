// Each morning's timetable, as this tab has it.
import ./rules/mornings { Morning }
import ./rules/shift { Shift }
import ./rules/timetable { Timetable }

var timetables = Morning.all.map(_ => Timetable())

pub fn of(morning: Morning) -> Timetable { @timetables[Int(morning)] }

pub fn edit_rows<E>(morning: Morning, change: fn(edit Timetable) fails E) fails E {
  var edited = of(morning)
  change(edit edited)
  if edited != of(morning) { set(morning, edited) }
}

pub fn keep(shift: Shift) {
  require shift.is_over() and not shift.has_used_autopilot

  set(shift.morning, Timetable.of_minutes(shift.minute_patterns))
}

fn set(morning: Morning, timetable: Timetable) { @timetables[Int(morning)] = timetable }
