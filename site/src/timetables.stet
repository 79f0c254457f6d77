// Each morning's timetable, as this tab has it.
import ./rules/mornings { Morning }
import ./rules/timetable { Timetable }

var timetables = Morning.all.map(_ => Timetable())

pub fn of(morning: Morning) -> Timetable { @timetables[Int(morning)] }

pub fn set(morning: Morning, timetable: Timetable) { @timetables[Int(morning)] = timetable }
