// Each morning's timetable, as this tab has it and as the browser keeps it.
import storage
import ./rules/mornings { Morning }
import ./rules/shift { Shift }
import ./rules/timetable { Timetable }

// Each has a key of its own, so that saving or losing one leaves the others alone.
live saved_ordinary = storage.slot("timetable-ordinary", Timetable())
live saved_windy = storage.slot("timetable-windy", Timetable())
live saved_market = storage.slot("timetable-market", Timetable())
live saved_worst = storage.slot("timetable-worst", Timetable())

// These are read once, as the page loads, and don't follow what other tabs save.
var timetables = Morning.all.map(morning => last_saved(morning))

fn last_saved(morning: Morning) -> Timetable {
  match morning {
    :ordinary => @saved_ordinary.value
    :windy => @saved_windy.value
    :market => @saved_market.value
    :worst => @saved_worst.value
  }
}

pub fn of(morning: Morning) -> Timetable { @timetables[Int(morning)] }

pub fn edit_rows<E>(morning: Morning, change: fn(edit Timetable) fails E) fails E {
  var edited = of(morning)
  change(edit edited)
  if edited != of(morning) { set(morning, edited) }
}

pub fn keep(shift: Shift) {
  require shift.is_over() and not shift.has_used_autopilot

  set(shift.morning, Timetable.of_minutes(shift.minute_patterns))
}

fn set(morning: Morning, timetable: Timetable) {
  @timetables[Int(morning)] = timetable
  match morning {
    :ordinary => @saved_ordinary.set(timetable)
    :windy => @saved_windy.set(timetable)
    :market => @saved_market.set(timetable)
    :worst => @saved_worst.set(timetable)
  }
}
