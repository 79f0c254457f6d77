// Each morning's timetable, as this tab has it and as the browser keeps it.
import storage
import ./rules/mornings { Morning }
import ./rules/shift { Shift }
import ./rules/timetable { Timetable }

// Each has a key of its own, so that saving or losing one leaves the others alone.
live saved_ordinary = storage.slot("timetable-ordinary", Timetable())
live saved_windy = storage.slot("timetable-windy", Timetable())
live saved_market = storage.slot("timetable-market", Timetable())
live saved_worst = storage.slot("timetable-worst", Timetable())

// What was saved when this tab loaded each timetable or last saved it.
var last_seen = Morning.all.map(morning => last_saved(morning))

// These don't follow what other tabs save.
var timetables = @last_seen.map(saved => saved else Timetable())

// This is none if nothing valid is saved.
fn last_saved(morning: Morning) -> Timetable? {
  match morning {
    :ordinary => @saved_ordinary.found
    :windy => @saved_windy.found
    :market => @saved_market.found
    :worst => @saved_worst.found
  }
}

// A tab that was asleep hasn't heard what the others saved.
fn read_again(morning: Morning) {
  match morning {
    :ordinary => @saved_ordinary.read_again()
    :windy => @saved_windy.read_again()
    :market => @saved_market.read_again()
    :worst => @saved_worst.read_again()
  }
}

pub fn is_changed_elsewhere(morning: Morning) -> Bool {
  read_again(morning)
  saved = last_saved(morning) else return false

  // If this tab's last save failed, the saved rows differ from its own though nobody changed them.
  saved != of(morning) and saved != @last_seen[Int(morning)]
}

pub fn of(morning: Morning) -> Timetable { @timetables[Int(morning)] }

pub fn edit_rows<E>(morning: Morning, change: fn(edit Timetable) fails E) fails E {
  var edited = of(morning)
  change(edit edited)
  if edited != of(morning) { set(morning, edited) }
}

pub fn keep(shift: Shift) {
  require shift.is_over() and not shift.has_used_autopilot

  set(shift.morning, Timetable.of_minutes(shift.minute_patterns))
}

fn set(morning: Morning, timetable: Timetable) {
  @timetables[Int(morning)] = timetable
  match morning {
    :ordinary => @saved_ordinary.set(timetable)
    :windy => @saved_windy.set(timetable)
    :market => @saved_market.set(timetable)
    :worst => @saved_worst.set(timetable)
  }

  @last_seen[Int(morning)] = last_saved(morning)
}
