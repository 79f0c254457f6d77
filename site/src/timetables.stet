// Each morning's timetable, as this tab has it and as the browser keeps it.
import json
import storage
import ./rules/mornings { Morning }
import ./rules/shift { Shift }
import ./rules/timetable { Timetable }

// Each has a key of its own, so that saving or losing one leaves the others alone.
live saved_ordinary = storage.slot("timetable-ordinary", Timetable())
live saved_windy = storage.slot("timetable-windy", Timetable())
live saved_market = storage.slot("timetable-market", Timetable())
live saved_worst = storage.slot("timetable-worst", Timetable())

fn key_of(morning: Morning) -> Text { "timetable-{morning.name}" }

// What was saved when this tab loaded each timetable or last saved it.
var last_seen = Morning.all.map(morning => last_saved(morning))

// These don't follow what other tabs save.
var timetables = @last_seen.map(saved => saved else Timetable())

// This is none if nothing valid is saved. It doesn't ask a slot, which goes on holding its own
// value after a save that failed, or once what's saved is damaged.
fn last_saved(morning: Morning) -> Timetable? {
  json.try_decode<Timetable>(try Storage.get(:local, key_of(morning)))
}

pub fn is_changed_elsewhere(morning: Morning) -> Bool {
  saved = last_saved(morning) else return false

  // If this tab's last save failed, the saved rows differ from its own though nobody changed them.
  saved != of(morning) and saved != @last_seen[Int(morning)]
}

pub fn of(morning: Morning) -> Timetable { @timetables[Int(morning)] }

pub fn keep(shift: Shift) {
  require shift.is_over() and not shift.has_used_autopilot

  set(shift.morning, Timetable.of_minutes(shift.minute_patterns))
}

// Claims in app.stet say who may call this, and when.
pub fn set(morning: Morning, timetable: Timetable) {
  @timetables[Int(morning)] = timetable
  match morning {
    :ordinary => @saved_ordinary.set(timetable)
    :windy => @saved_windy.set(timetable)
    :market => @saved_market.set(timetable)
    :worst => @saved_worst.set(timetable)
  }

  // A slot doesn't write a value that it already holds, even over damaged text.
  if last_saved(morning) is none {
    _ = Storage.set(:local, key_of(morning), json.encode(timetable))
  }

  @last_seen[Int(morning)] = last_saved(morning)
}
