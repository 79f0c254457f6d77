// Each morning's timetable, as this tab has it and as the browser keeps it.
import json
import storage
import ./rules/mornings { Morning }
import ./rules/shift { Shift }
import ./rules/timetable { Timetable }

// Each has a key of its own, so that saving or losing one leaves the others alone. They're
// constants so that Stet stops any change that would lose one.
const ordinary_key = "timetable-ordinary"
const windy_key = "timetable-windy"
const market_key = "timetable-market"
const worst_key = "timetable-worst"

table key_of(morning: Morning) -> Str {
  :ordinary => ordinary_key
  :windy    => windy_key
  :market   => market_key
  :worst    => worst_key
}

// Every save goes through a slot, because a slot tells the controller if it fails.
live ordinary_slot = storage.slot(ordinary_key, none, from_text: read_for_slot)
live windy_slot = storage.slot(windy_key, none, from_text: read_for_slot)
live market_slot = storage.slot(market_key, none, from_text: read_for_slot)
live worst_slot = storage.slot(worst_key, none, from_text: read_for_slot)

// A slot takes damaged text as "no timetable". If it refused that text, it would go on holding its
// old rows, and wouldn't write those same rows over the damage.
fn read_for_slot(text: Str) -> Timetable?? { some(json.try_decode<Timetable>(text)) }

// This is none if nothing valid is saved. It can't ask a slot, since after a save has failed, that
// holds the unsaved rows and doesn't hear other tabs.
fn last_saved(morning: Morning) -> Timetable? {
  json.try_decode<Timetable>(try Storage.get(:local, key_of(morning)))
}

// What was saved when this tab loaded each timetable or last saved it.
var last_seen = Morning.all.map(morning => last_saved(morning))

// These don't change when other tabs save.
var timetables = @last_seen.map(saved => saved else Timetable())

pub fn is_changed_elsewhere(morning: Morning) -> Bool {
  saved = last_saved(morning) else return false

  // If this tab's last save failed, the saved rows differ from its own though nobody changed them.
  saved != of(morning) and saved != @last_seen[Int(morning)]
}

pub fn of(morning: Morning) -> Timetable { @timetables[Int(morning)] }

pub fn keep(shift: Shift) {
  require shift.is_over() and not shift.has_used_autopilot

  set(shift.morning, Timetable.of_minutes(shift.minute_patterns))
}

// Claims in app.stet say who may call this, and when.
pub fn set(morning: Morning, timetable: Timetable) {
  @timetables[Int(morning)] = timetable
  saved = some(copy timetable)
  match morning {
    :ordinary => @ordinary_slot.set(saved)
    :windy => @windy_slot.set(saved)
    :market => @market_slot.set(saved)
    :worst => @worst_slot.set(saved)
  }

  @last_seen[Int(morning)] = last_saved(morning)
}
