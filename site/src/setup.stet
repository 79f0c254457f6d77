// What this browser keeps of the console for the next time that the page loads.
import json { Json }
import storage
import ./rules/mornings { Morning }
import ./rules/pattern { Pattern, all_open }

pub data Setup {
  morning: Morning,
  own_pattern: Pattern,
  is_on_autopilot: Bool,
  follows_timetable: Bool = false,
}

Setup is Json { is_on_autopilot as "is_following" }

const first_visit = Setup { morning: :ordinary, own_pattern: all_open, is_on_autopilot: false }

live saved = storage.slot("setup", first_visit)

pub fn last_saved() -> Setup { @saved.value }

pub fn save(setup: Setup) { @saved.set(setup) }
