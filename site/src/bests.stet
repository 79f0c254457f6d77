// The controller's best result on each morning, which this browser keeps.
import json { Json }
import storage
import ./rules/best_waits { keep_best }
import ./rules/mornings { Morning }
import ./rules/score { worst_wait }
import ./rules/shift { Shift }

// A morning's longest wait in seconds, by the morning's name.
data Bests { waits: Map<Text, Size> = Map() }
Bests is Json

live saved = storage.slot("bests", Bests {}, from_text: read_bests)

fn read_bests(text: Str) -> Bests? {
  json.decode_saved<Bests>(text) catch _ { return salvage(text) }
}

// Reads each best by itself, so that one that isn't valid costs no other.
fn salvage(text: Str) -> Bests? {
  lenient = json.Options { allow_duplicates: true, keep_deeper_raw: true }
  document = json.parse_with(text, lenient) catch _ { return none }
  var bests = Bests {}
  for member in try document.at("waits").as_object() {
    wait = json.try_decode<Size>(member.value.json()) else continue
    bests.waits[member.name] = min(wait, bests.waits.get(member.name) else wait)
  }

  bests
}

pub fn best_for(morning: Morning) -> Size? { @saved.value.waits.get(morning.name) }

pub fn record(shift: Shift) {
  // Added trouble makes it a different morning, and the autopilot's result isn't the controller's.
  if shift.has_added_trouble or shift.has_used_autopilot { return }
  save(shift)
}

// A claim in app.stet makes this the only way to keep a best.
fn save(shift: Shift) {
  proved require not shift.has_used_autopilot

  morning = shift.morning
  wait = worst_wait(shift.line, shift.now)
  @saved.change(it => keep_best(edit it.waits, morning, wait))
}
