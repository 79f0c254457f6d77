// Every way to change the chosen morning's timetable, and the two questions that guard a save. A
// function that returns a Bool returns false if the controller cancels.
import widgets/dialog
import ./console
import ./playback
import ./rules/pattern { Change }
import ./rules/timetable { Timetable }
import ./timetables

pub fn add(time: Int) -> Bool { await edit_rows(it => it.add(time)) }

pub fn retime(at: Int, time: Int) -> Bool { await edit_rows(it => it.retime(at, time)) }

pub fn remove(at: Int) -> Bool { await edit_rows(it => it.remove(at)) }

pub action edit_pattern(at: Int, change: Change) {
  skip if running

  _ = await edit_rows(it => it.edit_pattern(at, change))
}

// An edit asks only if it would replace another tab's rows.
fn edit_rows<E>(change: fn(edit Timetable) fails E) -> Bool fails E {
  morning = console.morning
  var edited = copy console.timetable
  change(edit edited)
  if edited == console.timetable { return true }
  if timetables.is_changed_elsewhere(morning) {
    playback.pause()
    detail = "Another tab has saved different rows for “{morning.label}”, and this edit would "
      + "replace them. A reload gets the other tab's rows, if you cancel."
    if not await may_replace("Replace another tab's timetable?", detail) { return false }
  }

  timetables.set(morning, edited)
  true
}

// Keeping a finished morning always asks, and so needs no question about other tabs.
pub fn keep_morning() -> Bool {
  shift = console.shift
  detail = "It replaces the timetable for “{shift.morning.label}” with the patterns that you ran."
  if not await may_replace("Keep this morning as its timetable?", detail) { return false }
  timetables.keep(shift)
  true
}

fn may_replace(question: Str, detail: Str) -> Bool {
  await dialog.confirm(
    question,
    detail: detail,
    accept: "Replace it",
    decline: "Cancel",
    is_destructive: true,
  )
}
