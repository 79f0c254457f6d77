// The morning that's being played, how the controller has chosen to run it, and their controls.
import ./rules/choice { Choice }
import ./rules/mornings { Morning }
import ./rules/pattern { Change }
import ./rules/shift { Shift, Trouble }
import ./rules/stations { Midway }
import ./setup
import ./timetables

pub var shift = Shift(setup.kept_morning())
var choice = setup.kept_choice()

pub live morning = @shift.morning
pub live timetable = timetables.of(@morning)

// Nothing reads this. It saves the setup whenever that changes.
live setup_keeper = setup.keeper(@morning, @choice)

pub live is_on_autopilot = @choice.is_on_autopilot
pub live follows_timetable = @choice.follows_timetable
live due_row = @timetable.row_at(@shift.now)
pub live pattern = @choice.in_force(@shift.suggestion, @due_row.pattern)

pub live start_of_row_in_force = if @follows_timetable and not @is_on_autopilot {
  some(@due_row.from)
} else {
  none
}

pub live taken_at_if_stale = @choice.taken_at_if_stale(@shift.suggestion, @shift.now)

// This and `tick` are for playback.stet, which keeps its clock in step with them.
pub fn replace_shift(morning: Morning) {
  @shift = Shift(morning)
  @choice.count_as_handmade()
}

pub fn tick() { @shift.tick_as(@choice, @timetable) }

pub fn cause(trouble: Trouble) { @shift.cause(trouble) }

pub fn call(station: Midway) {
  // A call changes no pattern, timetable or switch.
  claim identical(@choice, old @choice)
  claim never uses timetables.set

  @shift.call(station)
}

// An edit starts from the pattern that's shown, even if that's the autopilot's or a row's.
pub fn edit_pattern(change: Change) {
  var edited = @pattern
  edited.apply(change)
  @choice = Choice(edited, is_on_autopilot: false, follows_timetable: false)
}

pub fn take_suggestion() {
  @choice.take_suggestion(@shift.suggestion, @due_row.pattern, @shift.now)
}

pub fn set_autopilot(is_on: Bool) { @choice.set_autopilot(is_on) }

pub fn follow_timetable(is_on: Bool) { @choice.follow_timetable(is_on) }
