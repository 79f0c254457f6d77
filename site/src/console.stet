// What the page knows, and everything that the controller can do to it.
import ./bests
import ./rules/choice { Choice }
import ./rules/mornings { Morning }
import ./rules/pattern { Change }
import ./rules/shift { Shift, Trouble }
import ./rules/stations { Midway }
import ./setup { Setup }
import ./timetables

// Seconds on the line for each second of real time.
pub const paces = [5, 20, 60]

pub type ReportState = closed | opened_by_itself | opened_by_hand

// The setup as this tab last loaded or saved it. It doesn't follow what other tabs save.
var kept_setup = setup.last_saved()

pub var shift = Shift(@kept_setup.morning)
pub var pace = 20
pub var is_running = false
pub var report = ReportState.closed

pub live morning = @shift.morning
pub live timetable = timetables.of(@morning)

var choice = Choice(
  @kept_setup.own_pattern,
  is_on_autopilot: @kept_setup.is_on_autopilot,
  follows_timetable: @kept_setup.follows_timetable,
)

pub live is_on_autopilot = @choice.is_on_autopilot
pub live follows_timetable = @choice.follows_timetable
live due_row = @timetable.row_at(@shift.now)
pub live pattern = @choice.in_force(@shift.suggestion, @due_row.pattern)

pub live start_of_row_in_force = if @follows_timetable and not @is_on_autopilot {
  some(@due_row.from)
} else {
  none
}

pub live taken_at_if_stale = @choice.taken_at_if_stale(@shift.suggestion, @shift.now)

// How much of the next second has gone by, from 0 to 1.
pub var part_second = 0.0

pub fn set_pace(chosen: Int) { @pace = chosen }

pub fn toggle_running() { @is_running = not @is_running and not @shift.is_over() }

pub fn pause() { @is_running = false }

pub fn open_report() { @report = :opened_by_hand }

pub fn close_report() { @report = :closed }

pub fn begin(morning: Morning) {
  @shift = Shift(morning)
  @choice.count_as_handmade()
  @part_second = 0.0
  close_report()
  pause()
}

pub fn cause(trouble: Trouble) { @shift.cause(trouble) }

pub fn call(station: Midway) {
  // A call changes no pattern, timetable or switch.
  claim identical(@choice, old @choice)
  claim never uses timetables.set

  @shift.call(station)
}

// An edit starts from the pattern that's shown, even if that's the autopilot's or a row's.
pub fn edit_pattern(change: Change) {
  var edited = @pattern
  edited.apply(change)
  @choice = Choice(edited, is_on_autopilot: false, follows_timetable: false)
}

pub fn take_suggestion() {
  @choice.take_suggestion(@shift.suggestion, @due_row.pattern, @shift.now)
}

pub fn set_autopilot(is_on: Bool) { @choice.set_autopilot(is_on) }

pub fn follow_timetable(is_on: Bool) { @choice.follow_timetable(is_on) }

live current_setup = Setup {
  morning: @shift.morning,
  own_pattern: @choice.own,
  is_on_autopilot: @is_on_autopilot,
  follows_timetable: @follows_timetable,
}

task keep_setup {
  restart on @current_setup

  // Only a change is saved, so a tab that's just opening never replaces another's setup.
  if @current_setup == @kept_setup { return }
  @kept_setup = @current_setup
  setup.save(@kept_setup)
}

task keep_time {
  run while @is_running

  var last_frame = await Window.next_frame()
  loop {
    frame = await Window.next_frame()

    // A hidden tab gets no frames, and the morning shouldn't go by unseen.
    advance(min(frame - last_frame, 250.0) * F64(@pace) / 1000.0)
    last_frame = frame
  }
}

fn advance(seconds: F64) {
  @part_second += seconds
  while @part_second >= 1.0 {
    @part_second -= 1.0
    @shift.tick_as(@choice, @timetable)
  }

  if @shift.is_over() { finish() }
}

fn finish() {
  pause()
  bests.record(@shift)
  @report = :opened_by_itself
}
