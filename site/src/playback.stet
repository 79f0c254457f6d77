// Plays the console's morning in real time, from its start to its report.
import ./bests
import ./console
import ./rules/mornings { Morning }

// Seconds on the line for each second of real time.
pub const paces = [5, 20, 60]

pub type ReportState = closed | opened_by_itself | opened_by_hand

pub var pace = 20
pub var is_running = false
pub var report = ReportState.closed

// How much of the next second has gone by, from 0 to 1.
pub var part_second = 0.0

pub fn set_pace(chosen: Int) { @pace = chosen }

pub fn toggle_running() {
  @is_running = not @is_running and not console.shift.is_over()
}

pub fn pause() { @is_running = false }

pub fn open_report() { @report = :opened_by_hand }

pub fn close_report() { @report = :closed }

pub fn begin(morning: Morning) {
  console.replace_shift(morning)
  @part_second = 0.0
  close_report()
  pause()
}

task keep_time {
  run while @is_running

  var last_frame = await Window.next_frame()
  loop {
    frame = await Window.next_frame()

    // A hidden tab gets no frames, and the morning shouldn't go by unseen.
    advance(min(frame - last_frame, 250.0) * F64(@pace) / 1000.0)
    last_frame = frame
  }
}

fn advance(seconds: F64) {
  @part_second += seconds
  while @part_second >= 1.0 {
    @part_second -= 1.0
    console.tick()
  }

  if console.shift.is_over() { finish() }
}

fn finish() {
  pause()
  bests.record(console.shift)
  @report = :opened_by_itself
}
