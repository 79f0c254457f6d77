import icons { Icon }
import widgets/dialog
import widgets/shortcuts
import widgets/tooltips
import ./bests
import ./commands { Action, commands }
import ./console
import ./diagram/diagram { Diagram }
import ./panels/chart { Chart }
import ./panels/conditions { Conditions }
import ./panels/controls { Controls }
import ./panels/help { Help }
import ./panels/pattern_editor { PatternEditor }
import ./panels/report { Report }
import ./panels/scoreboard { Scoreboard }
import ./panels/suggestion { Suggestion }
import ./panels/timetable_editor { TimetableEditor }
import ./panels/waits { Waits }
import ./playback
import ./rules/best_waits { keep_best }
import ./rules/line { Line }
import ./rules/shift { Shift }
import ./setup
import ./timetable_edits
import ./timetables

// Whatever the page does, a rider who enters one of a shift's three lines enters them all.
claim never uses Line.enter except [Shift.enter]

// Nor can one line be run on without the other two.
claim never uses Line.run except [Shift.tick]

// Only the controller makes calls, so there are none in a rehearsal or on the other two lines.
claim never uses Line.call except [Shift.call]
claim never uses Shift.call except [console.call]

// No second escapes the record of who ran it, and no best is kept without consulting that record.
claim never uses Shift.tick except [Shift.new, Shift.tick_as]
claim never uses keep_best except [bests.save]

// A timetable changes only by an edit to its rows, or by keeping a morning once that's confirmed.
claim never uses timetables.set except [timetable_edits.edit_rows, timetables.keep]
claim before timetables.keep(_) { dialog.confirm returned true }

// Rows that another tab has saved are replaced only after a yes, and there's no other way to save.
claim before timetables.set(morning, _) {
  dialog.confirm returned true or timetables.is_changed_elsewhere(morning) returned false
}

claim never uses Storage.set except [timetables.set, setup.save, bests.save]

var shows_help = false

view Page() {
  var keys = shortcuts.Listener()
  live marks = if console.follows_timetable {
    console.timetable.rows.map(row => Int(row.from))
  } else {
    []
  }

  <main
    class="console dark"
    on.keydown={
      if @keys.press(event, commands) is some(chosen) and not event.repeat { perform(chosen) }
    }
  >
    <Header/>
    <Diagram shift={console.shift} part_second={playback.part_second}/>
    <Waits line={console.shift.line} now={console.shift.now}/>
    <div class="panels">
      <PatternEditor/>
      <Suggestion/>
      <Conditions/>
    </div>
    <div class="panels">
      <Chart
        morning={console.shift.morning}
        gusts={console.shift.gusts}
        added_crowds={console.shift.added_crowds}
        history={console.shift.history}
        marks={@marks}
      />
      <Scoreboard shift={console.shift}/>
    </div>
    <div class="panels">
      <TimetableEditor/>
    </div>
    if playback.report != :closed {
      <Report
        shift={console.shift}
        opened_by_itself={playback.report == :opened_by_itself}
        on.close={playback.close_report()}
        on.begin={playback.begin(value)}
      />
    }
    if @shows_help { <Help on.close={@shows_help = false}/> }
    <dialog.ConfirmDialog/>
    <tooltips.Tooltips/>
  </main>
}

view Header() {
  <header>
    <div class="title">
      <hgroup>
        <h1>"Empty Cabins for Midway Stations"</h1>
        <p>"Cabins fill at the top. Send some out empty, and keep the longest wait short."</p>
      </hgroup>
      <button
        class="icon ghost"
        aria-label="Help"
        data-tip="How it works"
        on.click={perform(:help)}
      >
        <Icon name={icons.circle_question_mark}/>
      </button>
    </div>
    <Controls/>
  </header>
}

fn perform(chosen: Action) {
  match chosen {
    :run => playback.toggle_running()
    :take_suggestion => console.take_suggestion()
    :autopilot => console.set_autopilot(not console.is_on_autopilot)
    :timetable => console.follow_timetable(not console.follows_timetable)
    :open_all => console.edit_pattern(:open_all)
    :help => {
      playback.pause()
      @shows_help = true
    }
  }
}
