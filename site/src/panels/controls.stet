// The clock, and the buttons that run it.
import icons { Icon }
import ../console
import ../playback
import ../rules/clock { time_text }
import ./morning_picker { MorningPicker }

pub view Controls() {
  <div class="row">
    <MorningPicker/>
    <time class="clock">{time_text(console.shift.now)}</time>
    <RunButton/>
    <div class="segmented" role="group" aria-label="Pace">
      for pace in playback.paces {
        <button aria-pressed={pace == playback.pace} on.click={playback.set_pace(pace)}>
          "{pace}×"
        </button>
      }
    </div>
  </div>
}

// It stays one button when the morning ends, so that the report can give it back the focus.
view RunButton() {
  is_over = console.shift.is_over()

  <button
    class="primary run"
    on.click={if is_over { playback.open_report() } else { playback.toggle_running() }}
  >
    if is_over {
      "See the report"
    } else {
      <Icon name={if playback.is_running { icons.pause } else { icons.play }}/>
      {run_label(playback.is_running, console.shift.has_begun())}
    }
  </button>
}

table run_label(is_running: Bool, has_begun: Bool) -> Str {
  true  | _     => "Pause"
  false | true  => "Resume"
  false | false => "Start the rush"
}
