// The clock, and the buttons that run it.
import icons { Icon }
import ../console
import ../rules/clock { time_text }
import ./morning_picker { MorningPicker }

pub view Controls() {
  <div class="row">
    <MorningPicker/>
    <time class="clock">{time_text(console.shift.now)}</time>
    <button
      class="primary run"
      disabled={console.shift.is_over()}
      on.click={console.toggle_running()}
    >
      <Icon name={if console.is_running { icons.pause } else { icons.play }}/>
      if console.is_running {
        "Pause"
      } else if console.shift.has_begun() {
        "Resume"
      } else {
        "Start the rush"
      }
    </button>
    <div class="segmented" role="group" aria-label="Pace">
      for pace in console.paces {
        <button aria-pressed={pace == console.pace} on.click={console.set_pace(pace)}>
          "{pace}×"
        </button>
      }
    </div>
  </div>
}
