// Choosing a morning, and starting one again.
import icons { Icon }
import widgets/dialog
import widgets/menus
import ../bests
import ../console
import ../playback
import ../rules/clock { time_text, wait_text }
import ../rules/mornings { Morning }

// This is a menu, since a Select keeps typed letters from the shortcuts even while it's closed.
pub view MorningPicker() {
  current = console.shift.morning
  is_untouched = not console.shift.has_begun()
    and not console.shift.has_added_trouble
    and console.shift.line.calls.is_empty()

  <menus.Menu class="morning" popup_label="Mornings">
    view label() { {current.label}<Icon name={icons.chevron_down}/> }
    for morning in Morning.all {
      <menus.RadioItem
        checked={morning == current}
        aria-label={morning.label}
        on.click={if morning != current { ask_to_begin(morning) }}
      >
        <span class="choice">
          {morning.label}
          <small class="muted">{morning.outlook}</small>
          <Best morning={morning}/>
        </span>
      </menus.RadioItem>
    }
  </menus.Menu>
  <button
    class="icon"
    aria-label="Start over"
    data-tip="Start over"
    disabled={is_untouched}
    on.click={ask_to_begin(current)}
  >
    <Icon name={icons.rotate_ccw}/>
  </button>
}

pub view Best(morning: Morning) {
  if bests.best_for(morning) is some(wait) {
    <small class="best success">"Your best: {wait_text(wait)}"</small>
  }
}

pub action ask_to_begin(morning: Morning) {
  skip if running

  playback.pause()
  if console.shift.has_begun() and not console.shift.is_over() {
    detail = "You've got as far as {time_text(console.shift.now)}. Your pattern will be kept."
    if not await dialog.confirm(
      "Leave this morning?",
      detail: detail,
      accept: "Leave",
      decline: "Stay",
    ) {
      return
    }
  }

  playback.begin(morning)
}
