// A button for each midway station, which calls one cabin there.
import ../console
import ../rules/stations { midway }

pub view CallButtons() {
  calls = console.shift.line.calls

  <div class="row calls" role="group" aria-labelledby="call-a-cabin">
    <span id="call-a-cabin">"Call a cabin"</span>
    <div class="stations">
      for station in midway {
        <button
          class="for-{station.name}"
          class.called={calls.has(station)}
          disabled={calls.has(station) or console.shift.is_over()}
          on.click={console.call(station)}
        >
          <strong>{station.label}</strong>
          if calls.has(station) {
            " "
            <small>
              if calls.waiting.has(station) { "Waiting" } else { "On its way" }
            </small>
          }
        </button>
      }
    </div>
  </div>
}
