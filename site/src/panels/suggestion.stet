// The pattern that the queues call for, which the controller can take once or leave to the
// autopilot.
import ../console
import ../rules/clock { time_text }
import ./pattern_parts { CabinIcon, summary }

pub view Suggestion() {
  suggested = console.shift.suggestion

  <section class="card stack suggestion">
    <header class="row">
      <h2>"Suggested"</h2>
      <small class="muted">"from the queues at {time_text(console.shift.now)}"</small>
    </header>
    <div class="cabins">
      for place, station in suggested.cabins key place { <CabinIcon station={station}/> }
    </div>
    <div class="row">
      <button disabled={suggested == console.pattern} on.click={console.take_suggestion()}>
        "Use this pattern"
      </button>
      <label>
        <input
          type="checkbox"
          role="switch"
          checked={console.is_on_autopilot}
          on.change={console.set_autopilot(checked)}
        />
        "Autopilot"
      </label>
    </div>
    <small class="summary muted">{summary(suggested)}</small>
  </section>
}
