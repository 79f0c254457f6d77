// The "Your pattern" panel, which has the pattern in force, its warnings and the call buttons.
import ../console
import ../rules/clock { time_text }
import ./call_buttons { CallButtons }
import ./pattern_parts { CabinButtons, PatternButtons, ShutOutWarning, summary }

pub view PatternEditor() {
  current = console.pattern
  next = current.place_of(console.shift.line.rope.departures() + 1)

  <section class="card stack pattern">
    // The call buttons come before anything whose height follows the pattern, so they hold still.
    <header class="row">
      <h2>"Your pattern"</h2>
      <CallButtons/>
    </header>
    <div class="row">
      <small class="muted">"Press a cabin to change its station."</small>
      <PatternButtons current={current} on.change={console.edit_pattern(value)}/>
    </div>
    <CabinButtons current={current} next={next} on.change={console.edit_pattern(value)}/>
    <p class="summary">{summary(current)}</p>
    <ShutOutWarning current={current}/>
    <StaleWarning taken_at={console.taken_at_if_stale}/>
  </section>
}

// The paragraph is always there, so that a screen reader announces the text when it comes.
view StaleWarning(taken_at: Int?) {
  <p class="stale warning" role="status">
    if taken_at is some(time) { "Taken at {time_text(time)}. The queues have changed since." }
  </p>
}
