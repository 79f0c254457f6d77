// How the controller is doing against the two other ways to run the line, and where every rider is.
import ../rules/clock { minute, wait_text }
import ../rules/line { Line }
import ../rules/score { worst_wait }
import ../rules/shift { Shift }

pub view Scoreboard(shift: Shift) {
  own = worst_wait(shift.line, shift.now)
  advised = worst_wait(shift.advised, shift.now)
  unreserved = worst_wait(shift.unreserved, shift.now)
  full_bar = max(max(own, advised), max(unreserved, 10 * minute))

  <section class="card stack">
    <header class="row">
      <h2>"Longest wait this morning"</h2>
      <small class="muted">"same riders, same wind"</small>
    </header>
    <dl class="scores">
      <Score label="You" wait={own} full_bar={full_bar}/>
      <Score label="Autopilot all morning" wait={advised} full_bar={full_bar}/>
      <Score label="No empty cabins" wait={unreserved} full_bar={full_bar}/>
    </dl>
    <Ledger line={shift.line}/>
  </section>
}

view Score(label: Str, wait: Int, full_bar: Int) {
  <div style.background-size="{wait * 100 / full_bar}% 6px">
    <dt>{label}</dt>
    <dd>{wait_text(wait)}</dd>
  </div>
}

view Ledger(line: Line) {
  <p class="ledger">
    <Count riders={line.entered} label="entered"/>
    "="
    <Count riders={line.waiting()} label="waiting"/>
    "+"
    <Count riders={line.riding()} label="riding"/>
    "+"
    <Count riders={line.finished} label="finished"/>
  </p>
}

view Count(riders: Int, label: Str) {
  <span><strong>{riders.with_commas()}</strong>" "<small class="muted">{label}</small></span>
}
