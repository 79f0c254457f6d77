// Shows how a timetable would go. It doesn't import the console, so it can't change anything there.
import ../rules/clock { wait_text }
import ../rules/mornings { Morning }
import ../rules/rehearsal { Figures, rehearse }
import ../rules/stations { origins }
import ../rules/timetable { Timetable }

pub view Rehearsal(morning: Morning, timetable: Timetable) {
  var figures: Figures? = none

  task forget {
    restart on morning, timetable

    @figures = none
  }

  // The labels stay when the figures go, so that the row that's being edited doesn't move.
  <div class="stack rehearsal">
    <div class="row">
      <button on.click={@figures = rehearse(morning, timetable)}>"Rehearse"</button>
      <small class="muted">"07:00 to 08:00, with no added trouble"</small>
    </div>
    <p class="sr-only" role="status">
      if @figures is some(found) { "The longest wait would be {wait_text(found.longest_wait)}." }
    </p>
    <dl>
      <Figure label="Longest wait" text={@figures.map(it => wait_text(it.longest_wait))}/>
      for at, station in origins key at {
        <Figure
          class="at-station for-{station.name}"
          label={station.label}
          text={@figures.map(it => wait_text(it.waits[at]))}
        />
      }
      <Figure label="Still waiting" text={@figures?.waiting.with_commas()}/>
      <Figure label="Reserved cabins" text={@figures?.reserved_cabins.with_commas()}/>
      <Figure label="Unused seats" text={@figures?.unused_seats.with_commas()}/>
    </dl>
  </div>
}

view Figure(label: Str, text: Text?, ...div) {
  <div ...>
    <dt>{label}</dt>
    <dd>{text else "–"}</dd>
  </div>
}
