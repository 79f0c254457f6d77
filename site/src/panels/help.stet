import widgets/dialog
import widgets/shortcuts
import ../commands { commands }
import ./pattern_parts { CabinIcon }

pub view Help(on.close) {
  <dialog.Dialog class="help" aria-label="How it works" on.close={on.close()}>
    <div class="stack">
      <h2 tabindex="-1" autofocus>"You run the Kantuta line from 07:00 to 08:00"</h2>
      <p>
        "In calm weather, a cabin with ten seats leaves Alto Wayra every 12 seconds. At the peak "
        "they all fill there, and glide past everyone below. Empty cabins add no seats, but they "
        "share out the waiting."
      </p>
      <div class="key">
        <CabinIcon station={:wayra}/>
        <p><strong>"An open cabin"</strong>" takes the first in line, wherever it has room."</p>
        <CabinIcon station={:qhatu}/>
        <p>
          <strong>"A reserved cabin"</strong>
          " takes only riders who'll be out by its station, so all ten seats are free there."
        </p>
      </div>
      <p>
        "Your pattern repeats, and its underlined cabin leaves next. Each dot is a rider, in the "
        "color of their stop. A cabin takes over two minutes to reach Qhatu, so watch the "
        "forecast and send it early. The autopilot sees only the queues, so that gives you an edge."
      </p>
      <p>
        "Switch the autopilot off, and your own pattern comes back. Editing the autopilot's pattern "
        "makes that one yours instead. A morning that it ran any part of doesn't count toward your best."
      </p>
      <p>
        "Five minutes after you take a suggestion, you're warned if the queues call for another. "
        "A reload keeps your pattern, the chosen morning, the switches and your timetables, and "
        "starts again at 07:00."
      </p>
      <p>
        <strong>"Call a cabin"</strong>
        " gets one cabin to a station, and changes no pattern, timetable or switch. It reserves the "
        "nearest open cabin coming down that has a free seat, and nobody who's going beyond that "
        "station. If there's none, the call is “Waiting” for the next cabin that would leave the top "
        "open, after any earlier calls. Once its cabin is “On its way”, you can call again when it "
        "gets there. The morning still counts toward your best, but rehearsals and “Keep as "
        "timetable” leave calls out."
      </p>
      <p>
        <strong>"A timetable"</strong>
        " plans a morning ahead, in the panel below the chart. Each row is a minute and a pattern, "
        "and you press its time to move it. With “Follow timetable” on, the latest row whose time "
        "has come runs the line, and the morning counts toward your best. Editing “Your pattern” or "
        "taking a suggestion switches it off, and the autopilot overrides it."
      </p>
      <p>
        "“Rehearse” shows at once how the timetable would go, with no added trouble. It counts the "
        "cabins that leave the top reserved, and their unused seats: those still empty after "
        "boarding at their own station. At 08:00 the report can keep the morning that you ran as "
        "its timetable, unless the autopilot ran any of it."
      </p>
      <shortcuts.Sheet class="wide-only" commands={commands}/>
      <button class="primary" on.click={on.close()}>"Back to the line"</button>
    </div>
  </dialog.Dialog>
}
