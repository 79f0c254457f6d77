// How the morning went, shown when it's over.
import browser
import fields
import extra/data_table
import widgets/dialog
import ../rules/clock { wait_text }
import ../rules/mornings { Morning }
import ../rules/score { worst_wait }
import ../rules/shift { Shift }
import ../rules/stations { Station, origins }
import ../timetable_edits
import ./morning_picker { Best }

data Row { station: Station, riders: Int, average: Int, longest: Int, unreserved: Int }
Row is fields.Fields

pub view Report(shift: Shift, opened_by_itself: Bool, on.close, on.begin: Morning) {
  // A click just after the report opens by itself was meant for whatever it covered.
  var ignores_clicks = opened_by_itself

  task end_first_second {
    await sleep(1s)
    @ignores_clicks = false
  }

  // These hear a press before anything in the dialog does, and on its backdrop too.
  fn intercept_clicks(box: HTMLElement) {
    box.on_mousedown(press => intercept(press), capture: true)
    box.on_click(click => intercept(click), capture: true)
  }

  fn intercept(press: MouseEvent) {
    // Enter or the space bar gives a button a click too, but its count is 0.
    if not @ignores_clicks or press.detail == 0 { return }
    press.prevent_default()
    press.stop_immediate_propagation()
  }

  own = worst_wait(shift.line, shift.now)
  next = Morning.all[(Int(shift.morning) + 1) % Morning.all.size]

  <dialog.Dialog
    class="report"
    aria-label="Report"
    on.mount={intercept_clicks(element)}
    on.close={on.close()}
  >
    <div class="stack">
      <hgroup>
        <p>"{shift.morning.label}: the rush is over"</p>
        <h2 tabindex="-1" autofocus>"The longest wait was {wait_text(own)}"</h2>
        <Best morning={shift.morning}/>
      </hgroup>
      <p class="verdict">
        "That's {compared(own, worst_wait(shift.unreserved, shift.now))} with no empty cabins, "
        "and {compared(own, worst_wait(shift.advised, shift.now))} on autopilot."
      </p>
      <StationTable rows={origins.map(station => row_for(shift, station))}/>
      <small class="muted left">
        "Riders still waiting at 08:00: {shift.line.waiting().with_commas()}. Their waits so far are counted."
      </small>
      <small class="muted reservations">
        "Reserved cabins: {shift.line.reserved_cabins}. "
        "Unused seats: {shift.line.unused_seats.with_commas()}."
      </small>
      if shift.has_added_trouble {
        <small class="muted">
          "You added trouble, so this morning doesn't count toward your best."
        </small>
      } else if shift.has_used_autopilot {
        <small class="muted">
          "You used the autopilot, so this morning doesn't count toward your best."
        </small>
      }
      if not shift.has_used_autopilot { <KeepButton/> }
      <footer class="row">
        <button class="ghost" on.click={on.close()}>"Look at the line"</button>
        <button on.click={on.begin(next)}>"Next: {next.label}"</button>
        <button class="primary" on.click={on.begin(shift.morning)}>"Try again"</button>
      </footer>
    </div>
  </dialog.Dialog>
}

view KeepButton() {
  var is_kept = false

  action ask_to_keep() {
    skip if running

    if await timetable_edits.keep_morning() { @is_kept = true }
  }

  <div class="row">
    <button on.click={ask_to_keep()}>"Keep as timetable"</button>
    <small class="success" role="status">
      if @is_kept { "Kept." }
    </small>
  </div>
}

view StationTable(rows: List<Row>) {
  live columns = [
    data_table.column("station", "Station"),
    data_table.column("riders", "Riders", numeric: true),
    data_table.column("average", "Average wait", numeric: true),
    data_table.column("longest", "Longest", numeric: true),
    data_table.column("unreserved", "Longest with no empties", numeric: true),
  ]
  live table = data_table.table(rows, row => row.station.name, @columns)

  <data_table.Table table={@table} label="Waits at each station">
    view cell(row, field) {
      match field {
        "station" => <strong class="for-{row.station.name}">{row.station.label}</strong>
        "riders" => "{row.riders.with_commas()}"
        "average" => "{wait_text(row.average)}"
        "longest" => "{wait_text(row.longest)}"
        else => "{wait_text(row.unreserved)}"
      }
    }
  </data_table.Table>
}

fn row_for(shift: Shift, station: Station) -> Row {
  platform = shift.line.platform(station)
  Row {
    station,
    riders: platform.riders(),
    average: platform.average_wait(shift.now),
    longest: platform.worst_wait(shift.now),
    unreserved: shift.unreserved.platform(station).worst_wait(shift.now),
  }
}

fn compared(own: Int, other: Int) -> Text {
  if own == other { return "the same as" }
  "{wait_text((own - other).abs())} {if own < other { "shorter" } else { "longer" }} than"
}
