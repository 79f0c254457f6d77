// The panel in which the controller writes the chosen morning's timetable.
import icons { Icon }
import ../console
import ../rules/clock { read_time, time_text }
import ../rules/timetable { Refusal, Row, Start }
import ../timetable_edits
import ./pattern_parts { CabinButtons, PatternButtons, ShutOutWarning }
import ./rehearsal { Rehearsal }

pub view TimetableEditor() {
  <section class="card stack timetable">
    <header class="row">
      <div class="row">
        <h2>"Timetable"</h2>
        <small class="muted">{console.morning.label}</small>
      </div>
      <label>
        <input
          type="checkbox"
          role="switch"
          checked={console.follows_timetable}
          on.change={console.follow_timetable(checked)}
        />
        "Follow timetable"
      </label>
    </header>
    <div class="sides">
      <div class="figures">
        <Rehearsal morning={console.morning} timetable={console.timetable}/>
      </div>
      <div class="stack plan"><Rows key={console.morning}/></div>
    </div>
  </section>
}

// The field for a time is drawn only while it's wanted, since it keeps letters from the shortcuts.
type Question = new_row | new_time(Start)

view Rows() {
  var asking: Question? = none

  fn close_form(focused_row: Int?) {
    @asking = none
    focus_on(focused_row)
  }

  <ol class="rows">
    for at, row in console.timetable.rows {
      <li aria-current={row.from == console.start_of_row_in_force}>
        <RowEditor at={at} row={row} on.retime={@asking = :new_time(row.from)}/>
        if @asking == :new_time(row.from) {
          // allow(old-index): the edit is worked out before any question is asked.
          <TimeForm
            label="Move the {time_text(row.from)} row to"
            moving={at}
            on.done={close_form(value)}
            on.cancel={close_form(row.from)}
          />
        }
      </li>
    }
  </ol>
  if @asking == :new_row {
    <TimeForm label="Add a row at" on.done={close_form(value)} on.cancel={close_form(none)}/>
  } else {
    <div class="row">
      <button id="add-row" on.click={@asking = :new_row}>
        <Icon name={icons.plus}/>"Add a row"
      </button>
    </div>
  }
}

// Gives the focus to the row that starts at this time, or else to the button that adds one.
fn focus_on(from: Int?) {
  Window.focus(if from is some(time) { "row-{time}" } else { "add-row" })
}

view RowEditor(at: Int, row: Row, on.retime) {
  time = time_text(row.from)

  fn remove() {
    if await timetable_edits.remove(at) { focus_on(console.timetable.rows.get(at)?.from) }
  }

  <div class="start">
    if at == 0 {
      <time>{time}</time>
    } else {
      <button
        id="row-{row.from}"
        class="small"
        aria-label="Move the {time} row"
        on.click={on.retime()}
      >
        <time>{time}</time>
      </button>
      <button
        class="small icon ghost"
        aria-label="Remove the {time} row"
        data-tip="Remove this row"
        on.click={await remove()}
      >
        <Icon name={icons.trash}/>
      </button>
    }
  </div>
  <PatternButtons
    current={row.pattern}
    whose=" at {time}"
    on.change={timetable_edits.edit_pattern(at, value)}
  />
  <div class="planned">
    <CabinButtons
      current={row.pattern}
      whose=" at {time}"
      on.change={timetable_edits.edit_pattern(at, value)}
    />
    <ShutOutWarning current={row.pattern}/>
  </div>
}

// Adds a row at the time that's typed, or moves the one whose place in the list is `moving`.
view TimeForm(label: Str, moving: Int? = none, on.done: Int, on.cancel) {
  var typed = ""
  var refusal: Refusal? = none

  fn send() {
    time = read_time(@typed) else fail Refusal.unusable
    is_done = if moving is some(at) {
      await timetable_edits.retime(at, time)
    } else {
      await timetable_edits.add(time)
    }

    if is_done { on.done(time) }
  }

  fn refuse(why: Refusal) {
    @refusal = why
    Window.scroll_into_view("refusal")
  }

  <form
    class="time-form"
    on.submit={await send() catch e { refuse(e) }}
    on.keydown.escape={on.cancel()}
  >
    <label>
      {label}
      <input
        autofocus
        autocomplete="off"
        inputmode="numeric"
        placeholder="07:mm"
        aria-invalid={@refusal is not none}
        value={edit @typed}
        on.input={@refusal = none}
      />
    </label>
    <button class="primary">
      if moving is none { "Add" } else { "Move" }
    </button>
    <button type="button" class="ghost" on.click={on.cancel()}>"Cancel"</button>
    if @refusal is some(why) {
      <p id="refusal" class="danger" role="alert">{words_for(why)}</p>
    }
  </form>
}

fn words_for(refusal: Refusal) -> Text {
  match refusal {
    :taken(time) => "There's already a row at {time_text(time)}."
    :unusable => "Use a time from 07:01 to 07:59."
  }
}
