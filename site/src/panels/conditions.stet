// What the weather and the connecting line are doing, and buttons that make things worse.
import icons { Icon }
import widgets/menus
import ../console
import ../rules/clock { time_text }
import ../rules/shift { Shift, extra_crowd }
import ../rules/stations { names_of, origins }

pub view Conditions() {
  <section class="card stack conditions">
    <header class="row"><h2>"On the line"</h2></header>
    <ul>
      <li class.warning={console.shift.wind() != :calm or console.shift.line.rope.is_paused()}>
        <Icon name={icons.gauge}/>{rope_news(console.shift)}
      </li>
      <li><Icon name={icons.wind}/>{wind_news(console.shift)}</li>
      <li><Icon name={icons.cable_car}/>{crowd_news(console.shift)}</li>
    </ul>
    <TroubleButtons is_over={console.shift.is_over()}/>
  </section>
}

view TroubleButtons(is_over: Bool) {
  <div class="row trouble" role="group" aria-label="Make trouble">
    <small class="muted">"Add"</small>
    <button
      class="small"
      data-tip="Two minutes of gale"
      disabled={is_over}
      on.click={console.cause(:gust)}
    >
      <Icon name={icons.wind}/>"Gust"
    </button>
    <button
      class="small"
      data-tip="{extra_crowd} more riders at Qhatu"
      disabled={is_over}
      on.click={console.cause(:crowd)}
    >
      <Icon name={icons.users}/>"Crowd"
    </button>
    <menus.Menu class="small" disabled={is_over}>
      view label() { <Icon name={icons.accessibility}/>"Wheelchair" }
      for station in origins {
        <menus.MenuItem on.click={console.cause(:wheelchair(station))}>
          "At {station.label}"
        </menus.MenuItem>
      }
    </menus.Menu>
  </div>
}

fn rope_news(shift: Shift) -> Text {
  if shift.line.rope.is_paused() {
    return "Rope paused for a wheelchair at {names_of(shift.line.paused_at)}"
  }

  "{shift.wind().label}, rope at {shift.wind().speed} m/s"
}

fn wind_news(shift: Shift) -> Text {
  spell = shift.morning.next_wind(shift.now) else return "No more wind is forecast"
  "{spell.wind.label} forecast for {time_text(spell.from)}"
}

fn crowd_news(shift: Shift) -> Text {
  crowd = shift.morning.next_crowd(shift.now) else return "No more crowds are due"
  "{crowd.riders} riders change at Qhatu at {time_text(crowd.time)}"
}
