// Each station's longest wait through the morning, over the forecast of wind and crowds.
import ../rules/clock { minute, rush_end, rush_start, time_text }
import ../rules/mornings { Morning }
import ../rules/score { Sample }
import ../rules/stations { origins }

const left = 48
const bottom = 190
const plot_width = 720
const plot_height = 168

// `marks` are the times of the timetable's rows, while it's being followed.
pub view Chart(morning: Morning, history: [Sample], marks: [Int]) {
  ceiling = ceiling_of(history)

  <section class="card stack chart">
    <header class="row"><h2>"Longest wait at each station"</h2></header>
    <svg viewBox="0 0 790 212" role="img" aria-label="Each station's longest wait since 07:00">
      <Forecast morning={morning}/>
      <Axes ceiling={ceiling}/>
      for time in marks {
        <path class="mark" d="M{x_of(time)} {bottom}l-4 6h8zv-{plot_height}"/>
      }
      <polyline class="unreserved" points={points(history, ceiling, it => it.unreserved)}/>
      for at, station in origins key at {
        <polyline class="for-{station.name}" points={points(history, ceiling, it => it.waits[at])}/>
      }
    </svg>
    <ul class="legend">
      for station in origins { <li class="for-{station.name}">{station.label}</li> }
      <li class="unreserved">"Worst station with no empty cabins"</li>
      <li class="mark" class.unused={marks.is_empty()}>"Timetable row"</li>
    </ul>
  </section>
}

view Forecast(morning: Morning) {
  for spell in morning.winds() key spell.from {
    (from, until) = (x_of(spell.from), x_of(spell.until))
    <g class="wind">
      <rect x={from} y={bottom - plot_height} width={until - from} height={plot_height}/>
      <text x={(from + until) / 2} y="36">{spell.wind.label}</text>
    </g>
  }
  for crowd in morning.crowds() key crowd.time {
    <g class="transfer for-qhatu" transform="translate({x_of(crowd.time)} 0)">
      <text y="11">"+{crowd.riders}"<tspan>" riders"</tspan></text>
      <path d="M-4 15h8l-4 6z"/>
    </g>
  }
}

view Axes(ceiling: Int) {
  for step in 0..=4 {
    y = bottom - plot_height * step / 4
    <path class="rule" d="M{left} {y}h{plot_width}"/>
    <text class="minutes" x={left - 6} y={y + 4}>"{ceiling * step / 4 / minute} min"</text>
  }
  for time in rush_start..=rush_end by 10 * minute {
    <text class="time" x={x_of(time)} y={bottom + 18}>{time_text(time)}</text>
  }
}

// The scale grows twenty minutes at a time, so that its quarters are round numbers.
fn ceiling_of(history: [Sample]) -> Int {
  highest = history.map(it => max(it.unreserved, it.waits.max() else 0)).max() else 0
  (highest / (20 * minute) + 1) * 20 * minute
}

fn x_of(time: Int) -> Int {
  left + (time - rush_start) * plot_width / (rush_end - rush_start)
}

fn points(history: [Sample], ceiling: Int, wait_in: fn(Sample) -> Int) -> Text {
  history.map(it => "{x_of(it.time)},{bottom - wait_in(it) * plot_height / ceiling}").join(" ")
}
