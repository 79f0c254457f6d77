// Each station's longest wait through the morning, over its wind and crowds.
import ../rules/clock { minute, rush_end, rush_start, time_text }
import ../rules/mornings { Crowd, Morning, WindSpell }
import ../rules/score { Sample }
import ../rules/stations { origins }

const left = 48
const bottom = 190
const plot_width = 720
const plot_height = 168
const label_width = 72
const label_height = 25
const label_lines = 7

// `marks` are the times of the timetable's rows, while it's being followed.
pub view Chart(
  morning: Morning,
  gusts: [WindSpell],
  added_crowds: [Crowd],
  history: [Sample],
  marks: [Int],
) {
  ceiling = ceiling_of(history)

  <section class="card stack chart">
    <header class="row"><h2>"Longest wait at each station"</h2></header>
    <svg viewBox="0 0 790 212" role="img" aria-label="Each station's longest wait since 07:00">
      <WindAndCrowds morning={morning} gusts={gusts} added_crowds={added_crowds}/>
      <Axes ceiling={ceiling}/>
      for time in marks {
        <path class="mark" d="M{x_of(time)} {bottom}l-4 6h8zv-{plot_height}"/>
      }
      <polyline class="unreserved" points={points(history, ceiling, it => it.unreserved)}/>
      for at, station in origins key at {
        <polyline class="for-{station.name}" points={points(history, ceiling, it => it.waits[at])}/>
      }
    </svg>
    <ul class="legend">
      for station in origins { <li class="for-{station.name}">{station.label}</li> }
      <li class="unreserved">"Worst station with no empty cabins"</li>
      <li class="mark" class.unused={marks.is_empty()}>"Timetable row"</li>
    </ul>
  </section>
}

view WindAndCrowds(morning: Morning, gusts: [WindSpell], added_crowds: [Crowd]) {
  for at, label in labels_for(morning, gusts, added_crowds) key at {
    drop = label.line * label_height
    match label.subject {
      :wind(spell) => {
        (from, until) = span_of(spell)
        <g class="wind">
          <rect x={from} y={bottom - plot_height} width={until - from} height={plot_height}/>
          <text x={label.x} y={11 + drop}>{spell.wind.label}</text>
        </g>
      }
      :crowd(crowd) => {
        <g class="transfer for-qhatu" transform="translate({label.x} {drop})">
          <text y="11">"+{crowd.riders}"<tspan>" riders"</tspan></text>
          <path d="M-4 15h8l-4 6z"/>
        </g>
      }
    }
  }
}

view Axes(ceiling: Int) {
  for step in 0..=4 {
    y = bottom - plot_height * step / 4
    <path class="rule" d="M{left} {y}h{plot_width}"/>
    <text class="minutes" x={left - 6} y={y + 4}>"{ceiling * step / 4 / minute} min"</text>
  }
  for time in rush_start..=rush_end by 10 * minute {
    <text class="time" x={x_of(time)} y={bottom + 18}>{time_text(time)}</text>
  }
}

type Subject = wind(WindSpell) | crowd(Crowd)
data Label { subject: Subject, x: Int, line: Int }

// The forecast's labels go first, so that they never move.
fn labels_for(morning: Morning, gusts: [WindSpell], added_crowds: [Crowd]) -> List<Label> {
  var labels = List<Label>()
  for spell in morning.winds() { add_label(edit labels, :wind(spell)) }
  for crowd in morning.crowds() { add_label(edit labels, :crowd(crowd)) }
  for spell in gusts { add_label(edit labels, :wind(spell)) }
  for crowd in by_the_minute(added_crowds) { add_label(edit labels, :crowd(crowd)) }
  labels
}

// A label goes on the highest line that has room for it, or else on the least crowded.
fn add_label(edit labels: List<Label>, subject: Subject) {
  (x, highest) = match subject {
    :crowd(crowd) => (x_of(crowd.time), 0)
    :wind(spell) => ((span_of(spell).0 + span_of(spell).1) / 2, 1)
  }

  near = labels.filter(it => (it.x - x).abs() < label_width)
  var line = highest
  for lower in highest..label_lines {
    if near.count(it => it.line == lower) < near.count(it => it.line == line) { line = lower }
  }

  labels.push(Label { subject, x, line })
}

// Crowds that were added in the same minute share the first one's mark.
fn by_the_minute(crowds: [Crowd]) -> List<Crowd> {
  var merged = Map<Int, Crowd>()
  for crowd in crowds {
    merged.get_or_insert(crowd.time / minute, Crowd { ..crowd, riders: 0 }).riders += crowd.riders
  }

  merged.values()
}

// A late gust blows on past 08:00, where the chart ends.
fn span_of(spell: WindSpell) -> (Int, Int) { (x_of(spell.from), x_of(min(spell.until, rush_end))) }

// The scale grows twenty minutes at a time, so that its quarters are round numbers.
fn ceiling_of(history: [Sample]) -> Int {
  highest = history.map(it => max(it.unreserved, it.waits.max() else 0)).max() else 0
  (highest / (20 * minute) + 1) * 20 * minute
}

fn x_of(time: Int) -> Int {
  left + (time - rush_start) * plot_width / (rush_end - rush_start)
}

fn points(history: [Sample], ceiling: Int, wait_in: fn(Sample) -> Int) -> Text {
  history.map(it => "{x_of(it.time)},{bottom - wait_in(it) * plot_height / ceiling}").join(" ")
}
