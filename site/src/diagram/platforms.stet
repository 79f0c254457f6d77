// A station: its building, the sign on its roof and the queue below it.
import icons { Icon }
import ../rules/cabin { Rider }
import ../rules/clock { minute, wait_text }
import ../rules/line { Line }
import ../rules/stations { Station }
import ./layout

const row_size = 25
const dot_gap = 6
const queue_top = 85
const queue_right = 24

pub view StationShape(station: Station, line: Line, now: Int) {
  platform = line.platform(station)

  <g
    class="station for-{station.name}"
    transform="translate({layout.station_point(station).pair()})"
  >
    <rect class="hall" x="-32" y="-46" width="62" height="106"/>
    if station == :centro {
      <Sign station={station} caption="all trips finished" figure={line.finished.with_commas()}/>
      <Deck label="End of the line"/>
    } else {
      wait = platform.longest_wait(now)
      <g class={urgency(wait / minute)}>
        <Sign station={station} caption="longest wait" figure={wait_text(wait)}/>
      </g>
      <Queue station={station} queue={platform.queue}/>
      <Deck label="{platform.queue.size.with_commas()} waiting"/>
      if platform.wheelchairs() > 0 { <WheelchairBadge/> }
    }
  </g>
}

table urgency(minutes: Int) -> Literal {
  0..=9   => "short"
  10..=19 => "long"
  else    => "dire"
}

view Sign(station: Station, caption: Str, figure: Str) {
  <rect class="sign" x="-44" y="-102" width="184" height="58" rx="10"/>
  <text class="name" x="-32" y="-81">{station.label}</text>
  <text class="note" x="128" y="-81" text-anchor="end">"{station.altitude.with_commas()} m"</text>
  <text class="note" x="-32" y="-56">{caption}</text>
  <text class="figure" x="128" y="-55">{figure}</text>
}

view Deck(label: Str) {
  <rect class="deck" x="-128" y="58" width="160" height="20" rx="4"/>
  <text class="count" x="-48" y="72.5">{label}</text>
}

view WheelchairBadge() {
  <g class="wheelchair">
    <circle cx="14" cy="68" r="12"/>
    <svg x="6" y="60" width="16" height="16"><Icon name={icons.accessibility}/></svg>
  </g>
}

// There's a dot for each rider, as far as the bottom of the picture.
view Queue(station: Station, queue: [Rider]) {
  room = (layout.height - layout.station_point(station).y).to_int_clamped(0, 999) - queue_top
  shown = queue[..min(queue.size, room / dot_gap * row_size)]

  if not shown.is_empty() {
    rows = shown.size.ceil_div(row_size)
    <rect class="pen" x="-128" y="69" width="160" height={17 + rows * dot_gap} rx="6"/>
    for stop in Station.all {
      <path class="riders for-{stop.name}" d={dots(shown, stop)}/>
    }
  }
}

// One path draws everyone who is going to a stop, since a queue can have hundreds.
fn dots(queue: [Rider], stop: Station) -> Text {
  var path = ""
  for place, rider in queue {
    if rider.to != stop { continue }
    (column, row) = (place % row_size, place / row_size)
    path.add("M{queue_right - column * dot_gap} {queue_top + row * dot_gap}h0")
  }

  path
}
