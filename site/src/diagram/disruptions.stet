// The wind, the connecting line and a wheelchair's pause, as the diagram shows them. All of these
// move by the line's own clock, so they hold still when that's paused.
import icons { Icon }
import ../rules/clock { minute }
import ../rules/demand { interchange }
import ../rules/mornings { Crowd }
import ../rules/rope { Wind }
import ../rules/stations { Station, names_of }
import ./layout { Point }

// How long a crowd can be seen coming, in seconds.
const approach = F64(3 * minute)
const connecting_cabins = 9

pub view WindStreaks(wind: Wind, time: F64) {
  for streak in 0..Int(wind) * 9 {
    x = (time * F64(18 + streak % 5 * 3) + F64(streak * 397)) % (layout.width + 200.0) - 200.0
    <path class="streak" d="M{x.to_fixed(0)} {streak * 83 % 290 + 14}q40 -9 80 0t70 0"/>
  }
}

pub view ConnectingLine(coming: Crowd?, time: F64) {
  start = Point { x: 190.0, y: layout.height }
  end = layout.station_point(interchange).moved(-128.0, 64.0)

  <g class="connecting for-{interchange.name}">
    <path d="M{start.pair()}L{end.pair()}"/>
    for at in 0..connecting_cabins {
      share = (time / approach + F64(at) / F64(connecting_cabins)) % 1.0
      <path class="car" d="M{start.toward(end, share).pair()}v6m-5 0h10v10h-10z"/>
    }
    <text class="line-name" x="300" y="458">"Turquesa line"</text>
    if coming is some(crowd) and F64(crowd.time) - time < approach {
      place = end.toward(start, (F64(crowd.time) - time) / approach)
      <g class="crowd" transform="translate({place.pair()})">
        <rect x="-42" y="2" width="84" height="24" rx="12"/>
        <text y="19">"+{crowd.riders} riders"</text>
      </g>
    }
  </g>
}

pub view PauseNotice(stations: [Station], seconds: Int) {
  names = names_of(stations)

  // SVG can't fit a box to its text, so this allows for a wide font.
  width = 300.0 + 9.0 * F64(names.size)

  <g class="pause" transform="translate({(layout.width - width) / 2.0} 16)">
    <rect width={width} height="36" rx="18"/>
    <svg x="14" y="7" width="22" height="22"><Icon name={icons.accessibility}/></svg>
    <text x="46" y="23">"Boarding at {names}. All stop for {seconds}s."</text>
  </g>
  for station in stations {
    center = layout.station_point(station).moved(0.0, 30.0)
    <circle class="boarding" cx={center.x} cy={center.y} r="31"/>
  }
}
