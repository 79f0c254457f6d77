// Where things go in the diagram, in the units of its viewBox.
import math { pi }
import ../rules/rope { length, spacing }
import ../rules/stations { Station }

pub const width = 1280.0
pub const height = 470.0

// The rope back up is drawn above the rope down, with smaller cabins, as if it were further off.
pub const return_lift = 30.0
pub const turn_width = 30.0
const return_scale = 0.36

const line_length = F64(Station.centro.meters)
const turn_length = F64(spacing)

pub data Point { x: F64, y: F64 }
pub data Placement { grip: Point, scale: F64 }

pub fn Point.pair(self) -> Text { "{@x.to_fixed(1)} {@y.to_fixed(1)}" }

pub fn Point.moved(self, dx: F64, dy: F64) -> Point { Point { x: @x + dx, y: @y + dy } }

pub fn Point.toward(self, other: Point, share: F64) -> Point {
  @moved((other.x - @x) * share, (other.y - @y) * share)
}

pub fn station_point(station: Station) -> Point {
  Point {
    x: 140.0 + 990.0 * F64(station.meters) / line_length,
    y: 116.0 + F64(Station.wayra.altitude - station.altitude) / 2.0,
  }
}

// Where a cabin hangs when it's this many meters round the loop.
pub fn cabin_placement(position: F64) -> Placement {
  if position <= line_length { return Placement { grip: rope_point(position), scale: 1.0 } }
  (from_bottom, to_top) = (position - line_length, F64(length) - position)
  if from_bottom < turn_length {
    return turning(:centro, from_bottom / turn_length, turn_width)
  }

  if to_top < turn_length { return turning(:wayra, to_top / turn_length, -turn_width) }
  meters = (to_top - turn_length) * line_length / (line_length - 2.0 * turn_length)
  Placement { grip: rope_point(meters).moved(0.0, -return_lift), scale: return_scale }
}

// A point on the way down.
pub fn rope_point(meters: F64) -> Point {
  below = Station.all[1..].first_where(it => meters <= F64(it.meters)) else Station.centro
  above = Station.all[Int(below) - 1]
  share = (meters - F64(above.meters)) / F64(below.meters - above.meters)
  station_point(above).toward(station_point(below), share)
}

// `share` goes from 0 on the rope down to 1 on the rope up.
fn turning(station: Station, share: F64, bulge: F64) -> Placement {
  angle = share * pi
  lifted = (1.0 - angle.cos()) / 2.0
  Placement {
    grip: station_point(station).moved(bulge * angle.sin(), -return_lift * lifted),
    scale: 1.0 - (1.0 - return_scale) * lifted,
  }
}

pub fn rope_path() -> Text {
  down = Station.all.map(it => station_point(it).pair())
  up = Station.all.reversed().map(it => station_point(it).moved(0.0, -return_lift).pair())
  turn = "A{turn_width} {return_lift / 2.0} 0 0 0"
  "M{down.join(" L")} {turn} {up.join(" L")} {turn} {down[0]}"
}

test "a cabin is drawn at a station when it's there" (station: Station) {
  expect cabin_placement(F64(station.meters)).grip == station_point(station)
}

test "a cabin never jumps on its way round the loop" {
  for meter in 0..length {
    (here, next) = (cabin_placement(F64(meter)), cabin_placement(F64((meter + 1) % length)))
    expect (here.grip.x - next.grip.x).abs() + (here.grip.y - next.grip.y).abs() < 2.0
    expect (here.scale - next.scale).abs() < 0.02
  }
}

// The way down has 24 gaps across 990 units, and the way up has 22.
test "equal distances on the rope are drawn equally wide, in order" {
  for meter in 0..=1440 {
    expect (cabin_placement(F64(meter)).grip.x - (140.0 + F64(meter) / 60.0 * 41.25)).abs() < 0.001
  }

  for meter in 0..=1320 {
    place = cabin_placement(F64(1500 + meter))
    expect (place.grip.x - (1130.0 - F64(meter) / 60.0 * 45.0)).abs() < 0.001
  }
}
