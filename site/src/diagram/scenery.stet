// The city behind the line. None of this carries any data, except that the sun follows the clock.
import random
import ../rules/clock { rush_end, rush_start }
import ../rules/stations { Station }
import ./layout { Point }

const illimani = "M700 300L800 214L850 190L905 128L935 140L985 84L1015 108L1050 66L1090 104L1122 88L1170 148L1215 166L1280 222V470H700Z"
const snow = "M868 170L905 128L935 140L985 84L1015 108L1050 66L1090 104L1122 88L1170 148L1190 156L1150 168L1122 146L1098 180L1066 144L1036 184L1004 150L972 182L944 162L915 184L898 160Z"
const shade = "M985 84L1015 108L1004 150L1020 300H940L978 170ZM1050 66L1090 104L1098 180L1150 300H1062L1044 160ZM1122 88L1170 148L1215 166L1280 222V300H1210L1130 160Z"

const foothills =
  "M0 190L180 176L330 200L470 186L600 222L720 212L860 256L990 240L1120 272L1280 254V470H0Z"

const hillside = hillside_path()
const houses = build_houses()

// `minute_start` changes once a minute, which is often enough for the sun.
pub view Scenery(minute_start: Int) {
  daylight = F64(minute_start - rush_start) / F64(rush_end - rush_start)

  <defs>
    <linearGradient id="dawn" x2="0" y2="1">
      <stop offset="0" stop-color="#4a4b9e"/>
      <stop offset="0.3" stop-color="#b983b4"/>
      <stop offset="0.55" stop-color="#ffbe94"/>
    </linearGradient>
    <linearGradient id="day" x2="0" y2="1">
      <stop offset="0" stop-color="#3b7fd4"/>
      <stop offset="0.55" stop-color="#cfe6f7"/>
    </linearGradient>
    <radialGradient id="sun">
      <stop offset="0.2" stop-color="#fff8dc"/>
      <stop offset="0.24" stop-color="#ffe6ad" stop-opacity="0.55"/>
      <stop offset="1" stop-color="#ffe6ad" stop-opacity="0"/>
    </radialGradient>
  </defs>
  <rect width={layout.width} height={layout.height} fill="url(#dawn)"/>
  <rect width={layout.width} height={layout.height} fill="url(#day)" opacity={daylight}/>
  <circle
    class="sun"
    cx="815"
    r="100"
    fill="url(#sun)"
    style.translate="0 {180.0 - 130.0 * daylight}px"
  />
  <path d={illimani} fill="#8a82bd"/>
  <path d={snow} fill="#fff1ee"/>
  <path d={shade} fill="#4a4b9e" opacity="0.2"/>
  <path d={foothills} fill="#756aa8"/>
  for meters in 180..Station.centro.meters by 360 {
    top = layout.rope_point(F64(meters)).moved(0.0, -layout.return_lift)
    <path d="M{top.pair()}m-9 -1h18v3h-7l2 150h-8l2 -150h-7z" fill="#443a70"/>
  }
  <path d={hillside} fill="#3a2947"/>
  for at, walls in houses.walls key at {
    <path class="brick-{at}" d={walls}/>
  }
  <path d={houses.windows} fill="#ffd58a" opacity={0.8 - 0.6 * daylight}/>
}

// The ground falls at about the slope of the rope, with a few bumps.
fn ground_at(x: F64) -> F64 { 172.0 + x * 0.305 - x * x * 0.00007 + 5.0 * (x / 47.0).sin() }

fn hillside_path() -> Text {
  edge = List.filled_by(65, at => Point { x: F64(at * 20), y: ground_at(F64(at * 20)) }.pair())
  "M{edge.join("L")}V{layout.height}H0Z"
}

// There's one path for each shade of brick, and one for all the lit windows.
data Houses { walls: List<Text>, windows: Text }

fn build_houses() -> Houses {
  var rng = random.new(3640), built = Houses { walls: ["", "", ""], windows: "" }
  for column in 0..80 {
    for row in 0..22 {
      x = F64(column * 16 + rng.below(7))
      corner = Point { x, y: ground_at(x) + F64(row * 14 + rng.below(5) - 4) }
      if corner.y > layout.height or rng.chance(0.2) { continue }
      size = rng.between(9, 14)
      built.walls[rng.below(3)].add("M{corner.pair()}h{size}v10h-{size}z")
      if rng.chance(0.2) {
        built.windows.add("M{corner.moved(3.0, 3.0).pair()}h2v3h-2z")
      }
    }
  }

  built
}
