// The mornings that the controller can choose from, each with its own weather and crowds.
import json { Json }
import ./clock { minute, rush_start }
import ./rope { Wind }

// `demand` scales the number of riders who walk in from the street.
pub table Morning | label: Str            | demand: F64 | outlook: Str {
  ordinary        | "An ordinary Tuesday" | 1.0         | "A little wind, and two crowds"
  windy           | "August winds"        | 0.92        | "Fewer riders, but a slow rope"
  market          | "Market day"          | 0.96        | "A crowd at Qhatu every ten minutes"
  worst           | "Everything at once"  | 1.0         | "A gale and big crowds"
}

pub Morning is Json

pub data WindSpell { from: Int, until: Int, wind: Wind }

// Riders whom the connecting line delivers all at once.
pub data Crowd { time: Int, riders: Int }

pub fn Morning.winds(self) -> List<WindSpell> {
  match self {
    :ordinary => [spell(22, 28, :breeze)]
    :windy => [spell(6, 14, :breeze), spell(20, 28, :strong), spell(35, 39, :gale)]
    :market => []
    :worst => [spell(10, 17, :strong), spell(27, 31, :gale), spell(40, 48, :breeze)]
  }
}

pub fn Morning.crowds(self) -> List<Crowd> {
  match self {
    :ordinary => [crowd(12, 60), crowd(32, 70)]
    :windy => [crowd(17, 50), crowd(42, 50)]
    :market => [crowd(6, 70), crowd(16, 100), crowd(26, 120), crowd(36, 90), crowd(46, 60)]
    :worst => [crowd(8, 70), crowd(21, 90), crowd(34, 100)]
  }
}

pub fn Morning.wind_at(self, time: Int) -> Wind {
  @winds().first_where(it => it.from <= time < it.until)?.wind else :calm
}

pub fn Morning.next_wind(self, time: Int) -> WindSpell? {
  @winds().first_where(it => it.from > time)
}

pub fn Morning.next_crowd(self, time: Int) -> Crowd? { @crowds().first_where(it => it.time > time) }

// The lists above give times in minutes past seven.
fn spell(from: Int, until: Int, wind: Wind) -> WindSpell {
  WindSpell { from: rush_start + from * minute, until: rush_start + until * minute, wind }
}

fn crowd(minutes: Int, riders: Int) -> Crowd {
  Crowd { time: rush_start + minutes * minute, riders }
}

test "a spell of wind starts and ends on the minute" {
  winds = [1319, 1320, 1679, 1680].map(seconds => Morning.ordinary.wind_at(rush_start + seconds))
  expect winds == [:calm, :breeze, :breeze, :calm]
}
