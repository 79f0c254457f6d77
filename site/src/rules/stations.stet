// The stations of the Kantuta line, from the rim of the plateau down to the city.
import json { Json }

// `meters` is the distance along the rope from the top.
pub table Station | label: Str   | meters: Int | altitude: Int {
  wayra           | "Alto Wayra" | 0           | 4085
  mirador         | "Mirador"    | 360         | 3940
  qhatu           | "Qhatu"      | 720         | 3815
  gradas          | "Gradas"     | 1080        | 3710
  centro          | "Centro"     | 1440        | 3630
}

pub Station is Json

// In the morning everyone travels downhill, so nobody boards at the bottom.
pub type Origin = Station where it != :centro

pub type Midway = Station where it != :wayra and it != :centro

pub const origins: List<Origin> = [:wayra, :mirador, :qhatu, :gradas]
pub const midway: List<Midway> = [:mirador, :qhatu, :gradas]

pub fn Station.initial(self) -> Text { @label.first_bytes(1) }

pub fn Station.is_above(self, other: Station) -> Bool {
  claim result == (Int(self) < Int(other))

  @meters < other.meters
}

// Gives "Mirador, Qhatu and Gradas".
pub fn names_of(stations: [Station]) -> Text {
  var names = ""
  for at, station in stations {
    if at > 0 {
      names.add(if at == stations.size - 1 { " and " } else { ", " })
    }

    names.add(station.label)
  }

  names
}

pub fn station_at(meters: Int) -> Station? {
  claim every station: Station { (result == station) == (station.meters == meters) }

  Station.all.first_where(station => station.meters == meters)
}

expect station_at(720) == :qhatu and station_at(719) is none
