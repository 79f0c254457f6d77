// How a morning has gone on a line. Riders who are still waiting count with their wait so far, so
// that leaving someone on a platform never improves a figure.
import ./line { Line }
import ./stations { Station, origins }

pub fn worst_wait(line: Line, now: Int) -> Int {
  claim every station: Station {
    every rider in line.platform(station).queue { now - rider.joined <= result }
  }

  // It's the worst station's figure, so a wait that's over counts too.
  claim every station in origins { line.platform(station).worst_wait(now) <= result }
  claim any station in origins { line.platform(station).worst_wait(now) == result }

  origins.map(station => line.platform(station).worst_wait(now)).max() else 0
}

// The longest wait at each origin at one moment, and the longest on the line that reserves nothing.
pub data Sample { time: Int, waits: List<Int>, unreserved: Int }

pub fn sample(line: Line, unreserved: Line, now: Int) -> Sample {
  Sample {
    time: now,
    waits: waits_on(line, now),
    unreserved: waits_on(unreserved, now).max() else 0,
  }
}

fn waits_on(line: Line, now: Int) -> List<Int> {
  origins.map(station => line.platform(station).longest_wait(now))
}
