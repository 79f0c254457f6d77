// How a morning has gone on a line. Riders who are still waiting count with their wait so far, so
// that leaving someone on a platform never improves a figure.
import ./line { Line }
import ./stations { origins }

pub fn worst_wait(line: Line, now: Int) -> Int {
  origins.map(station => line.platform(station).worst_wait(now)).max() else 0
}
