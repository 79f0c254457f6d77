// The figures from the stations' signs, for a screen reader or a screen that can't show them all.
import ../rules/clock { wait_text }
import ../rules/line { Line }
import ../rules/stations { origins }

pub view Waits(line: Line, now: Int) {
  <dl class="waits" aria-label="Longest waits now">
    for station in origins {
      platform = line.platform(station)
      <div class="for-{station.name}">
        <dt>{station.label}</dt>
        <dd><strong>{wait_text(platform.longest_wait(now))}</strong></dd>
        <dd><small class="muted">"{platform.queue.size.with_commas()} waiting"</small></dd>
      </div>
    }
  </dl>
}
