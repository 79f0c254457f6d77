// The moving picture of the line.
import extra/zoomable { Zoomable }
import extra/zoomable/zoom { Zoom }
import ../rules/clock { minute }
import ../rules/shift { Shift }
import ../rules/stations { Station }
import ./cabins { Cabins }
import ./disruptions { ConnectingLine, PauseNotice, WindStreaks }
import ./layout
import ./platforms { StationShape }
import ./scenery { Scenery }

// At fewer pixels than this the cabins' loads can't be read, so a phone starts zoomed in on the
// top.
const readable_width = 880.0

pub view Diagram(shift: Shift, part_second: F64) {
  var fitted = zoom_for(Window.size().0)
  var zoom = @fitted
  var is_set_by_hand = false

  task follow_window {
    run while not @is_set_by_hand

    loop {
      await Window.wait_for(["resize"])
      @fitted = zoom_for(Window.size().0)
      @zoom = @fitted
    }
  }

  // This is remembered, since someone who zooms in and out again has chosen that zoom too.
  task notice_hand {
    run while @zoom != @fitted

    @is_set_by_hand = true
  }

  <div class="diagram">
    <Zoomable label="Diagram of the line" zoom={edit @zoom} fills={true}>
      <Picture shift={shift} part_second={part_second}/>
    </Zoomable>
  </div>
}

fn zoom_for(window_width: Int) -> Zoom {
  scale = max(readable_width / F64(window_width), 1.0)
  Zoom(scale: scale, x: 0.5 / scale)
}

view Picture(shift: Shift, part_second: F64) {
  time = F64(shift.now) + part_second

  <svg viewBox="0 0 {layout.width} {layout.height}" role="img" aria-label="The Kantuta line">
    <Scenery minute_start={shift.now - shift.now % minute}/>
    <WindStreaks wind={shift.wind()} time={time}/>
    <ConnectingLine coming={shift.morning.next_crowd(shift.now)} time={time}/>
    for station in Station.all {
      <StationShape station={station} line={shift.line} now={shift.now}/>
    }
    <path class="rope" d={layout.rope_path()}/>
    <Cabins line={shift.line} lead={part_second * F64(shift.line.rope.next_move(shift.wind()))}/>
    if shift.line.rope.is_paused() {
      <PauseNotice stations={shift.line.paused_at} seconds={shift.line.rope.seconds_paused}/>
    }
  </svg>
}
