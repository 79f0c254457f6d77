// The moving picture of the line.
import extra/zoomable { Zoomable }
import extra/zoomable/zoom { Zoom }
import ../rules/clock { minute }
import ../rules/shift { Shift }
import ../rules/stations { Station }
import ./cabins { Cabins }
import ./disruptions { ConnectingLine, PauseNotice, WindStreaks }
import ./layout
import ./platforms { StationShape }
import ./scenery { Scenery }

// At fewer pixels than this the cabins' loads can't be read, so a phone starts zoomed in on the
// top.
const readable_width = 880.0

type Framing = fitted | by_hand(Zoom)

pub view Diagram(shift: Shift, part_second: F64) {
  var fitted = zoom_for(Window.size().0)
  var zoom = @fitted
  var is_set_by_hand = false

  // The margin is for rounding, after a pinch that ends where it began.
  live swipe_scrolls = @zoom.scale < @fitted.scale * 1.001

  // The picture follows a finger for a few pixels before the browser takes it to scroll the page.
  // So this is what to go back to, while a touch may yet turn out to be a swipe.
  var before_swipe: Framing? = none

  fn begin_press(is_mouse: Bool) {
    is_second_finger = @before_swipe is not none
    framing: Framing = if @is_set_by_hand { :by_hand(@zoom) } else { :fitted }
    @before_swipe = if is_mouse or is_second_finger or not @swipe_scrolls { none } else { framing }
  }

  fn undo_swipe() {
    before = @before_swipe.take() else return
    @is_set_by_hand = before is :by_hand(_)
    @zoom = if before is :by_hand(zoom) { zoom } else { @fitted }
  }

  task follow_window {
    loop {
      await Window.wait_for(["resize"])
      @fitted = zoom_for(Window.size().0)
      if not @is_set_by_hand { @zoom = @fitted }
    }
  }

  // This is remembered, since someone who zooms in and out again has chosen that zoom too.
  task notice_hand {
    run while @zoom != @fitted

    @is_set_by_hand = true
  }

  <div
    class="diagram"
    class.swipe-scrolls={@swipe_scrolls}
    on.pointerdown={begin_press(not event.touch and not event.pen)}
    on.pointerup={@before_swipe = none}
    on.pointercancel={undo_swipe()}
  >
    <Zoomable label="Diagram of the line" zoom={edit @zoom} fills={true}>
      <Picture shift={shift} part_second={part_second}/>
    </Zoomable>
  </div>
}

fn zoom_for(window_width: Int) -> Zoom {
  scale = max(readable_width / F64(window_width), 1.0)
  Zoom(scale: scale, x: 0.5 / scale)
}

view Picture(shift: Shift, part_second: F64) {
  time = F64(shift.now) + part_second

  <svg viewBox="0 0 {layout.width} {layout.height}" role="img" aria-label="The Kantuta line">
    <Scenery minute_start={shift.now - shift.now % minute}/>
    <WindStreaks wind={shift.wind()} time={time}/>
    <ConnectingLine coming={shift.morning.next_crowd(shift.now)} time={time}/>
    for station in Station.all {
      <StationShape station={station} line={shift.line} now={shift.now}/>
    }
    <path class="rope" d={layout.rope_path()}/>
    <Cabins line={shift.line} lead={part_second * F64(shift.line.rope.next_move(shift.wind()))}/>
    if shift.line.rope.is_paused() {
      <PauseNotice stations={shift.line.paused_at} seconds={shift.line.rope.seconds_paused}/>
    }
  </svg>
}
