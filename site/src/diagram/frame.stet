// The frame in which the picture is zoomed and moved. It tells its Camera what happens.
import extra/zoomable { Zoomable }
import ./camera { Camera }

pub view Frame(children: view()) {
  var camera = Camera(Window.size().0)

  task follow_window {
    loop {
      await Window.wait_for(["resize"])
      @camera.resize(Window.size().0)
    }
  }

  // This is remembered, since someone who zooms in and out again has chosen that zoom too.
  task notice_hand {
    run while @camera.has_moved()

    @camera.count_as_by_hand()
  }

  <div
    class="diagram"
    class.swipe-scrolls={@camera.swipe_scrolls()}
    on.pointerdown={@camera.press(not event.touch and not event.pen)}
    on.pointerup={@camera.release()}
    on.pointercancel={@camera.cancel_press()}
  >
    <Zoomable label="Diagram of the line" zoom={edit @camera.framing.zoom} fills={true}>
      children()
    </Zoomable>
  </div>
}
