// Which part of the picture is in its frame, and how the window's width and a touch change that.
import extra/zoomable/zoom { Zoom }

// At fewer pixels than this the cabins' loads can't be read, so a phone starts zoomed in on the
// top.
const readable_width = 880.0

// Until it's set by hand, the zoom goes by the window's width.
pub data Framing { zoom: Zoom, is_by_hand: Bool = false }

// The picture moves with a lone finger for a few pixels before the browser takes that to scroll the
// page. So while a touch may yet turn out to be a swipe, it has the framing to go back to.
type Touch = no_swipe | lone_finger(before: Framing)

pub type Camera { pub framing: Framing, fresh_zoom: Zoom, touch: Touch = :no_swipe }

pub fn Camera.new(window_width: Int) -> Camera {
  fresh_zoom = fresh_zoom_for(window_width)
  Camera { framing: Framing { zoom: fresh_zoom }, fresh_zoom }
}

// This is the zoom that a fresh load has.
fn fresh_zoom_for(window_width: Int) -> Zoom {
  scale = max(readable_width / F64(window_width), 1.0)
  Zoom(scale: scale, x: 0.5 / scale)
}

pub fn Camera.resize(edit self, window_width: Int) {
  @fresh_zoom = fresh_zoom_for(window_width)
  @fit_unless_by_hand()
}

fn Camera.fit_unless_by_hand(edit self) {
  if not @framing.is_by_hand { @framing.zoom = @fresh_zoom }
}

pub fn Camera.has_moved(self) -> Bool { @framing.zoom != @fresh_zoom }

pub fn Camera.count_as_by_hand(edit self) { @framing.is_by_hand = true }

// The margin is for rounding, after a pinch that ends where it began.
pub fn Camera.swipe_scrolls(self) -> Bool { @framing.zoom.scale < @fresh_zoom.scale * 1.001 }

pub fn Camera.press(edit self, is_mouse: Bool) {
  @touch = match @touch {
    :no_swipe if not is_mouse and @swipe_scrolls() => :lone_finger(@framing)
    :no_swipe => :no_swipe
    :lone_finger(_) => :no_swipe  // A second finger makes it a pinch.
  }
}

pub fn Camera.release(edit self) { @touch = :no_swipe }

// The browser has taken the touch, to scroll the page or because the phone interrupted it.
pub fn Camera.cancel_press(edit self) {
  :lone_finger(before) = @touch else return
  @framing = before
  @fit_unless_by_hand()
  @release()
}

test "a swipe puts back the framing, which fits the window again unless it was set by hand" {
  is_by_hand = each(false, true)
  var camera = Camera(1280)
  if is_by_hand { camera.count_as_by_hand() }
  camera.press(false)
  camera.framing = Framing { zoom: Zoom(y: 0.4), is_by_hand: true }
  camera.resize(440)
  camera.cancel_press()
  zoom = if is_by_hand { Zoom() } else { Zoom(scale: 2.0, x: 0.25) }
  expect camera.framing == Framing { zoom, is_by_hand }
}
