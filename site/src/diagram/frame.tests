import test_tabs { BrowserTab, css, wait }
import ../helpers { open_at, open_console, scrolled }

with test_tabs

test "the picture starts by filling its frame from the top station, on any screen" {
  set_time_limit(120s)
  tab = open_console()
  for width in [360, 800, 1280] {
    tab.resize(width, 740)
    tab.reload()
    frame = tab.bounding_box(css(".diagram"))
    picture = tab.bounding_box(css(".diagram svg[role=img]"))
    expect (picture.x - frame.x).abs() < 1.0
    expect picture.width > frame.width - 1.0 and picture.height > frame.height - 1.0
  }
}

// The picture's place in its frame and its size, in whole pixels, once it has settled.
fn framing(tab: BrowserTab) -> List<F64> {
  wait(1s)
  frame = tab.bounding_box(css(".diagram"))
  picture = tab.bounding_box(css(".diagram svg[role=img]"))
  [picture.x - frame.x, picture.y - frame.y, picture.width, picture.height].map(it => it.round())
}

test "a phone that's turned upright gets the picture that a fresh load would" {
  set_time_limit(120s)
  tab = open_at(800, 390)
  tab.resize(390, 800)
  turned = framing(tab)
  tab.reload()
  expect turned == framing(tab)
}

test "going from any screen to any other gives the picture that a fresh load would" {
  set_time_limit(180s)
  screens = [(320, 480), (390, 800), (800, 390), (1280, 800)]
  fresh = screens.map(it => framing(open_at(it.0, it.1)))
  for from, first in screens {
    tab = open_at(first.0, first.1)
    for to, second in screens {
      tab.resize(second.0, second.1)
      expect framing(tab) == fresh[to]
      tab.resize(first.0, first.1)
      expect framing(tab) == fresh[from]
    }
  }
}

fn drag_across(tab: BrowserTab, from: F64, to: F64) {
  tab.finger_down(css(".diagram"), from, 100.0)
  tab.finger_move(css(".diagram"), to, 100.0)
  tab.finger_up()
}

type ByHand = zoom_in | zoom_in_and_out | show_all | drag

fn set_picture(tab: BrowserTab, by_hand: ByHand) {
  match by_hand {
    :zoom_in => tab.click("Zoom in")
    :zoom_in_and_out => for button in ["Zoom in", "Zoom out"] { tab.click(button) }
    :show_all => tab.click("Show all")
    :drag => drag_across(tab, 200.0, 160.0)
  }
}

test "a picture that I've zoomed or moved is left alone until a reload" {
  set_time_limit(120s)
  tab = open_at(800, 390)
  set_picture(tab, each(ByHand.all))
  mine = framing(tab)
  tab.resize(390, 800)

  // The frame has gone from 768 pixels wide to 358.
  expect (framing(tab)[2] - mine[2] * 358.0 / 768.0).abs() < 1.0
  tab.resize(800, 390)
  expect framing(tab) == mine

  tab.reload()
  tab.resize(390, 800)
  expect framing(tab) == framing(open_at(390, 800))
}

test "a touch that moves nothing leaves the picture following the window" {
  set_time_limit(120s)
  fresh = framing(open_at(500, 800))
  for width in [320, 360, 390, 800, 1280] {
    tab = open_at(width, 800)
    before = framing(tab)
    tab.tap(css(".diagram"))
    wait(1s)

    // The picture is already against this edge.
    drag_across(tab, 100.0, 200.0)
    expect framing(tab) == before
    tab.resize(500, 800)
    expect framing(tab) == fresh
  }
}

// Slides one finger from a point that's this far down the diagram, and returns how far the page
// scrolled. That leaves out any scrolling to bring the diagram into view.
fn swipe(tab: BrowserTab, from: F64, across: F64, down: F64) -> F64 {
  tab.finger_down(css(".diagram"), 250.0, from)
  before = scrolled(tab)
  tab.finger_move(css(".diagram"), 250.0 + across, from + down)
  tab.finger_up()
  scrolled(tab) - before
}

test "a swipe up scrolls the page, even after a sideways drag, until I zoom in" {
  set_time_limit(120s)
  tab = open_at(390, 800, has_touch: true)
  expect swipe(tab, 200.0, 0.0, -180.0) > 100.0 and framing(tab) == [0.0, -3.0, 808.0, 297.0]
  expect swipe(tab, 200.0, -200.0, 0.0) == 0.0 and framing(tab) == [-200.0, -3.0, 808.0, 297.0]
  expect swipe(tab, 200.0, 0.0, -100.0) > 50.0 and framing(tab) == [-200.0, -3.0, 808.0, 297.0]

  tab.click("Zoom in")
  zoomed = framing(tab)
  expect swipe(tab, 200.0, 0.0, -100.0) == 0.0 and framing(tab)[1] == zoomed[1] - 100.0
}

test "a swipe that drifts as a thumb does leaves the picture following the window" {
  set_time_limit(120s)
  tab = open_at(800, 390, has_touch: true)
  has_scrolled = swipe(tab, 200.0, -10.0, -150.0) > 100.0
  tab.resize(390, 800)
  expect framing(tab) == [0.0, -3.0, 808.0, 297.0] and has_scrolled
}

// Up and down, straight and drifting either way.
const swipes = [(0.0, -70.0), (0.0, 50.0), (-40.0, -70.0), (30.0, 50.0), (8.0, -60.0), (-8.0, 40.0)]

test "no swipe up or down counts as moving the picture, on any screen" {
  set_time_limit(240s)
  fresh = framing(open_at(500, 800, has_touch: true))
  for (width, height) in [(320, 480), (390, 800), (800, 390), (1024, 600)] {
    tab = open_at(width, height, has_touch: true)
    for (across, down) in swipes { expect_scroll(tab, across, down) }
    tab.resize(500, 800)
    expect framing(tab) == fresh
  }
}

fn expect_scroll(tab: BrowserTab, across: F64, down: F64) {
  picture = framing(tab)
  expect swipe(tab, 180.0, across, down) * down < 0.0 and framing(tab) == picture
}

test "however I've set the picture, a swipe moves it only if it's larger than on a fresh load" {
  set_time_limit(240s)
  screens = [(390, 800), (800, 390)]
  fresh_widths = screens.map(it => framing(open_at(it.0, it.1, has_touch: true))[2])
  (set_on, by_hand) = (each(0, 1), each(ByHand.all))
  tab = open_at(screens[set_on].0, screens[set_on].1, has_touch: true)
  set_picture(tab, by_hand)
  for at, (width, height) in screens {
    tab.resize(width, height)
    picture = framing(tab)
    if picture[2] > fresh_widths[at] {
      expect swipe(tab, 180.0, -8.0, -60.0) == 0.0 and framing(tab)[1] < picture[1]
    } else {
      expect_scroll(tab, -8.0, -60.0)
    }
  }

  // The swipes haven't made it forget that I set it.
  mine = framing(tab)
  tab.resize(390, 800)
  expect (framing(tab)[2] - mine[2] * 358.0 / 768.0).abs() < 1.0
}

test "the mouse, a drag that starts sideways and a pinch still move the picture up and down" {
  set_time_limit(120s)
  tab = open_at(800, 390, has_touch: true)
  diagram = css(".diagram")
  tab.hover(diagram)
  before = scrolled(tab)
  match each("mouse", "drag", "pinch") {
    "mouse" => {
      tab.point_at(diagram, 300.0, 200.0)
      tab.pointer_down()
      tab.point_at(diagram, 300.0, 100.0)
      tab.pointer_up()
    }
    "drag" => {
      tab.finger_down(diagram, 300.0, 200.0)
      for (x, y) in [(260.0, 200.0), (260.0, 100.0)] { tab.finger_move(diagram, x, y) }
      tab.finger_up()
    }
    else => {
      tab.finger_down(diagram, 300.0, 200.0)
      tab.finger_down(diagram, 300.0, 150.0, finger: 2)
      tab.finger_move(diagram, 300.0, 100.0, finger: 2)
      for finger in [1, 2] { tab.finger_up(finger) }
      expect framing(tab)[2] == 1690.0
    }
  }

  expect scrolled(tab) == before and framing(tab)[1] <= -20.0
}

test "an interrupted drag is undone, along with its counting as set by hand, but a pinch stays" {
  set_time_limit(120s)
  tab = open_at(390, 800, has_touch: true)
  diagram = css(".diagram")
  fresh = framing(tab)
  is_pinch = each(false, true)
  tab.finger_down(diagram, 250.0, 100.0)
  if is_pinch { tab.finger_down(diagram, 300.0, 100.0, finger: 2) }
  tab.finger_move(diagram, 200.0, 100.0)
  moved = framing(tab)
  tab.cancel_touch()
  expect moved != fresh and framing(tab) == if is_pinch { moved } else { fresh }
  tab.resize(800, 390)
  expect (framing(tab) == framing(open_at(800, 390))) == not is_pinch
}
