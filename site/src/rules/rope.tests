fn arrivals_in(edit rope: Rope, seconds: Int, wind: Wind) -> Int {
  var arrivals = 0
  for _ in 0..seconds {
    if rope.run(wind) { arrivals += 1 }
  }

  arrivals
}

test "five cabins leave in a calm minute, and two in a gale" {
  var rope = Rope()
  expect arrivals_in(edit rope, 60, :calm) == 5
  expect arrivals_in(edit rope, 60, :gale) == 2
  expect rope.departures() == 7
  expect (rope.position(0), rope.position(1), rope.position(47)) == (420, 480, 360)
}

test "a change of wind doesn't carry a cabin through a station" {
  var rope = Rope()
  expect arrivals_in(edit rope, 1, :gale) == 0
  expect arrivals_in(edit rope, 12, :calm) == 1
  expect rope.position(0) == 60
}

test "a cabin that's paused in a station arrives there only once" {
  var rope = Rope()
  expect arrivals_in(edit rope, 12, :calm) == 1
  rope.pause(30)
  expect arrivals_in(edit rope, 30, :calm) == 0 and rope.position(0) == 60
  expect arrivals_in(edit rope, 1, :calm) == 0 and rope.position(0) == 65
}
