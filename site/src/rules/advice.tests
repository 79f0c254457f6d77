import ./cabin { Rider }

// Each queue is a station, a number of riders and the minutes that they've waited.
fn suggested(queues: [(Origin, Int, Int)]) -> Text {
  var busy = Line()
  for (from, riders, minutes) in queues {
    for _ in 0..riders {
      busy.enter(Rider { from, to: :centro, joined: -minutes * minute })
    }
  }

  suggest(busy, 0).cabins.map(station => station.name.first_bytes(1)).join("")
}

test "every cabin stays open while the queues are short" {
  expect suggested([]) == "wwwwwwww"
  expect suggested([(:wayra, 8, 0), (:mirador, 2, 0), (:gradas, 3, 0)]) == "wwwwwwww"
  expect suggested([(:wayra, 16, 0), (:gradas, 4, 1)]) == "wwwwwwww"
  expect suggested([(:wayra, 300, 9)]) == "wwwwwwww"
}

test "cabins are shared by the time that each queue has waited, and spread out" {
  // The needs are 600, 200 and 200 minutes.
  expect suggested([(:wayra, 200, 1), (:mirador, 20, 9), (:qhatu, 200, 0)]) == "wwmqwwwmqw"
}

test "one rider who has waited longest gets a cabin, however big the crowd at the top" {
  expect suggested([(:wayra, 500, 5), (:gradas, 1, 6)]) == "wwwwwgwwww"
}

test "the top keeps an open cabin, however big the crowd below" {
  expect suggested([(:qhatu, 900, 20)]) == "qqqqwqqqqq"
}
