fn rider(joined: Int, uses_wheelchair: Bool = false) -> Rider {
  Rider { from: :mirador, to: :centro, joined, uses_wheelchair }
}

test "nobody has waited on an empty platform" {
  platform = Platform()
  expect (platform.longest_wait(90), platform.worst_wait(90), platform.total_wait(90)) == (0, 0, 0)
}

test "wheelchair users go first, in order, and don't hide a longer wait behind them" {
  var platform = Platform()
  platform.join(rider(10))
  platform.join(rider(20, uses_wheelchair: true))
  platform.join(rider(30, uses_wheelchair: true))
  expect platform.queue.map(it => it.joined) == [20, 30, 10]
  expect platform.longest_wait(100) == 90
  var cabin = Cabin()
  expect platform.load(edit cabin, 100)
}

test "riders who are passed by keep their places, and a newcomer goes behind them" {
  var platform = Platform(), cabin = Cabin()
  for joined in 0..13 { platform.join(rider(joined)) }
  _ = platform.load(edit cabin, 20)
  platform.join(rider(21))
  platform.join(rider(22, uses_wheelchair: true))
  expect platform.queue.map(it => it.joined) == [22, 10, 11, 12, 21]
}

test "the morning's figures count those who have boarded and those who are still waiting" {
  var platform = Platform(), cabin = Cabin()
  for _ in 0..10 { platform.join(rider(0)) }
  platform.join(rider(50))
  expect not platform.load(edit cabin, 60)
  expect platform.boarded == 10
  expect (platform.longest_wait(70), platform.worst_wait(70)) == (20, 60)
  expect platform.total_wait(70) == 620
  expect platform.worst_wait(200) == 150
}
