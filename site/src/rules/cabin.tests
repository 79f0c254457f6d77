fn queue_for(stops: [Station]) -> List<Rider> {
  List.filled_by(stops.size, i => Rider { from: :wayra, to: stops[i], joined: i })
}

fn places(riders: [Rider]) -> List<Int> { riders.map(rider => rider.joined) }

test "an open cabin takes the first ten in line" {
  var cabin = Cabin(), queue = queue_for(List.filled(12, Station.centro))
  expect places(cabin.board(edit queue)) == [0, 1, 2, 3, 4, 5, 6, 7, 8, 9]
  expect places(queue) == [10, 11] and cabin.riders.size == 10
}

test "a reserved cabin takes only those who'll be out by its station, and is open from there" {
  var cabin = Cabin(reserved_for: :qhatu), queue = queue_for([:centro, :qhatu, :gradas, :mirador])
  expect places(cabin.board(edit queue)) == [1, 3]
  expect places(queue) == [0, 2]
  expect cabin.arrive(:mirador) == 1 and cabin.reserved_for == :qhatu
  expect cabin.arrive(:qhatu) == 1 and cabin.reserved_for is none
  expect cabin.riders.is_empty()
}
