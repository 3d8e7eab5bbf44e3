// Each car is a lane, a cell and a speed. The first is the one that decides.
fn choice(cars: [(Lane, Int, Speed)], look: Side, driven: Size = 20) -> Lane? {
  var fleet = Fleet(:evening, cars.size, 1)
  for (lane, cell, _) in cars {
    fleet.depart(0)
    fleet.enter(0, Spot { lane, cell })
  }

  drivers = cars.map(((_, _, speed)) => Driver { speed, driven })
  (spot, around) = (Spot { lane: cars[0].0, cell: cars[0].1 }, Surroundings { fleet, drivers })

  // A driver only takes some of the openings that they see, so they get several chances.
  List
    .filled_by(20, k => drivers[0].next_lane(spot, around, look, Dice(1).of(k))?.lane)
    .filter_map(lane => lane)
    .first()
}

test "a driver passes a slow car, on the side that everyone is looking to" {
  expect choice([(2, 100, 4)], :inner) is none
  expect choice([(2, 100, 4), (2, 102, 0)], :inner) == 1
  expect choice([(2, 100, 4), (2, 102, 0)], :outer) == 3
  expect choice([(2, 100, 4), (2, 102, 0), (1, 102, 0)], :inner) is none
}

test "nobody pulls out in front of a car that would have to brake" {
  expect choice([(2, 100, 4), (2, 102, 0), (1, 97, 3)], :inner) is none
  expect choice([(2, 100, 4), (2, 102, 0), (1, 97, 2)], :inner) == 1
}

test "a driver makes way for a merging car, and doesn't pass into its path" {
  expect choice([(1, 100, 4), (0, 105, 0)], :outer) == 2
  expect choice([(2, 100, 4), (2, 102, 0), (0, 105, 0)], :inner) is none
}

test "a merging driver waits for a gap, and only cuts in near the end of the slip lane" {
  expect choice([(4, 100, 4)], :outer, driven: 0) == 3
  expect choice([(4, 100, 4), (3, 98, 4)], :outer, driven: 6) is none
  expect choice([(4, 100, 4), (3, 98, 4)], :outer, driven: 7) == 3
  expect choice([(4, 100, 4), (3, 103, 0)], :outer, driven: 7) is none
}
