const slip = Spot { lane: 0, cell: 286 }

test "a car goes from work to a ramp, the freeway and home" {
  var fleet = Fleet(:evening, 3, 2)
  expect fleet.census() == Census { at_home: 0, on_ramps: 0, on_freeway: 0, at_work: 3 }

  fleet.depart(1)
  fleet.depart(1)
  fleet.enter(1, slip)
  expect fleet.places == [:freeway(slip), :ramp(1, 1), :work]
  expect fleet.census() == Census { at_home: 0, on_ramps: 1, on_freeway: 1, at_work: 1 }

  fleet.move(slip, slip.ahead(3))
  expect fleet.on_freeway() == [(0, Spot { lane: 0, cell: 1 })]

  fleet.arrive(slip.ahead(3))
  expect fleet.census() == Census { at_home: 1, on_ramps: 1, on_freeway: 0, at_work: 1 }
}

test "in the morning, cars start at home and end at work" {
  var fleet = Fleet(:morning, 2, 1)
  fleet.depart(0)
  fleet.enter(0, slip)
  fleet.arrive(slip)
  expect fleet.places == [:work, :home]
}

test "the room ahead is measured around the loop, and in one lane" {
  var fleet = Fleet(:evening, 1, 1)
  fleet.depart(0)
  fleet.enter(0, Spot { lane: 0, cell: 1 })
  expect fleet.room_ahead(slip, 4) == 2
  expect fleet.room_ahead(Spot { ..slip, lane: 1 }, 4) == 4
}
