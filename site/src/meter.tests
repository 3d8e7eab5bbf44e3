const jammed = Reading { cars_ahead: 40, is_queue_at_street: false }
const clear = Reading { cars_ahead: 0, is_queue_at_street: false }

// How many cars get through in a hundred ticks, if one is always waiting.
fn admitted(edit meter: Meter, reading: Reading) -> Int {
  var count = 0
  for _ in 0..100 {
    meter.tick(reading, 10)
    if meter.is_green() {
      meter.admit()
      count += 1
    }
  }

  count
}

test "a jam ahead slows a meter to a trickle, and a clear road opens it again" {
  var meter = Meter()
  expect admitted(edit meter, clear) == 60
  expect admitted(edit meter, jammed) == 10
  expect admitted(edit meter, clear) == 59
}

test "a meter holds its rate while traffic is right on target" {
  var meter = Meter()
  meter.tick(Reading { ..clear, cars_ahead: 13 }, 10)
  expect meter.rate == 570
  meter.tick(Reading { ..clear, cars_ahead: 10 }, 10)
  expect meter.rate == 570
}

test "a queue that reaches the street opens the meter, even into a jam" {
  var meter = Meter()
  _ = admitted(edit meter, jammed)
  _ = admitted(edit meter, Reading { ..jammed, is_queue_at_street: true })
  expect meter.rate == fastest
}

test "a red light turns green within ten ticks" (readings: [Reading; 10], target: Target) {
  var meter = Meter()
  for reading in readings { meter.tick(reading, target) }
  expect meter.is_green()
}
