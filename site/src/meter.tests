const jammed = Reading { cars_ahead: 40, is_queue_at_street: false }
const clear = Reading { cars_ahead: 0, is_queue_at_street: false }

// How many cars get through in a hundred ticks, if one is always waiting.
fn admitted(edit meter: Meter, reading: Reading) -> Int {
  var count = 0
  for _ in 0..100 {
    meter.tick(reading, 10, none)
    if meter.is_green() {
      meter.admit()
      count += 1
    }
  }

  count
}

test "a jam ahead slows a meter to a trickle, and a clear road opens it again" {
  var meter = Meter()
  expect admitted(edit meter, clear) == 60
  expect admitted(edit meter, jammed) == 10
  expect admitted(edit meter, clear) == 59
}

test "a meter holds its rate while traffic is right on target" {
  var meter = Meter()
  meter.tick(Reading { ..clear, cars_ahead: 13 }, 10, none)
  expect meter.rate == 570
  meter.tick(Reading { ..clear, cars_ahead: 10 }, 10, none)
  expect meter.rate == 570
}

test "a queue that reaches the street opens the meter, even into a jam" {
  var meter = Meter()
  _ = admitted(edit meter, jammed)
  _ = admitted(edit meter, Reading { ..jammed, is_queue_at_street: true })
  expect meter.rate == fastest
}

test "a red light turns green within ten ticks" (
  readings: [Reading; 10],
  target: Target,
  wait_limit: WaitLimit?,
) {
  var meter = Meter()
  for reading in readings { meter.tick(reading, target, wait_limit) }
  expect meter.is_green()
}

fn slowed() -> Meter {
  var meter = Meter()
  meter.tick(Reading { ..clear, cars_ahead: 50 }, 10, none)
  expect meter.rate == 200
  meter
}

test "a wait as long as the limit opens a meter at once, and one that's a tick shorter doesn't" {
  (first_wait, wait_limit, rate) = each(
    (9, some(1), 220),
    (10, some(1), 600),
    (149, some(15), 220),
    (150, some(15), 600),
    (900, some(15), 600),
    (900, none, 220),
  )

  var meter = slowed()
  meter.tick(Reading { ..clear, cars_ahead: 8, first_wait }, 10, wait_limit)
  expect meter.rate == rate
}

test "a long wait doesn't open a meter into a crowd, unless its queue is in the street" {
  (cars_ahead, is_queue_at_street, rate) =
    each((10, false, 600), (11, false, 190), (11, true, 600), (60, true, 600))
  var meter = slowed()
  meter.tick(Reading { cars_ahead, is_queue_at_street, first_wait: 900 }, 10, 2)
  expect meter.rate == rate
}

test "a meter that the limit has opened adjusts from its top rate, for a shorter wait or a crowd" {
  var meter = slowed()
  meter.tick(Reading { ..clear, first_wait: 20 }, 10, 2)
  meter.tick(Reading { ..clear, cars_ahead: 10, first_wait: 19 }, 10, 2)
  expect meter.rate == 600
  meter.tick(Reading { ..clear, cars_ahead: 13, first_wait: each(19, 21) }, 10, 2)
  expect meter.rate == 570
}
