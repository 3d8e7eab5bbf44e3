import ../commute
import ../samples { played }
import ../towns { Town }

test "a meter's wires are amber just while there are more cars between them than its target" {
  comparison = played(Town.ringtown.plan(), 600).comparison
  traffic = comparison.metered
  are_over = List.filled_by(10, k => traffic.reading(k).cars_ahead > 10)
  expect are_over.has(true) and are_over.has(false)

  // Each meter has a stop line, and then two wires.
  strips = markings(traffic)
  expect strips.size == 30 and markings(comparison.unmetered).is_empty()
  for k, is_over in are_over {
    for wire in strips[3 * k + 1..3 * k + 3] { expect (wire.color.r > wire.color.g) == is_over }
  }
}

test "a car that's leaving a queue is shown a green light" {
  traffic = played(Town.ringtown.plan(), 600).comparison.metered
  leaving = List.filled_by(10, k => k).filter(k => traffic.has_just_admitted(k))
  expect not leaving.is_empty() and leaving.all(k => signals(traffic)[k].color == green)
}

test "all through a rush, each light is drawn in the color that its drivers are obeying" {
  var traffic = Traffic(commute.scenario_for(Town.ringtown.plan(), :morning, 2), true)
  while not traffic.is_over() {
    obeyed = traffic.meters.map(meter => if meter?.is_green() == true { green } else { red })
    traffic.step()
    expect signals(traffic).map(signal => signal.color) == obeyed
  }
}
