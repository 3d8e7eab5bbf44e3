import ./samples { scenario_of }
import ./scenario { Trip }

test "a lone car is on its way, then on the freeway, and its flow adds up to its trip" {
  var comparison = Comparison(scenario_of([Trip { departs: 5, entrance: 0, exit: 4 }]))
  var history = History()
  for _ in 0..60 {
    comparison.step()
    history.note(comparison)
    history.note(comparison)
  }

  samples = history.samples(:unmetered)
  expect samples.map(sample => sample.on_the_way) == [0, 1, 1, 1, 1, 0, 0]
  expect samples.map(sample => sample.on_freeway) == [0, 0, 1, 1, 1, 0, 0]
  expect (samples.sum(sample => sample.flow) - 140.0 / 288.0).abs() < 0.02
}
