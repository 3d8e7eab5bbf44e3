import ./report { Report }
import ./samples { played }
import ./towns { Town }

fn result_of(setting: Setting) -> Tally {
  var trial = Trial(Town.ringtown.plan(), setting, :evening, 1)
  loop {
    if trial.advance() is some(tally) { return tally }
  }
}

test "a trial finds just what playing that rush would show" {
  expect result_of(:demand(65)) == Report.of(played(Town.sunday.plan(), 5000)).city
}

test "a middling target beats a strict one and a lax one, and the yardstick never moves" {
  [strict, middling, lax] = [3, 10, 28].map(cars => result_of(:target(cars))) else panic("three")
  expect middling.metered.total < strict.metered.total
    and middling.metered.total < lax.metered.total
  expect strict.unmetered == middling.unmetered and lax.unmetered == middling.unmetered
}
