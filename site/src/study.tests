import ./report { Report }
import ./samples { played_to_end }
import ./towns { Town }

fn result_of(setting: Setting, plan: Plan = Town.ringtown.plan()) -> Tally {
  var trial = Trial(plan, setting, 0)
  loop {
    if trial.advance() is some(tally) { return tally }
  }
}

test "a trial finds just what playing that rush would show" {
  expect result_of(:demand(65)) == Report.of(played_to_end(Town.sunday.plan())).city
}

test "a middling target beats a strict one and a lax one, and the yardstick never moves" {
  [strict, middling, lax] = [3, 10, 28].map(cars => result_of(:target(cars))) else panic("three")
  expect middling.metered.total < strict.metered.total
    and middling.metered.total < lax.metered.total
  expect strict.unmetered == middling.unmetered and lax.unmetered == middling.unmetered
}

test "a trial keeps the city's wait limit" {
  var plan = Town.ringtown.plan()
  plan.wait_limit = 2
  setting = each(Setting.demand(100), Setting.target(10))
  expect result_of(setting, plan) == Report.of(played_to_end(plan)).city
  expect result_of(setting, plan) != result_of(setting)
}
