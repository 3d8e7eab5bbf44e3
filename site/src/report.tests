import ./comparison { Spent }
import ./plan { Plan }
import ./samples { played }
import ./towns { Town }

fn report_at(plan: Plan, tick: Size) -> Report { Report.of(played(plan, tick)) }

test "the neighborhoods add up to the city" {
  report = report_at(Town.ringtown.plan(), 500)
  expect report.neighborhoods.sum(tally => tally.drivers) == report.city.drivers
  expect report.neighborhoods.sum(tally => tally.metered.total) == report.city.metered.total
  expect report.neighborhoods.sum(tally => tally.unmetered.total) == report.city.unmetered.total
}

test "drivers count for the neighborhood where they live" {
  var plan = Town.ringtown.plan()
  plan.paint(layout.point(0, 0), 200, :jobs)
  plan.paint(layout.point(0.75, 130), 12, :homes)
  report = report_at(plan, 900)
  expect report.city.drivers > 0 and report.neighborhoods[9].drivers == report.city.drivers
}

test "and in the morning too, when they set out from there" {
  var plan = Town.ringtown.plan()
  plan.paint(layout.point(0, 0), 200, :jobs)
  plan.paint(layout.point(0.75, 130), 12, :homes)
  report = Report.of(played(plan, 900, round: 1))
  expect report.rush() == :morning and report.city.drivers > 0
  expect report.neighborhoods[9] == report.city
}

test "the verdict says who came out ahead, and by how much" {
  quick = Spent { total: 200, waiting: 30 }
  slow = Spent { total: 290, waiting: 4 }
  early = report_at(Town.ringtown.plan(), 0)
  winning = Report { ..early, city: Tally { drivers: 2, metered: quick, unmetered: slow } }
  losing = Report { ..early, city: Tally { drivers: 2, metered: slow, unmetered: quick } }
  tied = Report { ..early, city: Tally { drivers: 2, metered: slow, unmetered: slow } }

  expect early.verdict() == "The rush is about to begin."
  expect winning.verdict()
    == "So far, the average driver has waited 1.5 min on a ramp and saved 4.5 min overall."
  expect losing.verdict()
    == "So far, the average driver has waited 0.2 min on a ramp and lost 4.5 min overall."
  expect Report { ..winning, is_over: true }.verdict()
    == "With meters, the average driver waited 1.5 min on a ramp and got home 4.5 min sooner."
  expect Report { ..losing, is_over: true, round: 1 }.verdict()
    == "With meters, the average driver waited 0.2 min on a ramp and got to work 4.5 min later."
  expect tied.verdict() == "So far, meters make no difference."
  expect report_at(Town.meadow.plan(), 10).verdict().starts_with("Nobody takes the freeway")
}
