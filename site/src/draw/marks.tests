import ../closeup
import ../samples { played }
import ../towns { Town }
import ./lens { Lens }

// Whether the marks for a subject are just circles round these points, in this order.
fn has_circles(subject: Subject, playback: Playback, centers: [Vec2]) -> Bool {
  drawn = strips([:watched(subject)], playback, :metered, Shot(1, Lens(), :evening, 0))
  if drawn.size != 24 * centers.size { return false }
  for k, center in centers {
    middle = drawn[24 * k].from.mix(drawn[24 * k + 12].from, 0.5)
    if (middle - center).length() > 0.01 { return false }
  }

  true
}

test "a driver's marks stay on their home and job in the next rush, and when they make no trip" {
  ringtown = Town.ringtown.plan()
  evening = played(ringtown, 0)
  trip = evening.comparison.scenario().trips[0]
  subject = closeup.next_driver(evening, _ => true) else panic("nobody")
  (home, job) = (layout.blocks[trip.person.home].center(), layout.blocks[trip.job].center())
  var one_ramp = copy ringtown
  for ramp in ringtown.ramps[1..] { one_ramp.remove_ramp(ramp.cell) }

  expect has_circles(subject, evening, [home, job, job])
  expect has_circles(subject, played(ringtown, 0, round: 1), [home, job, home])
  expect has_circles(subject, played(one_ramp, 0), [home, job])
  expect has_circles(subject, played(Town.meadow.plan(), 0), [home])
}
