// Cities, rushes and weeks for the tests of other modules.
import ./comparison { Tally, Twin }
import ./dice { Dice }
import ./layout
import ./plan { Demand, Plan }
import ./playback { Playback }
import ./scenario { Ramp, Scenario, Trip }
import ./towns { Town }
import ./week { Week }

// Evenly spaced, and from alternate sides. Each takes six ticks to drive up.
pub const eight_ramps: List<Ramp> = List.filled_by(8, k => Ramp {
  cell: k * 36,
  side: if k % 2 == 0 { :outer } else { :inner },
  storage: 50,
})

pub fn scenario_of(trips: [Trip], ramps: [Ramp] = eight_ramps) -> Scenario {
  Scenario(:evening, ramps, trips, 10, Dice(1))
}

// Trips between any two of the eight ramps, which set out evenly over some ticks.
pub fn scattered(count: Size, ticks: Size, seed: u32 = 1) -> List<Trip> {
  List.filled_by(count, k => {
    dice = Dice(seed).of(k)
    entrance = dice.of(0).below(8)
    Trip { departs: k * ticks / count, entrance, exit: (entrance + 1 + dice.of(1).below(7)) % 8 }
  })
}

// The first evening of a plan or a later round, at a tick, or at its end if that comes first.
pub fn played(plan: Plan, tick: Size, round: Size = 0) -> Playback {
  var playback = Playback(plan, round)
  playback.seek(tick)
  caught_up(playback)
}

pub fn played_to_end(plan: Plan, round: Size = 0) -> Playback {
  var playback = Playback(plan, round)
  playback.skip_to_end()
  caught_up(playback)
}

pub fn caught_up(take playback: Playback) -> Playback {
  while playback.is_catching_up() { playback.advance(0.0, 0.0) }
  playback
}

pub fn whole_week(plan: Plan) -> Week {
  var week = Week(plan)
  while not week.is_whole() {
    var playback = week.next_rush()
    while not playback.is_over() { playback.catch_up() }
    week.record(playback)
  }

  week
}

// Ringtown's ramps, with a patch of homes and two of jobs wherever the seed puts them, so that a
// whole week is quick to run. Its meters are strict, so that people wait.
pub fn village(seed: u32, demand: Demand = 100) -> Plan {
  var plan = Town.ringtown.plan()
  plan.paint(layout.point(0, 0), 200, :park)
  for k in 0..3 {
    at = layout.point(F32(Dice(seed).of(k).below(100)) / 100, 128)
    if k == 0 { plan.paint(at, 40, :homes) } else { plan.paint(at, 12, :jobs) }
  }

  (plan.demand, plan.target) = (demand, 2)
  plan
}

// The average trip as the page should print it, worked out apart from the code.
pub fn printed_average(tally: Tally, twin: Twin) -> Text {
  (F64(tally.spent(twin).total) / F64(tally.drivers * 10)).to_fixed(1)
}
