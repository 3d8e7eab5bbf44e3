// Scenarios for the tests of other modules.
import ./dice { Dice }
import ./plan { Plan }
import ./playback { Playback }
import ./scenario { Ramp, Scenario, Trip }

// Evenly spaced, and from alternate sides. Each takes six ticks to drive up.
pub const eight_ramps: List<Ramp> = List.filled_by(8, k => Ramp {
  cell: k * 36,
  side: if k % 2 == 0 { :outer } else { :inner },
  storage: 50,
})

pub fn scenario_of(trips: [Trip], ramps: [Ramp] = eight_ramps) -> Scenario {
  Scenario(:evening, ramps, trips, 10, Dice(1))
}

// Trips between any two of the eight ramps, which set out evenly over some ticks.
pub fn scattered(count: Size, ticks: Size, seed: u32 = 1) -> List<Trip> {
  List.filled_by(count, k => {
    dice = Dice(seed).of(k)
    entrance = dice.of(0).below(8)
    Trip { departs: k * ticks / count, entrance, exit: (entrance + 1 + dice.of(1).below(7)) % 8 }
  })
}

// The first evening of a plan or a later round, at a tick or at its end.
pub fn played(plan: Plan, tick: Size, round: Size = 0) -> Playback {
  var playback = Playback(plan, round)
  playback.seek(tick)
  while playback.is_catching_up() { playback.advance(0.0, 0.0) }
  playback
}
