// Runs a whole rush at each of several settings, to find when meters help a city and when not.
import ./comparison { Comparison, Tally }
import ./meter { Target }
import ./plan { Demand, Plan }
import ./playback { Playback }
import ./rounds

pub type Setting = demand(Demand) | target(Target)

pub const demands: List<Setting> = [60, 70, 80, 90, 100, 110, 120].map(percent => :demand(percent))
pub const targets: List<Setting> = [3, 5, 7, 10, 14, 20, 28].map(cars => :target(cars))

pub fn Setting.apply(self, edit plan: Plan) {
  claim identical(plan.uses, old plan.uses) and identical(plan.ramps, old plan.ramps)
  claim plan.wait_limit == old plan.wait_limit
  claim (plan.demand, plan.target) == match self {
    :demand(percent) => (percent, old plan.target)
    :target(cars) => (old plan.demand, cars)
  }

  match self {
    :demand(percent) => plan.demand = percent
    :target(cars) => plan.target = cars
  }
}

fn applied(take plan: Plan, setting: Setting) -> Plan {
  setting.apply(edit plan)
  plan
}

pub fn Setting.label(self) -> Text {
  match self {
    :demand(percent) => "{percent}%"
    :target(cars) => "{cars} cars"
  }
}

// One rush at one setting, which is run a little at a time so that the page stays live.
pub type Trial { comparison: Comparison }

pub fn Trial.new(take plan: Plan, setting: Setting, round: Size) -> Trial {
  claim result.comparison.tick() == 0

  // It's the very rush that someone would watch in that round, with that setting.
  claim result.comparison.scenario()
    == Playback(applied(old plan, setting), round).comparison.scenario()

  Trial { comparison: Comparison(rounds.scenario_of(applied(plan, setting), round)) }
}

// Returns the result, once there is one.
pub fn Trial.advance(edit self) -> Tally? {
  claim @comparison.scenario() == old @comparison.scenario()
  claim if result is some(tally) {
    @comparison.is_over() and tally.drivers == @comparison.scenario().trips.size
  }

  for _ in 0..100 {
    if @comparison.is_over() { return @comparison.tally(_ => true) }
    @comparison.step()
  }

  none
}
