// A rush is known by its round, which counts from 0 for Day 1 evening. All else follows from that.
import ./commute
import ./fleet { Rush }
import ./plan { Plan }
import ./scenario { Scenario }

pub fn rush_of(round: Size) -> Rush {
  if round % 2 == 0 { :evening } else { :morning }
}

pub fn day_of(round: Size) -> Size { (round + 1) / 2 + 1 }

// The day only seeds the luck, so it does no harm if it wraps.
pub fn scenario_of(plan: Plan, round: Size) -> Scenario {
  commute.scenario_for(plan, rush_of(round), u32.wrap(day_of(round)))
}
