// The cities that a person can start from.
import ./layout { point }
import ./plan { Demand, DrawnRamp, Plan }
import ./ring { Cell }

pub table Town | title: Str        | demand: Demand {
  ringtown     | "Ringtown"        | 100
  sunday       | "A quiet Sunday"  | 65
  getaway      | "Getaway Friday"  | 125
  office_park  | "One office park" | 100
  meadow       | "Empty meadow"    | 100
}

pub fn Town.plan(self) -> Plan {
  var plan = Plan()
  plan.demand = @demand
  if self == :meadow { return plan }

  plan.paint(point(0, 0), layout.city_radius, :homes)
  for (bearing, radius, reach) in parks { plan.paint(point(bearing, radius), reach, :park) }
  for (bearing, radius, reach) in if self == :office_park { office_park } else { offices } {
    plan.paint(point(bearing, radius), reach, :jobs)
  }

  for (cell, turn, street) in ramps {
    plan.add_ramp(DrawnRamp { cell, foot: point(layout.cell_bearing(F32(cell)) + turn, street) })
  }

  plan
}

// Whether a city's blocks and ramps are someone's own work. Switches and sliders don't count, and
// nor does the order that its ramps were drawn in.
pub fn is_drawing(plan: Plan) -> Bool { not Town.all.any(town => looks_alike(plan, town.plan())) }

fn looks_alike(a: Plan, b: Plan) -> Bool {
  a.uses == b.uses
    and a.ramps.size == b.ramps.size
    and a.ramps.all(
      ramp => b.ramps.any(other => (other.cell, other.foot) == (ramp.cell, ramp.foot))
    )
}

// Patches of paint, each with a bearing, a radius and a reach.
const parks: List<(F32, F32, F32)> = [
  (0.11, 142, 20),
  (0.47, 142, 16),
  (0.69, 144, 24),
  (0.9, 142, 14),
  (0.3, 82, 12),
  (0.8, 80, 12),
]

const offices: List<(F32, F32, F32)> = [
  (0, 0, 45),
  (0.08, 62, 17),
  (0.49, 62, 17),
  (0.88, 60, 13),
  (0.98, 126, 16),
  (0.21, 128, 21),
  (0.38, 124, 15),
  (0.58, 128, 20),
  (0.8, 128, 21),
]

const office_park: List<(F32, F32, F32)> = [(0.2, 100, 62)]

// Each has a cell, the turn from there to its foot, and the radius of its street.
const ramps: List<(Cell, F32, F32)> = [
  (8, -0.045, 146),
  (36, -0.05, 55),
  (72, -0.05, 146),
  (97, -0.04, 55),
  (124, -0.055, 135),
  (152, -0.05, 55),
  (180, -0.045, 146),
  (210, -0.045, 55),
  (244, -0.05, 146),
  (268, -0.04, 55),
]
