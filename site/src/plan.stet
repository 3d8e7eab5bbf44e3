// The city as a person has drawn it.
import json { Json }
import shading { Vec2, clamp }
import ./layout
import ./meter { Target, WaitLimit }
import ./ring { Cell, Side }
import ./route { Route }

// Ramps are this many cells apart at the least, so that their slip lanes never meet.
pub const ramp_spacing = ring.slip_cells + 2

// How far round the city a ramp's foot can be from its light, as a part of a turn.
const longest_reach: F32 = 0.11

pub type Use = park | homes | jobs

// How many people drive, as a percentage of a usual day's number.
pub type Demand = Int where 50 <= it <= 140

// `foot` is where the ramp leaves the street, and `cell` is where it meets the freeway.
pub data DrawnRamp { cell: Cell, foot: Vec2, has_meter: Bool = true }

// The ramp that a stroke means. Whichever end is nearer the freeway joins it, and the other goes to
// the nearest street.
pub fn DrawnRamp.between(start: Vec2, end: Vec2) -> DrawnRamp {
  (top, foot) = if off_ring(start) < off_ring(end) { (start, end) } else { (end, start) }
  cell = layout.cell_near(top)
  street = layout.street_radii.min_by(radius => (radius - foot.length()).abs())
    else panic("the city has no streets")
  bearing = layout.cell_bearing(F32(cell))
  turn = clamp(layout.turn_between(bearing, layout.bearing_of(foot)), -longest_reach, longest_reach)
  DrawnRamp { cell, foot: layout.point(bearing + turn, street) }
}

fn off_ring(at: Vec2) -> F32 { (at.length() - layout.ring_radius).abs() }

pub fn DrawnRamp.side(self) -> Side {
  if @foot.length() < layout.ring_radius { :inner } else { :outer }
}

pub fn DrawnRamp.route(self) -> Route { Route(@cell, @side(), @foot) }

pub fn are_apart(a: Cell, b: Cell) -> Bool {
  claim result == (ramp_spacing <= (a - b).abs() <= ring.cell_count - ramp_spacing)

  min(ring.distance(a, b), ring.distance(b, a)) >= ramp_spacing
}

// `uses` has an entry for each of the layout's blocks, and `wait_limit` is none if it's Off.
pub type Plan {
  pub readonly uses: List<Use>,
  pub readonly ramps: List<DrawnRamp> = [],
  pub demand: Demand = 100,
  pub target: Target = 10,
  pub wait_limit: WaitLimit? = none,
}
  claim @uses.size == layout.blocks.size
  // allow(slow-guard): Only 24 ramps fit, so a longer list fails by its 25th.
  claim every later in 0..@ramps.size {
    every earlier in 0..later { are_apart(@ramps[earlier].cell, @ramps[later].cell) }
  }

pub Plan is Json

pub fn Plan.new() -> Plan { Plan { uses: List.filled(layout.blocks.size, Use.park) } }

pub fn Plan.has_room_at(self, cell: Cell) -> Bool { @ramps.all(ramp => are_apart(ramp.cell, cell)) }

// The nearest cell that has room for a ramp, unless that's far away.
pub fn Plan.room_near(self, cell: Cell) -> Cell? {
  claim if result is some(found) { @has_room_at(found) }

  for offset in 0..=ramp_spacing {
    for near in [ring.past(cell, offset), ring.past(cell, -offset)] {
      if @has_room_at(near) { return near }
    }
  }

  none
}

// Returns false if it's too near another ramp.
pub fn Plan.add_ramp(edit self, ramp: DrawnRamp) -> ignorable Bool {
  claim result == old @has_room_at(ramp.cell)
  claim identical(@ramps, if result { old @ramps + [ramp] } else { old @ramps })
  claim identical(self, Plan { ..old self, ramps: @ramps })

  if not @has_room_at(ramp.cell) { return false }
  @ramps.push(ramp)
  true
}

pub fn Plan.remove_ramp(edit self, cell: Cell) {
  claim identical(@ramps, old @ramps.filter(ramp => ramp.cell != cell))
  claim identical(self, Plan { ..old self, ramps: @ramps })

  if @ramps.find_where(ramp => ramp.cell == cell) is some(k) { _ = @ramps.remove(k) }
}

pub fn Plan.switch_meter(edit self, cell: Cell, is_on: Bool) {
  claim @ramps.size == old @ramps.size and every k, before in old @ramps {
    identical(
      @ramps[k],
      if before.cell == cell { DrawnRamp { ..before, has_meter: is_on } } else { before },
    )
  }

  claim identical(self, Plan { ..old self, ramps: @ramps })

  if @ramps.find_where(ramp => ramp.cell == cell) is some(k) { @ramps[k].has_meter = is_on }
}

pub fn Plan.set_use(edit self, block: Size, use: Use) {
  claim every k, now in @uses {
    now == if k == block { use } else { (old @uses)[k] }
  }

  claim identical(self, Plan { ..old self, uses: @uses })

  @uses[block] = use
}

// Gives a use to each block whose center is within reach of the brush.
pub fn Plan.paint(edit self, at: Vec2, reach: F32, use: Use) {
  for block in layout.blocks_near(at, reach) { @set_use(block, use) }
}

// The ramp whose curve passes nearest to a point, if that's within reach.
pub fn Plan.ramp_near(self, at: Vec2, reach: F32) -> Size? {
  distances = @ramps.map(ramp => ramp.route().distance_to(at))
  nearest = try distances.min()
  if nearest <= reach { distances.find(nearest) } else { none }
}

// The ramp that a block's drivers get on and off by, which is the one with the nearest foot.
pub fn Plan.ramp_for(self, block: Size) -> Size? {
  claim if result is some(k) { k < @ramps.size }

  center = layout.blocks[block].center()
  distances = @ramps.map(ramp => (ramp.foot - center).length())
  distances.find(try distances.min())
}
