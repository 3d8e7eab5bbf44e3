// What a stroke of the pointer does to a plan.
import shading { Vec2 }
import ./layout
import ./plan { DrawnRamp, Plan, Use }

pub const brush_reach: F32 = 9

// A stroke that's shorter than this is taken for a tap.
const shortest_drag: F32 = 8

pub type Pen = ramp | brush(Use)

// It holds no plan, since that can change while it's being drawn.
pub type Stroke { pen: Pen, start: Vec2, end: Vec2, painted_blocks: Set<Size> = Set() }

pub fn Stroke.new(pen: Pen, at: Vec2) -> Stroke {
  var stroke = Stroke { pen, start: at, end: at }
  stroke.extend(at)
  stroke
}

// A quick pointer moves a long way between events, so the brush is dabbed all along the way.
pub fn Stroke.extend(edit self, to: Vec2) {
  if @pen is :brush(_) {
    dabs = ((to - @end).length() / 3).to_int_clamped(1, 200)
    for k in 1..=dabs {
      dab = @end.mix(to, F32(k) / F32(dabs))
      for block in layout.blocks_near(dab, brush_reach) { @painted_blocks.add(block) }
    }
  }

  @end = to
}

// The ramp that's being drawn, nudged along the ring if it's too near another.
pub fn Stroke.ramp(self, plan: Plan) -> DrawnRamp? {
  claim if result is some(ramp) { ramp.has_meter }

  if @pen != :ramp { return none }

  // A tap makes a ramp that runs forward from the nearest street.
  is_tap = (@end - @start).length() < shortest_drag
  end = if is_tap {
    layout.point(layout.bearing_of(@start) + 0.04, layout.ring_radius)
  } else {
    @end
  }

  wanted = DrawnRamp.between(@start, end)
  DrawnRamp { ..wanted, cell: plan.room_near(wanted.cell) else wanted.cell }
}

// The plan with the paint so far.
pub fn Stroke.painted(self, take plan: Plan) -> Plan {
  if @pen is :brush(use) {
    for block in @painted_blocks {
      invariant every k, now in plan.uses {
        now == if @painted_blocks.has(k) and not _rest.has(k) { use } else { (old plan.uses)[k] }
      }

      plan.set_use(block, use)
    }
  }

  plan
}

// The plan after this stroke, or none if it draws a ramp that there's no room for.
pub fn Stroke.finish(self, before: Plan) -> Plan? {
  claim (result is none) == (@ramp(before) is some(ramp) and not before.has_room_at(ramp.cell))
  claim if result is some(after) { @has_made(after, before) }

  var plan = @painted(before)
  if @ramp(plan) is some(ramp) and not plan.add_ramp(ramp) { return none }
  plan
}

// A stroke adds its ramp or paints its blocks, and leaves all else as it was.
spec fn Stroke.has_made(self, after: Plan, before: Plan) -> Bool {
  keeps_settings = (after.demand, after.target, after.wait_limit)
    == (before.demand, before.target, before.wait_limit)
  keeps_settings and match @pen {
    :ramp => @ramp(before) is some(ramp)
      and identical(after.ramps, before.ramps + [ramp])
      and identical(after.uses, before.uses)
    :brush(use) => identical(after.ramps, before.ramps) and every block, now in after.uses {
      now == if @painted_blocks.has(block) { use } else { before.uses[block] }
    }
  }
}
