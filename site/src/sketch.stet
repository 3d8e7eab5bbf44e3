// What a stroke of the pointer does to a plan.
import shading { Vec2 }
import ./layout
import ./plan { DrawnRamp, Plan, Use }

pub const brush_reach: F32 = 9

// A stroke that's shorter than this is taken for a tap.
const shortest_drag: F32 = 8

pub type Pen = ramp | brush(Use)

// `draft` is the plan with the paint so far.
pub type Stroke { pen: Pen, start: Vec2, end: Vec2, pub readonly draft: Plan }

pub fn Stroke.new(pen: Pen, at: Vec2, plan: Plan) -> Stroke {
  var stroke = Stroke { pen, start: at, end: at, draft: plan }
  stroke.extend(at)
  stroke
}

// A quick pointer moves a long way between events, so the brush is dabbed all along the way.
pub fn Stroke.extend(edit self, to: Vec2) {
  if @pen is :brush(use) {
    dabs = ((to - @end).length() / 3).to_int_clamped(1, 200)
    for k in 1..=dabs {
      @draft.paint(@end.mix(to, F32(k) / F32(dabs)), brush_reach, use)
    }
  }

  @end = to
}

// The ramp that's being drawn, nudged along the ring if it's too near another.
pub fn Stroke.ramp(self) -> DrawnRamp? {
  if @pen != :ramp { return none }

  // A tap makes a ramp that runs forward from the nearest street.
  is_tap = (@end - @start).length() < shortest_drag
  end = if is_tap {
    layout.point(layout.bearing_of(@start) + 0.04, layout.ring_radius)
  } else {
    @end
  }

  wanted = DrawnRamp.between(@start, end)
  DrawnRamp { ..wanted, cell: @draft.room_near(wanted.cell) else wanted.cell }
}

// The plan after this stroke, or none if it draws a ramp that there's no room for.
pub fn Stroke.finish(self) -> Plan? {
  var plan = @draft
  if @ramp() is some(ramp) and not plan.add_ramp(ramp) { return none }
  plan
}
