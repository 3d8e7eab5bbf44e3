// The ramps, their slip lanes and their exits.
import shading { Quad, Rgb, Rgba, Vec2, mix, saturate, smoothstep }
import ../layout { cell_bearing, lane_radius }
import ../plan { DrawnRamp }
import ../ring { Side }
import ../scenario { exit_lead }
import ./ground { asphalt, curb }
import ./shot { Shot }

const half_width: F32 = 1.7

// An exit begins to peel away this many cells before its own, and is this many long.
pub const exit_start: F32 = 4
pub const exit_cells: F32 = 13

// A straight piece of road or of paint, with round ends.
pub data Strip { from: Vec2, to: Vec2, radius: F32, color: Rgb }

pub fn Strip.quad(self) -> Quad { Quad.stroke(@from, @to, @radius + 1) }

pub fn Strip.color_at(self, at: Vec2, shot: Shot) -> Rgba {
  span = @to - @from
  along = saturate((at - @from).dot(span) / max(span.length_squared(), 1e-6))
  @color.with_alpha(shot.cover((at - @from.mix(@to, along)).length() - @radius))
}

// All the curbs come first, so that none crosses the asphalt where two pieces join.
pub fn strips(ramps: [DrawnRamp], shot: Shot) -> List<Strip> {
  (edge, surface) = (curb * shot.skylight(), asphalt * shot.skylight())
  var found = List<Strip>()
  for ramp in ramps {
    add_line(edit found, exit_line(ramp), half_width * 0.8 + 0.25, edge * 0.35)
    add_line(edit found, entrance_line(ramp), half_width + 0.3, edge)
  }

  for ramp in ramps {
    add_line(edit found, exit_line(ramp), half_width * 0.8, surface)
    add_line(edit found, entrance_line(ramp), half_width, surface)
  }

  found
}

pub fn add_line(edit strips: List<Strip>, points: [Vec2], radius: F32, color: Rgb) {
  for k in 1..points.size {
    strips.push(Strip { from: points[k - 1], to: points[k], radius, color })
  }
}

// From the street to the light, and on along the slip lane until it tapers into the freeway.
pub fn entrance_line(ramp: DrawnRamp) -> List<Vec2> {
  side = ramp.side()
  slip_lane = List.filled_by(8, k => {
    cells = F32(k + 1) * 2
    taper = smoothstep(0, 6, cells - F32(ring.slip_cells))
    lane = mix(F32(side.slip_lane), F32(side.main_lane), taper)
    layout.point(cell_bearing(F32(ramp.cell) + cells), lane_radius(lane))
  })

  ramp.route().points.reversed() + slip_lane
}

fn exit_line(ramp: DrawnRamp) -> List<Vec2> {
  List.filled_by(7, k => {
    cells = F32(k) / 6 * exit_cells
    bearing = cell_bearing(F32(ramp.cell - exit_lead) - exit_start + cells)
    layout.point(bearing, exit_radius(ramp.side(), cells))
  })
}

// How far an exit is from the center, some cells along it. It leaves on the side away from its
// entrance, so that the two don't cross.
pub fn exit_radius(entrance_side: Side, cells: F32) -> F32 {
  outward: F32 = if entrance_side == :inner { 1 } else { -1 }
  layout.ring_radius + outward * (layout.lane_width + 8 * smoothstep(0, exit_cells * 1.2, cells))
}
