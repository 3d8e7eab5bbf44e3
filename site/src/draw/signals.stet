// A meter's light, and the stretch of freeway that it watches.
import shading { Quad, Rgb, Rgba, Vec2, exp, mix, rgb, white }
import ../layout { cell_bearing, lane_radius }
import ../scenario { Ramp }
import ../traffic { Traffic, watch_from, watch_to }
import ./roads { Strip, add_line }
import ./shot { Shot }

const green = rgb(0.01, 0.8, 0.1)
const red = rgb(1, 0.008, 0.012)
const amber = rgb(1, 0.45, 0.02)

pub data Signal { at: Vec2, color: Rgb }

// Cars are drawn on their way through the latest tick, so a light has the color that it had then.
pub fn signals(traffic: Traffic) -> List<Signal> {
  var found = List<Signal>()
  for k, ramp in traffic.scenario.ramps {
    meter = traffic.meters[k] else continue
    was_green = meter.has_held_green or traffic.has_just_admitted(k)
    found.push(Signal { at: signal_place(ramp), color: if was_green { green } else { red } })
  }

  found
}

pub fn signal_place(ramp: Ramp) -> Vec2 { beside(ramp, 0.6, 1.35) }

// A point that's some cells past a ramp's light, and some lanes farther from the freeway.
fn beside(ramp: Ramp, cells: F32, lanes: F32) -> Vec2 {
  away = if ramp.side == :inner { -lanes } else { lanes }
  layout.point(cell_bearing(F32(ramp.cell) + cells), lane_radius(F32(ramp.side.slip_lane) + away))
}

pub fn Signal.quad(self) -> Quad { Quad.square(@at, 8) }

// This is premultiplied.
pub fn Signal.color_at(self, at: Vec2, shot: Shot) -> Rgba {
  size = mix(1, 0.6, shot.closeness)
  distance = (at - @at).length() / size
  housing = shot.cover(distance - 2.6)
  rim = housing - shot.cover(distance - 2.25)
  lamp = @color * (shot.cover(distance - 1.6) * 2.5 + exp(-distance * distance * 0.08) * 0.25)
  (lamp + white * (rim * 0.5)).with_alpha(housing)
}

// Each meter's stop line, and the wires across the road that it counts cars between. They turn
// amber while there are more than its target.
pub fn markings(traffic: Traffic) -> List<Strip> {
  var found = List<Strip>()
  for k, ramp in traffic.scenario.ramps {
    if traffic.meters[k] is none { continue }
    add_line(edit found, [beside(ramp, 0.2, -0.4), beside(ramp, 0.2, 0.4)], 0.25, white * 0.5)
    is_over_target = traffic.reading(k).cars_ahead > traffic.scenario.target
    color = if is_over_target { amber * 0.16 } else { green * 0.1 }
    for cells in [watch_from, watch_to] {
      wire = [beside(ramp, F32(cells) - 0.5, -0.6), beside(ramp, F32(cells) - 0.5, -3.4)]
      add_line(edit found, wire, 0.22, color)
    }
  }

  found
}
