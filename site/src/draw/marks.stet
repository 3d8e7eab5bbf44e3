// What's drawn over the city to guide the pointer.
import math { tau }
import shading { Rgb, Vec2, direction, rgb }
import ../plan { DrawnRamp }
import ./roads { Strip, add_line }

const allowed = rgb(0.25, 1, 0.8)
const refused = rgb(1, 0.06, 0.25)
const chalk = rgb(0.9, 0.9, 1)

pub type Mark = brush(at: Vec2, reach: F32) | new_ramp(ramp: DrawnRamp, has_room: Bool)

pub fn strips(marks: [Mark]) -> List<Strip> {
  var found = List<Strip>()
  for mark in marks {
    match mark {
      :brush(at, reach) => add_circle(edit found, at, reach, 0.3, chalk)
      :new_ramp(ramp, has_room) => {
        color = if has_room { allowed } else { refused }
        add_line(edit found, roads.entrance_line(ramp), 1.2, color)
        add_circle(edit found, ramp.foot, 3, 0.5, color)
      }
    }
  }

  found
}

fn add_circle(edit strips: List<Strip>, center: Vec2, radius: F32, thickness: F32, color: Rgb) {
  points = List.filled_by(25, k => center + direction(F32(k) / 24 * tau) * radius)
  add_line(edit strips, points, thickness, color)
}
