// What's drawn over the city to guide the pointer, and to pick out what's being watched.
import math { tau }
import shading { Rgb, Vec2, direction, mix, rgb }
import ../closeup { Subject }
import ../commute
import ../comparison { Twin }
import ../layout
import ../plan { DrawnRamp, Plan }
import ../playback { Playback }
import ../ring { Cell }
import ../scenario { Person }
import ../traffic { watch_from, watch_to }
import ./blocks
import ./cars
import ./roads { Strip, add_line }
import ./shot { Shot }

const allowed = rgb(0.25, 1, 0.8)
const refused = rgb(1, 0.06, 0.25)
const chalk = rgb(0.9, 0.9, 1)

pub type Mark =
  | brush(at: Vec2, reach: F32)
  | new_ramp(ramp: DrawnRamp, has_room: Bool)
  | watched(Subject)

pub fn strips(marks: [Mark], playback: Playback, twin: Twin, shot: Shot) -> List<Strip> {
  var found = List<Strip>()
  for mark in marks {
    match mark {
      :brush(at, reach) => add_circle(edit found, at, reach, 0.3, chalk)
      :new_ramp(ramp, has_room) =>
        add_new_ramp(edit found, ramp, if has_room { allowed } else { refused })
      :watched(:ramp(cell)) => add_watched_ramp(edit found, playback.plan, cell)
      :watched(:driver(person)) => add_watched_driver(edit found, playback, twin, person)
    }
  }

  for edit strip in found { strip.radius *= mix(1, 0.35, shot.closeness) }
  found
}

fn add_new_ramp(edit strips: List<Strip>, ramp: DrawnRamp, color: Rgb) {
  add_line(edit strips, roads.entrance_line(ramp), 1.2, color)
  add_circle(edit strips, ramp.foot, 3, 0.5, color)
}

// A frame round the stretch that its meter watches, and a dot on each block that it serves.
fn add_watched_ramp(edit strips: List<Strip>, plan: Plan, cell: Cell) {
  k = plan.ramps.find_where(ramp => ramp.cell == cell) else return
  (inner, outer) = (watched_edge(cell, 0.3), watched_edge(cell, 3.7))
  add_line(edit strips, inner + outer.reversed() + [inner[0]], 0.35, chalk)
  for block, use in plan.uses {
    if use == :park or plan.ramp_for(block) != k { continue }
    center = layout.blocks[block].center()
    add_line(edit strips, [center, center], 0.9, allowed)
  }
}

fn watched_edge(cell: Cell, lane: F32) -> List<Vec2> {
  List.filled_by(watch_to - watch_from + 1, k => {
    layout.point(layout.cell_bearing(F32(cell + watch_from + k) - 0.5), layout.lane_radius(lane))
  })
}

// A circle round their home and their job, and a brighter one round their car if it has a trip.
fn add_watched_driver(edit strips: List<Strip>, playback: Playback, twin: Twin, person: Person) {
  home = layout.blocks[person.home].center()
  add_circle(edit strips, home, 6.5, 0.45, blocks.home_light)
  workplace = commute.job_of(playback.plan, person) else return
  job = layout.blocks[workplace].center()
  add_circle(edit strips, job, 6.5, 0.45, blocks.office_light)

  traffic = playback.comparison.traffic(twin)
  car = traffic.scenario.car_of(person) else return
  parked_at = if traffic.fleet.places[car] is :home { home } else { job }
  at = cars.sight(traffic, playback.routes, car, F32(playback.now()))?.at else parked_at
  add_circle(edit strips, at, 4, 0.6, chalk * 1.8)
}

fn add_circle(edit strips: List<Strip>, center: Vec2, radius: F32, thickness: F32, color: Rgb) {
  points = List.filled_by(25, k => center + direction(F32(k) / 24 * tau) * radius)
  add_line(edit strips, points, thickness, color)
}
