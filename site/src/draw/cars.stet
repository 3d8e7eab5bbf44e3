// The cars, as a long exposure would show them. The rules move them a whole tick at a time, and
// here they glide from one tick's place to the next.
import shading { Quad, Rgb, Rgba, Vec2, abs, black, exp, mix, rgb, saturate, smoothstep, vec2 }
import ../fleet { Car }
import ../layout { cell_bearing, cell_length, lane_radius }
import ../ring { Spot, top_speed }
import ../route { Route, car_spacing }
import ../traffic { Traffic }
import ./roads { exit_cells, exit_start }
import ./shot { Shot, box_distance }

const taillight = rgb(1, 0.012, 0.006)
const fast_taillight = rgb(1, 0.11, 0.035)
const waiting_light = rgb(1, 0.36, 0.004)
const headlight = rgb(1, 0.9, 0.7)

const paints = [
  rgb(0.5, 0.5, 0.5),
  rgb(0.05, 0.14, 0.4),
  rgb(0.2, 0.2, 0.22),
  rgb(0.4, 0.04, 0.03),
  rgb(0.75, 0.72, 0.65),
  rgb(0.04, 0.26, 0.2),
  rgb(0.09, 0.1, 0.12),
]

// How many ticks a streak lasts.
const exposure: F32 = 2

// `pace` is 0 for a car that's standing and 1 at top speed. `presence` fades it in and out.
pub data Sighting {
  at: Vec2,
  heading: Vec2,
  pace: F32,
  streak: F32,
  color: Rgb,
  presence: F32 = 1,
  paint: Rgb = black,
}

// Every car that can be seen at a moment within the latest tick.
pub fn sightings(traffic: Traffic, routes: [Route], now: F32) -> List<Sighting> {
  claim if traffic.is_over() { result.is_empty() }

  var found = List<Sighting>()
  for car in 0..traffic.fleet.departed {
    if sight(traffic, routes, car, now) is some(sighting) {
      found.push(Sighting { ..sighting, paint: paints[car % paints.size] })
    }
  }

  found
}

pub fn sight(traffic: Traffic, routes: [Route], car: Car, now: F32) -> Sighting? {
  // The clock may stop with the last arrival, so the last cars can't be left to fade.
  if traffic.is_over() { return none }

  (ramp, was_at) = (traffic.scenario.trips[car].entrance, traffic.drivers[car].was_at)
  match (traffic.fleet.places[car], was_at) {
    (:ramp(_, ticket), _) => on_ramp(traffic, routes[ramp], car, ticket, now)
    (:freeway(_), none) =>
      on_ramp(traffic, routes[ramp], car, traffic.fleet.queues[ramp].served - 1, now)
    (:freeway(spot), some(before)) => on_freeway(before, spot, F32(traffic.tick) - now)
    (_, some(before)) => on_exit(traffic, car, before, now)
    (_, none) => none
  }
}

// `remaining` is the part of the tick that's still to come.
fn on_freeway(before: Spot, spot: Spot, remaining: F32) -> Sighting {
  speed = F32(ring.distance(before.cell, spot.cell))
  lane = mix(F32(spot.lane), F32(before.lane), smoothstep(0, 1, remaining))
  circling(F32(spot.cell) - speed * remaining, lane_radius(lane), speed)
}

fn circling(cell: F32, radius: F32, speed: F32) -> Sighting {
  at = layout.point(cell_bearing(cell), radius)
  tail = layout.point(cell_bearing(cell - speed * exposure - 0.1), radius)
  pace = speed / F32(top_speed)
  Sighting {
    at,
    heading: (at - tail).normalize_or_zero(),
    pace,
    streak: (at - tail).length() * pace,
    color: taillight.mix(fast_taillight, pace),
  }
}

// A car that has arrived rolls down its exit for a moment, and fades.
fn on_exit(traffic: Traffic, car: Car, before: Spot, now: F32) -> Sighting? {
  driver = traffic.drivers[car]
  ticks = now - F32(try driver.arrived_at) + 1
  if ticks > 3.5 { return none }

  exit = traffic.scenario.ramps[traffic.scenario.trips[car].exit]
  speed = max(F32(driver.speed), 2.5)
  along = exit_start - F32(ring.distance(before.cell, exit.exit_cell())) + speed * ticks
  radius = mix(
    lane_radius(F32(before.lane)),
    roads.exit_radius(exit.side, along),
    smoothstep(0, 1.5, ticks),
  )
  Sighting {
    ..circling(F32(before.cell) + speed * ticks, radius, speed * 0.7),
    presence: smoothstep(exit_cells, exit_cells / 2, along) * smoothstep(3.5, 2.5, ticks),
  }
}

// A car drives up its ramp until it meets the back of the queue.
fn on_ramp(traffic: Traffic, route: Route, car: Car, ticket: Int, now: F32) -> Sighting {
  trip = traffic.scenario.trips[car]
  ticks = now - F32(trip.departs + 1)
  ramp = traffic.scenario.ramps[trip.entrance]
  driving = route.length() * (1 - ticks / F32(max(ramp.ticks_to_light(), 1)))
  queueing = (F32(ticket) - served(traffic, trip.entrance, now)) * car_spacing + car_spacing
  distance = max(driving, queueing)
  heading = route.heading_at(distance)
  abreast = heading.perpendicular() * (F32(ticket % 2) - 0.5) * 1.7 * saturate(distance / 2)
  pace = smoothstep(0, 8, driving - queueing)
  Sighting {
    at: route.point_at(distance) + abreast,
    heading,
    pace,
    streak: pace * 4,
    color: waiting_light.mix(fast_taillight, pace),
    presence: saturate(ticks + 1),
  }
}

// How many cars a ramp has let onto the freeway, counting a part of one that's still going.
fn served(traffic: Traffic, ramp: Size, now: F32) -> F32 {
  count = F32(traffic.fleet.queues[ramp].served)
  if traffic.has_just_admitted(ramp) { count - (F32(traffic.tick) - now) } else { count }
}

pub fn Sighting.quad(self) -> Quad {
  Quad.stroke(@at - @heading * (@streak + 0.5), @at + @heading * 2.5, 2.2)
}

// The body hides the road, and the lights are added to it, so this is premultiplied.
pub fn Sighting.color_at(self, at: Vec2, shot: Shot) -> Rgba {
  local = vec2((at - @at).dot(@heading), abs((at - @at).dot(@heading.perpendicular())))
  body = shot.cover(box_distance(local, vec2(0.88, 0.56), 0.3))
  cabin = shot.cover(box_distance(local + vec2(0.08, 0), vec2(0.52, 0.45), 0.2))
  roof = shot.cover(box_distance(local + vec2(0.13, 0), vec2(0.28, 0.4), 0.1))
  bodywork = (@color * 0.22).mix(@paint * (shot.skylight() + 0.12), shot.closeness)
  (bodywork * (body - (cabin - roof) * 0.9) + @lights_at(local, shot)).with_alpha(body) * @presence
}

// A lamp that's smaller than a pixel is spread over one, and dimmed to match, so it doesn't
// flicker.
fn Sighting.lights_at(self, local: Vec2, shot: Shot) -> Rgb {
  width = max(0.12, shot.pixel * 0.6)
  focus = 0.12 / width
  beside = exp(-((local.y - 0.38) / width).powi(2))
  lamps = beside * exp(-((local.x + 0.85) / width).powi(2)) * focus * mix(8.5, 5, @pace)
  fading = saturate(1 + (local.x + 0.85) / max(@streak, 0.01)) * shot.cover(local.x + 0.85)
  streak = beside * fading * fading * focus.sqrt() * 2.4 * @pace
  spill = exp(-(local + vec2(0.9, 0)).length_squared() * 1.2) * mix(0.3, 0.1, shot.closeness)
  beam = smoothstep(0.7, 1, local.x) * exp(-(local.x - 0.9) * 1.3)
    * smoothstep(0.25 + max(local.x, 0) * 0.35, 0, local.y)
  @color * (lamps + streak + spill) + headlight * (beam * @pace * @pace * 1.8)
}
