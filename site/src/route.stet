// The curve of an entrance ramp, from a street up to its light.
import math { tau }
import shading { Vec2, clamp, mix, vec2 }
import ./layout
import ./ring { Cell, Side }

const piece_count = 20

// A ramp runs beside the freeway for about this part of a turn before it joins.
const run_up: F32 = 0.028

// Cars queue two abreast, so each takes up half of a cell's length.
pub const car_spacing: F32 = layout.cell_length / 2

// `points` run backward, from the light to the street, and `distances` says how far along each is.
// A queue that's too long goes on round that street, clockwise if `overflow` is positive.
pub type Route { pub readonly points: List<Vec2>, distances: List<F32>, overflow: F32 }

// The curve is drawn in bearings and radii, so that it bends with the city and never crosses the
// ring.
pub fn Route.new(cell: Cell, side: Side, foot: Vec2) -> Route {
  light = vec2(layout.cell_bearing(F32(cell)), layout.lane_radius(F32(side.slip_lane)))
  street = vec2(light.x + layout.turn_between(light.x, layout.bearing_of(foot)), foot.length())
  near_bend = vec2(light.x - run_up, light.y)
  far_bend = vec2(light.x - run_up, mix(light.y, street.y, 0.9))
  points = List.filled_by(piece_count + 1, k => {
    at = bezier(light, near_bend, far_bend, street, F32(k) / F32(piece_count))
    layout.point(at.x, at.y)
  })

  var distances: List<F32> = [0]
  for k in 0..piece_count {
    distances.push(distances[k] + (points[k + 1] - points[k]).length())
  }

  Route { points, distances, overflow: if street.x > far_bend.x { 1 } else { -1 } }
}

fn bezier(a: Vec2, b: Vec2, c: Vec2, d: Vec2, t: F32) -> Vec2 {
  middle = b.mix(c, t)
  a.mix(b, t).mix(middle, t).mix(middle.mix(c.mix(d, t), t), t)
}

pub fn Route.length(self) -> F32 { @distances[piece_count] }

pub fn Route.storage(self) -> Size { (@length() / car_spacing).to_int_clamped(1, 1000) }

// The point that's some way back from the light.
pub fn Route.point_at(self, distance: F32) -> Vec2 {
  if distance >= @length() {
    foot = @points[piece_count]
    turn = (distance - @length()) / (tau * foot.length()) * @overflow
    return layout.point(layout.bearing_of(foot) + turn, foot.length())
  }

  k = max(@distances.partition_point(reached => reached <= distance), 1)
  part = (distance - @distances[k - 1]) / (@distances[k] - @distances[k - 1])
  @points[k - 1].mix(@points[k], part)
}

// The way that a car faces there.
pub fn Route.heading_at(self, distance: F32) -> Vec2 {
  (@point_at(distance - 0.5) - @point_at(distance + 0.5)).normalize_or_zero()
}

pub fn Route.distance_to(self, at: Vec2) -> F32 {
  distances = List.filled_by(piece_count, k => distance_to_piece(@points[k], @points[k + 1], at))
  distances.min() else panic("a route has no pieces")
}

fn distance_to_piece(start: Vec2, end: Vec2, at: Vec2) -> F32 {
  heading = (end - start).normalize_or_zero()
  along = clamp((at - start).dot(heading), 0, (end - start).length())
  (start + heading * along - at).length()
}
