// The part of the city that's in view. Both pictures share one lens.
import shading { Camera2d, Vec2, clamp, vec2 }

// The distance from the middle of a picture to its nearest edge, when the whole city is in it.
pub const whole_city: F32 = 166
const closest: F32 = 22

pub type Lens { pub readonly center: Vec2 = Vec2.zero(), pub readonly reach: F32 = whole_city }

pub fn Lens.new() -> Lens { Lens {} }

// What a picture of this size shows.
pub fn Lens.camera(self, size: Vec2) -> Camera2d {
  extent = size * (2 * @reach / max(min(size.x, size.y), 1))
  Camera2d { top_left: @center - extent / 2, size: extent }
}

pub fn Lens.point_under(self, pixel: Vec2, size: Vec2) -> Vec2 {
  camera = @camera(size)
  camera.top_left + pixel / size.max(vec2(1, 1)) * camera.size
}

// Pans and zooms so that what was under a gesture stays under it, as far as the city's edge allows.
// The gesture was at `pixel`, and has moved by `shift`.
pub fn Lens.follow(edit self, pixel: Vec2, shift: Vec2, scale: F32, size: Vec2) {
  held = @point_under(pixel, size)
  @reach = clamp(@reach / scale, closest, whole_city)
  @center_on(@center + held - @point_under(pixel + shift, size))
}

pub fn Lens.zoom_on(edit self, at: Vec2, scale: F32) {
  @reach = clamp(@reach / scale, closest, whole_city)
  @center_on(at)
}

// Pans just enough to have a point in the middle half of the view, where nothing covers it.
pub fn Lens.bring_into_sight(edit self, at: Vec2) { @center_on(within(@center, @reach / 2, at)) }

// The nearest point that's clear of the view's edges, whatever a picture's shape.
pub fn Lens.nearest_in_sight(self, at: Vec2) -> Vec2 { within(at, @reach * 0.9, @center) }

fn Lens.center_on(edit self, at: Vec2) { @center = within(at, whole_city - @reach, Vec2.zero()) }

// The nearest point to `at` that's no more than `reach` across or down from `center`.
fn within(at: Vec2, reach: F32, center: Vec2) -> Vec2 { at.max(center - reach).min(center + reach) }

test "zooming keeps a point under the pointer, and zooming out shows the whole city again" {
  (size, pixel) = (vec2(600, 400), vec2(380, 120))
  var lens = Lens()
  before = lens.point_under(pixel, size)
  lens.follow(pixel, vec2(10, 0), 4, size)
  expect lens.reach == whole_city / 4
  expect (lens.point_under(pixel + vec2(10, 0), size) - before).length() < 0.01
  lens.follow(pixel, vec2(900, 0), 0.1, size)
  expect lens == Lens()
}
