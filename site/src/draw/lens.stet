// The part of the city that's in view. Both pictures share one lens.
import shading { Camera2d, Vec2 }

// The distance from the middle of a picture to its nearest edge, when the whole city is in it.
pub const whole_city: F32 = 166

pub type Lens { pub readonly center: Vec2 = Vec2.zero(), pub readonly reach: F32 = whole_city }

pub fn Lens.new() -> Lens { Lens {} }

// What a picture of this size shows.
pub fn Lens.camera(self, size: Vec2) -> Camera2d {
  extent = size * (2 * @reach / max(min(size.x, size.y), 1))
  Camera2d { top_left: @center - extent / 2, size: extent }
}
