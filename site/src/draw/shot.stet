// What every shader needs to know about the picture that it's drawing.
import shading { Rgb, Vec2, rgb, saturate, smoothstep, vec2 }
import ../fleet { Rush }
import ./lens { Lens }

// `pixel` is a pixel's width in the city's units. `twilight` runs from 0 at night to 1 while the
// sun is on the horizon, in the direction of `sun`. `closeness` runs from 0 to 1 as the lens zooms
// in, and trades the glow that reads well from afar for detail.
pub data Shot { pixel: F32, twilight: F32, sun: Vec2, closeness: F32 }

// It's winter, so the evening rush runs into the night and the morning's begins in the dark.
pub fn Shot.new(pixel: F32, lens: Lens, rush: Rush, now: F32) -> Shot {
  late = saturate(now / 1100)
  (twilight, sun) = if rush == :evening {
    (1 - late, vec2(-0.8, 0.6))
  } else {
    (late, vec2(0.8, 0.6))
  }

  Shot { pixel, twilight, sun, closeness: smoothstep(120, 35, lens.reach) }
}

// How much of a pixel a shape covers, from the distance to its edge, which is negative inside.
pub fn Shot.cover(self, distance: F32) -> F32 { saturate(0.5 - distance / @pixel) }

// The light that falls on open ground.
pub fn Shot.skylight(self) -> Rgb { rgb(0.16, 0.22, 0.42).mix(rgb(0.4, 0.38, 0.66), @twilight) }

// The light on whatever faces the sun.
pub fn Shot.sunlight(self) -> Rgb { rgb(1, 0.42, 0.22) * (@twilight * @twilight) }

// The distance to the edge of a box with rounded corners, whose center is (0, 0).
pub fn box_distance(at: Vec2, half_size: Vec2, rounding: F32) -> F32 {
  corner = at.abs() - half_size + rounding
  corner.max(Vec2.zero()).length() + min(max(corner.x, corner.y), 0) - rounding
}
