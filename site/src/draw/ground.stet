// The parts of the picture that never change: the woods, the streets, the lake and the freeway's
// main lanes.
import math { tau }
import shading {
  Rgb, Rgba, Vec2, abs, exp, fract, noise, rgb, saturate, smoothstep, transparent, vec2,
}
import ../layout { city_radius, lake_radius, lane_width, ring_radius }
import ./shot { Shot }

pub const asphalt = rgb(0.008, 0.009, 0.012)
pub const curb = rgb(0.3, 0.29, 0.3)

pub fn color_at(at: Vec2, shot: Shot) -> Rgb {
  radius = at.length()
  is_built = min(shot.cover(radius - city_radius - 0.8), 1 - shot.cover(abs(radius - 100.5) - 11.7))

  streets = rgb(0.05, 0.065, 0.08) * shot.skylight()
  woods(at, shot).mix(streets, is_built).mix(lake(at, shot), shot.cover(radius - lake_radius + 1.2))
}

// The land darkens away from the city, so that two pictures side by side show no seam.
fn woods(at: Vec2, shot: Shot) -> Rgb {
  crowns = noise(at * 0.42) * 0.5 + noise(at.rotate(vec2(0.06, 0.05))) * 0.5
  land = rgb(0.002, 0.011, 0.009) * (0.4 + crowns * 1.2) * shot.skylight()
  haze = shot.sunlight() * (0.008 * saturate(at.dot(shot.sun) / 160))
  rgb(0.0026, 0.0034, 0.0085) + (land + haze) * smoothstep(185, 140, at.length())
}

fn lake(at: Vec2, shot: Shot) -> Rgb {
  ripples = noise(vec2(at.x * 0.25, at.y * 1.3))
  shore = exp(min(at.length() - lake_radius, 0) * 0.35)
  glitter = shot.sunlight() * saturate(0.3 + at.dot(shot.sun) / 50) * 0.03
  rgb(0.008, 0.02, 0.035) * shot.skylight() + (glitter + rgb(0.02, 0.05, 0.08) * shore) * ripples
}

// The main lanes are drawn over the ramps, to hide the ends of those that taper into them.
pub fn freeway(at: Vec2, shot: Shot) -> Rgba {
  off_center = abs(at.length() - ring_radius)
  coverage = shot.cover(off_center - 1.5 * lane_width - 0.4)
  if coverage == 0 { return transparent }

  along = layout.bearing_of(at) * tau * ring_radius
  is_dash = shot.cover((abs(fract(along / (2 * layout.cell_length)) - 0.5) - 0.2) * 4)
  dashes = shot.cover(abs(off_center - 0.5 * lane_width) - 0.07) * is_dash * 0.25
  edges = shot.cover(abs(off_center - 1.5 * lane_width - 0.2) - 0.14)
  (asphalt.mix(curb, max(dashes, edges)) * shot.skylight()).with_alpha(coverage)
}
