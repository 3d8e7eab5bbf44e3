// A band round the edge of each neighborhood, colored by the minutes that meters gain or lose it.
import math { tau }
import shading { Quad, Rgb, Rgba, Vec2, abs, exp, rgb, smoothstep, vec2 }
import ../comparison { Tally, Twin }
import ../layout
import ./shot { Shot, box_distance }

pub const radius: F32 = 156
const half_depth: F32 = 5.5
const sweep: F32 = 1 / F32(layout.neighborhoods.size)

const neutral = rgb(0.008, 0.011, 0.024)
const gained = rgb(0.0, 0.42, 0.25)
const lost = rgb(0.6, 0.025, 0.2)

// `strength` runs from 0 to 1 with the size of the gain or loss.
pub data Band { bearing: F32, color: Rgb, strength: F32 }

// The city without meters is the yardstick, so its bands are blank.
pub fn bands(neighborhoods: [Tally], twin: Twin) -> List<Band> {
  List.filled_by(neighborhoods.size, k => {
    minutes: F32 = if twin == :metered { F32(neighborhoods[k].minutes_saved()) } else { 0 }
    Band {
      bearing: layout.neighborhood_bearing(k),
      color: if minutes < 0 { lost } else { gained },
      strength: strength_of(minutes),
    }
  })
}

pub fn strength_of(minutes: F32) -> F32 { abs(minutes) / (abs(minutes) + 4) }

pub fn Band.quad(self) -> Quad {
  Quad.rectangle(layout.point(@bearing, radius - 2), vec2(88, 28), @bearing * tau)
}

// The color fills the band from its inner edge, like a gauge. This is premultiplied.
pub fn Band.color_at(self, at: Vec2, shot: Shot) -> Rgba {
  turn = layout.turn_between(@bearing, layout.bearing_of(at))
  local = vec2(turn * tau * radius, at.length() - radius)
  outline = box_distance(local, vec2(sweep * tau * radius / 2 - 0.9, half_depth), 2)
  coverage = shot.cover(outline)
  fill =
    neutral + @color * (@strength * (0.25 + 0.3 * smoothstep(half_depth, -half_depth, local.y)))
  edge = shot.cover(local.y + half_depth - 1.6 * @strength.sqrt()) * @strength.sqrt()
  glow = exp(-max(outline, 0) * 0.9) * @strength * 0.08
  ((fill + @color * (edge * 1.6)) * coverage + @color * glow).with_alpha(coverage)
}
