// The city's blocks. Their windows are lit by who's there, so homes brighten as people get back.
import math { tau }
import shading { Quad, Rgb, Rgba, Vec2, exp, floor, noise, random, rgb, round, smoothstep, vec2 }
import ../layout { tier_depth }
import ../plan { Use }
import ../traffic { Traffic }
import ./shot { Shot, box_distance }

pub const home_light = rgb(1, 0.56, 0.16)
pub const office_light = rgb(0.25, 0.66, 1)
const half_street: F32 = 0.65

// `presence` is the share of the block's drivers who are there.
pub data Lot { block: layout.Block, use: Use, presence: F32, seed: i32 }

pub fn lots(uses: [Use], traffic: Traffic) -> List<Lot> {
  var drivers = List.filled(uses.size, 0), present = List.filled(uses.size, 0)
  for car, trip in traffic.scenario.trips {
    drivers[trip.person.home] += 1
    drivers[trip.job] += 1
    if traffic.fleet.places[car] is :home { present[trip.person.home] += 1 }
    if traffic.fleet.places[car] is :work { present[trip.job] += 1 }
  }

  List.filled_by(uses.size, k => Lot {
    block: layout.blocks[k],
    use: uses[k],
    presence: if drivers[k] == 0 { 0.5 } else { F32(present[k]) / F32(drivers[k]) },
    seed: i32(k * 512),
  })
}

pub fn Lot.quad(self) -> Quad {
  size = vec2(@block.sweep * tau * (@block.radius + tier_depth / 2), tier_depth + 2)
  Quad.rectangle(@block.center(), size, @block.bearing * tau)
}

pub fn Lot.color_at(self, at: Vec2, shot: Shot) -> Rgba? {
  // The block is unbent, so that x runs along its street and y runs outward.
  turn = layout.turn_between(@block.bearing, layout.bearing_of(at))
  local = vec2(turn * tau * at.length(), at.length() - @block.radius)
  half_size = vec2(@block.sweep * tau * at.length(), tier_depth) / 2 - half_street
  coverage = shot.cover(box_distance(local, half_size, 0.8))
  if coverage == 0 { return none }

  color = match @use {
    :park => park(at, shot)
    :homes => @houses(local, half_size, shot)
    :jobs => @offices(local, half_size, shot)
  }

  color.with_alpha(coverage)
}

// A random number for one plot or window of this block.
fn Lot.chance(self, cell: Vec2, purpose: F32) -> F32 {
  random(@seed +% i32.wrap((cell.x + cell.y * 16 + purpose * 1e6).to_int_clamped(-999, 9_000_000)))
}

fn park(at: Vec2, shot: Shot) -> Rgb {
  trees = smoothstep(0.45, 0.6, noise(at * 0.7))
  sunny_side = max(noise(at * 0.7) - noise(at * 0.7 + shot.sun * 0.3), 0)
  rgb(0.018, 0.06, 0.032).mix(rgb(0.008, 0.034, 0.02), trees)
    * (shot.skylight() + shot.sunlight() * (sunny_side * 5))
}

fn Lot.houses(self, local: Vec2, half_size: Vec2, shot: Shot) -> Rgb {
  plot = half_size * 2 / vec2(round(@block.sweep * tau * @block.radius / 3.4), 3)
  cell = ((local + half_size) / plot).map(floor)
  nudge = vec2(@chance(cell, 1), @chance(cell, 2)) * 0.7 - 0.35
  offset = local + half_size - (cell + 0.5) * plot - nudge
  roof = shot.cover(box_distance(offset, vec2(0.65 + @chance(cell, 3) * 0.3, 0.7), 0.1))
  slope: F32 = if offset.y > 0 { 1 } else { 0.6 }
  tiles = rgb(0.075, 0.06, 0.065) * slope * (shot.skylight() + shot.sunlight() * 0.25)

  is_lit = smoothstep(-0.05, 0.05, 0.06 + @presence * 0.8 - @chance(cell, 4))
  porch = (offset - vec2(0.3, -0.6)).length()
  glow = exp(-porch * porch * 2.5) * 0.16 + shot.cover(porch - 0.28) * 0.85
  (rgb(0.012, 0.014, 0.018) * shot.skylight()).mix(tiles, roof) + home_light * (is_lit * glow)
}

fn Lot.offices(self, local: Vec2, half_size: Vec2, shot: Shot) -> Rgb {
  plot = half_size * 2 / vec2(2, round(1 + @chance(Vec2.zero(), 1)))
  cell = ((local + half_size) / plot).map(floor)
  offset = local + half_size - (cell + 0.5) * plot
  outline = box_distance(offset, plot / 2 - 0.35 - @chance(cell, 2) * 0.6, 0.15)
  walls = rgb(0.035, 0.065, 0.11) * (0.6 + @chance(cell, 3)) * (shot.skylight() + 0.1)

  window = (local / 1.15).map(floor)
  pane = shot.cover(box_distance(local - (window + 0.5) * 1.15, vec2(0.36, 0.28), 0))
  is_lit = smoothstep(-0.05, 0.05, 0.06 + @presence * 0.7 - @chance(window, 4))
  windows = office_light * (pane * is_lit * shot.cover(outline + 0.3) * 0.5)
  (rgb(0.008, 0.014, 0.026) * shot.skylight()).mix(walls, shot.cover(outline)) + windows
}
