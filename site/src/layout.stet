// The shape of the city. Its center is (0, 0), and y runs down. A bearing is a fraction of a turn,
// clockwise from the top, which is the way that traffic goes.
import math { tau }
import shading { Vec2, direction, fract }
import ./ring { Cell }

pub const ring_radius: F32 = 100
pub const lane_width: F32 = 3.6
pub const cell_length: F32 = tau * ring_radius / F32(ring.cell_count)

// The city is built in tiers, from the lake in the middle to its edge.
pub const lake_radius: F32 = 33
pub const city_radius: F32 = 146
pub const tier_depth: F32 = 11

// Each neighborhood is a wedge, which has this many blocks in a tier.
data Tier { inner_radius: F32, blocks: Size }

const tiers = [
  Tier { inner_radius: 33, blocks: 2 },
  Tier { inner_radius: 44, blocks: 2 },
  Tier { inner_radius: 55, blocks: 3 },
  Tier { inner_radius: 66, blocks: 3 },
  Tier { inner_radius: 77, blocks: 4 },
  Tier { inner_radius: 113, blocks: 5 },
  Tier { inner_radius: 124, blocks: 6 },
  Tier { inner_radius: 135, blocks: 6 },
]

// The circular streets that a ramp can start from.
pub const street_radii: [F32; 8] = [33, 44, 55, 66, 77, 124, 135, 146]

pub const neighborhoods: List<Text> = [
  "Northgate",
  "Larkfield",
  "Millbrook",
  "Eastwick",
  "Tannery",
  "Oakhurst",
  "Southbank",
  "Fernhill",
  "Old Quarry",
  "Westmere",
  "Kingsmead",
  "Juniper",
]

pub fn point(bearing: F32, radius: F32) -> Vec2 { direction((bearing - 0.25) * tau) * radius }

pub fn bearing_of(at: Vec2) -> F32 { fract(at.y.atan2(at.x) / tau + 1.25) }

// The shorter way round from one bearing to another, which is negative if it's against the traffic.
pub fn turn_between(from: F32, to: F32) -> F32 { fract(to - from + 0.5) - 0.5 }

// Cells and lanes are fractional here, for a car that's between two of them.
pub fn cell_bearing(cell: F32) -> F32 { cell / F32(ring.cell_count) }

pub fn lane_radius(lane: F32) -> F32 { ring_radius + (lane - 2) * lane_width }

pub fn cell_near(at: Vec2) -> Cell {
  ring.past(0, (bearing_of(at) * F32(ring.cell_count)).round().to_int_clamped(0, ring.cell_count))
}

pub fn neighborhood_bearing(neighborhood: Size) -> F32 {
  F32(neighborhood) / F32(neighborhoods.size)
}

pub fn neighborhood_at(bearing: F32) -> Size {
  (bearing * F32(neighborhoods.size)).round().to_int_clamped(0, neighborhoods.size)
    % neighborhoods.size
}

// `bearing` and `radius` are those of its middle, and `sweep` is the part of a turn that it spans.
pub data Block { neighborhood: Size, bearing: F32, radius: F32, sweep: F32 }

pub const blocks: List<Block> = lay_out_blocks()

fn lay_out_blocks() -> List<Block> {
  var found = List<Block>()
  for tier in tiers {
    sweep = 1 / F32(tier.blocks * neighborhoods.size)
    radius = tier.inner_radius + tier_depth / 2
    for neighborhood in 0..neighborhoods.size {
      for k in 0..tier.blocks {
        offset = (F32(k) - F32(tier.blocks - 1) / 2) * sweep
        bearing = fract(neighborhood_bearing(neighborhood) + offset)
        found.push(Block { neighborhood, bearing, radius, sweep })
      }
    }
  }

  found
}

pub fn Block.center(self) -> Vec2 { point(@bearing, @radius) }

// The blocks whose centers are within reach of a point.
pub fn blocks_near(at: Vec2, reach: F32) -> List<Size> {
  var found = List<Size>()
  for k, block in blocks {
    if (block.center() - at).length() <= reach { found.push(k) }
  }

  found
}

// Blocks overlap by a hair, or rounding would leave a point on a boundary in neither.
pub fn block_at(at: Vec2) -> Size? {
  blocks.find_where(
    block => (at.length() - block.radius).abs() <= tier_depth / 2
      and turn_between(block.bearing, bearing_of(at)).abs() <= block.sweep / 2 + 1e-6
  )
}
