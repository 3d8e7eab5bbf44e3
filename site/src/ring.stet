// The freeway is a one-way loop, divided into cells that each hold a car in every lane.

pub const cell_count = 288

// Lanes are numbered from the inside out. The first and the last are slip lanes, which are only
// paved for a short way past each ramp.
pub const lane_count = 5
pub const first_main_lane = 1
pub const last_main_lane = 3
pub const slip_cells = 10

// Speeds are in cells for each tick.
pub const top_speed = 4
pub const ticks_per_minute = 10

pub type Cell = Int where 0 <= it < cell_count
pub type Lane = Int where 0 <= it < lane_count
pub type Speed = Int where 0 <= it <= top_speed

// The room that one car takes up.
pub data Spot { lane: Lane, cell: Cell }

// The side of the freeway that a ramp joins from.
pub table Side | slip_lane: Lane | main_lane: Lane {
  inner        | 0               | first_main_lane
  outer        | 4               | last_main_lane
}

pub fn is_main(lane: Int) -> Bool { first_main_lane <= lane <= last_main_lane }

// The cell that's some way downstream, or upstream if `cells` is negative.
pub fn past(cell: Cell, cells: Int) -> Cell { (cell + cells).floor_mod(cell_count) }

// How far a car has to drive from one cell to another.
pub fn distance(from: Cell, to: Cell) -> Cell {
  claim past(from, result) == to

  (to - from).floor_mod(cell_count)
}

pub fn Spot.ahead(self, cells: Int) -> Spot { Spot { lane: @lane, cell: past(@cell, cells) } }

expect past(286, 3) == 1 and past(1, -3) == 286
expect distance(280, 2) == 10 and distance(2, 280) == 278
