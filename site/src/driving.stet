// How drivers behave, after Nagel and Schreckenberg's model. Nothing here says that a jammed road
// carries fewer cars. That follows from one habit: a driver who has stopped is slow to start again.
import ./dice { Dice }
import ./fleet { Fleet }
import ./ring { Lane, Side, Speed, Spot, slip_cells, top_speed }

// The chances, in percent, that a driver lags at a tick.
const lag_when_stopped = 56
const lag_when_moving = 2

// The chance, in percent, that a driver takes an opening in the next lane.
const eagerness = 50

// A merging driver wants this much room in front, and cuts in once the slip lane is nearly over.
const merging_room = 3
const last_chance_cells = 3

// How far ahead drivers look for a faster lane, and for a car that needs to merge.
const passing_sight = 6
const courtesy_sight = 8

// `driven` counts cells since the ramp. `was_at` is the car's spot before the latest tick, and
// the two times are ticks.
pub data Driver {
  speed: Speed = top_speed,
  driven: Size = 0,
  was_at: Spot? = none,
  entered_at: Size? = none,
  arrived_at: Size? = none,
}

// The speed for this tick, which is never enough to reach the car in front.
pub fn Driver.next_speed(self, spot: Spot, fleet: Fleet, luck: Dice) -> Speed {
  claim result <= @speed + 1
  claim every cells in 1..=result { fleet.is_free(spot.ahead(cells)) }

  pavement = if ring.is_main(spot.lane) { top_speed } else { max(slip_cells - @driven, 0) }
  speed = fleet.room_ahead(spot, min(min(@speed + 1, top_speed), pavement))
  lags = luck.chance(if @speed == 0 { lag_when_stopped } else { lag_when_moving })
  if lags { max(speed - 1, 0) } else { speed }
}

// What a driver can see of the other cars.
pub data Surroundings { fleet: read Fleet, drivers: [Driver] }

// The spot alongside that a driver moves into, if any. Everyone looks the same way at a tick, so
// that two cars never trade places.
pub fn Driver.next_lane(self, spot: Spot, around: Surroundings, look: Side, luck: Dice) -> Spot? {
  claim if result is some(beside) { around.fleet.is_free(beside) and ring.is_main(beside.lane) }
  claim if result is some(beside) {
    beside.cell == spot.cell and (beside.lane - spot.lane).abs() == 1
  }

  if not ring.is_main(spot.lane) {
    side: Side = if spot.lane == Side.inner.slip_lane { :inner } else { :outer }
    beside = Spot { ..spot, lane: side.main_lane }
    return if around.fleet.is_free(beside) and @merges(beside, around) { beside } else { none }
  }

  lane = if look == :inner { spot.lane - 1 } else { spot.lane + 1 }
  if not ring.is_main(lane) or not luck.chance(eagerness) { return none }
  beside = Spot { ..spot, lane }
  if around.fleet.is_free(beside) and @prefers(beside, spot, around) { beside } else { none }
}

fn Driver.merges(self, beside: Spot, around: Surroundings) -> Bool {
  is_desperate = slip_cells - @driven <= last_chance_cells
  around.fleet.room_ahead(beside, merging_room) == merging_room
    and (is_desperate or not around.cuts_off(beside))
}

// A driver changes lanes to make way for a merging car, or to get past a slow one.
fn Driver.prefers(self, beside: Spot, spot: Spot, around: Surroundings) -> Bool {
  if around.cuts_off(beside) { return false }
  room_beside = around.fleet.room_ahead(beside, passing_sight)
  if around.has_merger_near(spot) and room_beside >= @speed { return true }

  room = around.fleet.room_ahead(spot, passing_sight)
  room <= @speed and room_beside > room and not around.has_merger_near(beside)
}

// Whether moving into a spot would make the car behind it brake.
fn Surroundings.cuts_off(self, spot: Spot) -> Bool {
  for cells in 1..=top_speed {
    if @fleet.car_at(spot.ahead(-cells)) is some(car) { return @drivers[car].speed >= cells }
  }

  false
}

// Whether a car in a slip lane is about to need the lane of this spot.
fn Surroundings.has_merger_near(self, spot: Spot) -> Bool {
  side = Side.all.first_where(side => side.main_lane == spot.lane) else return false
  slip = Spot { ..spot, lane: side.slip_lane }
  not @fleet.is_free(slip) or @fleet.room_ahead(slip, courtesy_sight) < courtesy_sight
}
