// All that's settled before a rush begins: the ramps, and who drives where and when.
import ./dice { Dice }
import ./fleet { Car, Rush }
import ./meter { Target, WaitLimit }
import ./ring { Cell, Side }

// Each exit is this far upstream of its entrance, so cars leave before others crowd in.
pub const exit_lead = 4

// `storage` is how many cars fit between the light and the street.
pub data Ramp { cell: Cell, side: Side, storage: Size, has_meter: Bool = true }

pub fn Ramp.exit_cell(self) -> Cell { ring.past(@cell, -exit_lead) }

// How long it takes to drive up the ramp when it's empty. Its cars queue two abreast.
pub fn Ramp.ticks_to_light(self) -> Size { @storage / (2 * ring.top_speed) }

// A person is known by their block, and their number among those who live there. Nothing else about
// them is the same in every rush and every city.
pub data Person { home: Size, number: Size }

// `entrance` and `exit` are ramps, and `job` is a block of the city.
pub data Trip {
  departs: Size,
  entrance: Size,
  exit: Size,
  person: Person = Person { home: 0, number: 0 },
  job: Size = 0,
}

// Car number n makes trip number n.
pub type Scenario {
  pub readonly rush: Rush,
  pub readonly ramps: List<Ramp>,
  pub readonly trips: List<Trip>,
  pub readonly target: Target,
  pub readonly wait_limit: WaitLimit?,
  pub readonly luck: Dice,
}
  claim every later in 0..@trips.size {
    every earlier in 0..later { @trips[earlier].departs <= @trips[later].departs }
  }
  claim every trip in @trips { is_drivable(trip, @ramps) }

// A trip has to go some way along the freeway, between ramps that are there.
pub spec fn is_drivable(trip: Trip, ramps: [Ramp]) -> Bool {
  trip.entrance < ramps.size
    and trip.exit < ramps.size
    and ramps[trip.entrance].cell != ramps[trip.exit].exit_cell()
}

pub fn Scenario.new(
  rush: Rush,
  ramps: [Ramp],
  trips: [Trip],
  target: Target,
  luck: Dice,
  wait_limit: WaitLimit? = none,
) -> Scenario {
  proved require every trip in trips { is_drivable(trip, ramps) }
  claim is_permutation(result.trips, trips)

  Scenario { rush, ramps, trips: trips.sorted_by(trip => trip.departs), target, wait_limit, luck }
}

// The car that a person drives in this rush, if they take the freeway.
pub fn Scenario.car_of(self, person: Person) -> Car? {
  @trips.find_where(trip => trip.person == person)
}

// How many cells a trip covers on the freeway.
pub fn Scenario.length_of(self, trip: Trip) -> Cell {
  require trip.entrance < @ramps.size and trip.exit < @ramps.size
  claim (@ramps[trip.entrance].cell + result + 4) % 288 == @ramps[trip.exit].cell

  ring.distance(@ramps[trip.entrance].cell, @ramps[trip.exit].exit_cell())
}
