// Where every car is. Other modules can only move a car by the methods here, so however they drive,
// no car is lost, copied or put on top of another.
import ./ring { Spot, cell_count, lane_count }

// Cars are numbered in the order in which they set out.
pub type Car = Size

// A ramp serves its cars in the order of their tickets.
pub type Place = home | ramp(ramp: Size, ticket: Size) | freeway(Spot) | work

pub type Rush = morning | evening

pub fn Rush.origin(self) -> Place {
  if self == :morning { :home } else { :work }
}

pub fn Rush.destination(self) -> Place {
  if self == :morning { :work } else { :home }
}

// All the cars that have come to a ramp, by ticket. Those from `served` on are still there.
pub data Queue { cars: List<Car> = [], served: Size = 0 } where served <= cars.size

pub fn Queue.length(self) -> Size { @cars.size - @served }

pub fn Queue.head(self) -> Car? { @cars.get(@served) }

pub type Fleet {
  pub readonly rush: Rush,
  pub readonly places: List<Place>,
  pub readonly queues: List<Queue>,
  road: [[Car?; cell_count]; lane_count],
  pub readonly departed: Size = 0,
  pub readonly arrived: Size = 0,
}
  // Every car is found where its place says that it is.
  claim every car, place in @places {
    match place {
      :ramp(ramp, ticket) => @is_queued(car, ramp, ticket)
      :freeway(spot) => @car_at(spot) == car
      :home | :work => true
    }
  }
  // And nowhere else, since whatever is on the freeway or on a ramp is a car whose place is there.
  claim every spot: Spot {
    if @car_at(spot) is some(car) { @places.get(car) == Place.freeway(spot) }
  }
  claim every ramp, queue in @queues {
    every ticket in queue.served..queue.cars.size {
      @places.get(queue.cars[ticket]) == Place.ramp(ramp, ticket)
    }
  }
  // Tickets are handed out in the order that cars set out.
  claim every queue in @queues {
    every later in queue.served..queue.cars.size {
      every earlier in queue.served..later { queue.cars[earlier] < queue.cars[later] }
    }
  }
  // The counts are right, and no car goes back to where it started.
  claim @departed <= @places.size
  claim every car, place in @places { (place == @rush.origin()) == (car >= @departed) }
  claim @arrived == @places.count(place => place == @rush.destination())

pub fn Fleet.new(rush: Rush, car_count: Size, ramp_count: Size) -> Fleet {
  claim result.rush == rush and result.places.size == car_count and result.departed == 0

  Fleet {
    rush,
    places: List.filled(car_count, rush.origin()),
    queues: List.filled(ramp_count, Queue {}),
    road: [[none; cell_count]; lane_count],
  }
}

pub fn Fleet.car_at(self, spot: Spot) -> Car? { @road[spot.lane][spot.cell] }

pub fn Fleet.is_free(self, spot: Spot) -> Bool { @car_at(spot) is none }

spec fn Fleet.is_queued(self, car: Car, ramp: Size, ticket: Size) -> Bool {
  @queues.get(ramp) is some(queue) and ticket >= queue.served and queue.cars.get(ticket) == car
}

// Whether `car` is now at `place`, and every other car is where it was.
spec fn Fleet.has_moved(self, before: Fleet, car: Car, place: Place) -> Bool {
  @rush == before.rush and @places.size == before.places.size and every other, now in @places {
    now == if other == car { place } else { before.places[other] }
  }
}

// The next car sets out, and joins the back of a ramp's queue.
pub fn Fleet.depart(edit self, ramp: Size) {
  require @departed < @places.size and ramp < @queues.size
  claim @has_moved(old self, old @departed, :ramp(ramp, old @queues[ramp].cars.size))
  claim @departed == old @departed + 1

  @places[@departed] = :ramp(ramp, @queues[ramp].cars.size)
  @queues[ramp].cars.push(@departed)
  @departed += 1
}

// The car that has waited longest on a ramp drives onto the freeway.
pub fn Fleet.enter(edit self, ramp: Size, spot: Spot) {
  require ramp < @queues.size and @queues[ramp].length() > 0
  proved require @is_free(spot)
  claim old @queues[ramp].head() is some(car) and @has_moved(old self, car, :freeway(spot))
  claim @departed == old @departed

  car = @queues[ramp].cars[@queues[ramp].served]
  @queues[ramp].served += 1
  @road[spot.lane][spot.cell] = car
  @places[car] = :freeway(spot)
}

pub fn Fleet.move(edit self, from: Spot, to: Spot) {
  require not @is_free(from)
  proved require @is_free(to)
  claim old @car_at(from) is some(car) and @has_moved(old self, car, :freeway(to))
  claim @departed == old @departed

  car = @road[from.lane][from.cell].take() else panic("there's no car to move")
  @road[to.lane][to.cell] = car
  @places[car] = :freeway(to)
}

// A car leaves the freeway, and its trip is over.
pub fn Fleet.arrive(edit self, from: Spot) {
  require not @is_free(from)
  claim old @car_at(from) is some(car) and @has_moved(old self, car, @rush.destination())
  claim @departed == old @departed

  car = @road[from.lane][from.cell].take() else panic("there's no car to arrive")
  @places[car] = @rush.destination()
  @arrived += 1
}

// How many cells are free in front of a spot, looking no farther than `sight`.
pub fn Fleet.room_ahead(self, spot: Spot, sight: Size) -> Size {
  claim result <= sight and every cells in 1..=result { @is_free(spot.ahead(cells)) }
  claim result == sight or not @is_free(spot.ahead(result + 1))

  for room in 0..sight {
    if not @is_free(spot.ahead(room + 1)) { return room }
  }

  sight
}

// The cars on the freeway and their spots, in the order that they set out.
pub fn Fleet.on_freeway(self) -> List<(Car, Spot)> {
  claim every car, place in @places {
    if place is :freeway(spot) { result.has((car, spot)) }
  }

  claim every (car, spot) in result { @car_at(spot) == car }
  claim every later in 0..result.size {
    every earlier in 0..later { result[earlier].0 != result[later].0 }
  }

  var found = List<(Car, Spot)>()
  for car, place in @places {
    if place is :freeway(spot) { found.push((car, spot)) }
  }

  found
}

pub data Census { at_home: Size, on_ramps: Size, on_freeway: Size, at_work: Size }

pub fn Fleet.census(self) -> Census {
  claim result.at_home + result.on_ramps + result.on_freeway + result.at_work == @places.size
  claim result.on_freeway == @places.count(place => place is :freeway(_))
  claim (if @rush == :morning { result.at_work } else { result.at_home }) == @arrived
  claim result.on_ramps == @places.count(place => place is :ramp(_, _))

  Census {
    at_home: @places.count(place => place is :home),
    on_ramps: @places.count(place => place is :ramp(_, _)),
    on_freeway: @places.count(place => place is :freeway(_)),
    at_work: @places.count(place => place is :work),
  }
}
