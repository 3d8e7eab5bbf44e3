// The light on an entrance ramp. At each tick it compares the traffic just downstream with its
// target, and nudges the rate at which it admits cars. A long wait can open it all at once.
import ./ring { ticks_per_minute }

// Rates and credit are in thousandths of a car, so that a meter needs only whole numbers.
pub const one_car = 1000
pub const slowest = 100
pub const fastest = 600

// How much the rate changes for each car that the traffic ahead is under or over the target.
const gain = 10

// How much the rate rises, at the least, while the queue is blocking the street.
const relief = 5

// What a meter adds to its credit at each tick.
pub type Rate = Int where slowest <= it <= fastest

// However bad the jam, a meter earns a green every minute.
claim every rate: Rate { rate * ticks_per_minute >= one_car }

// The number of cars that a meter aims to have in the stretch of freeway that it watches.
pub type Target = Int where 2 <= it <= 30

// The minutes that the first car on a ramp can wait before its meter takes notice.
pub type WaitLimit = Int where 1 <= it <= 15

// All that a meter can sense. `first_wait` is the ticks that the first car on its ramp has waited,
// which is 0 if there's no car.
pub data Reading { cars_ahead: Size, is_queue_at_street: Bool, first_wait: Size = 0 }

// Whether the limit puts a meter at its top rate. Only a queue in the street can speed one up while
// traffic is over its target, so a long wait alone isn't enough then.
pub fn Reading.is_opened_by(self, wait_limit: WaitLimit?, target: Target) -> Bool {
  minutes = wait_limit else return false
  @first_wait >= minutes * ticks_per_minute and (@cars_ahead <= target or @is_queue_at_street)
}

// A meter can't save up for two cars, so it never lets a bunch through after a quiet spell.
// `has_held_green` is whether it was green for the latest tick, and no car took that.
pub type Meter {
  pub readonly rate: Rate = fastest,
  pub readonly credit: Size = 0,
  pub readonly has_held_green: Bool = false,
}
  claim @credit < one_car + fastest

pub fn Meter.new() -> Meter { Meter {} }

pub fn Meter.is_green(self) -> Bool { @credit >= one_car }

pub fn Meter.tick(edit self, reading: Reading, target: Target, wait_limit: WaitLimit?) {
  spec is_over_target = reading.cars_ahead > target
  spec is_overdue = wait_limit is some(minutes) and reading.first_wait >= minutes * 10

  // It never speeds up while traffic is over its target, unless its queue has reached the street.
  claim if @rate > old @rate { not is_over_target or reading.is_queue_at_street }

  // It does respond, until it reaches a limit.
  claim if reading.is_queue_at_street or reading.cars_ahead < target {
    @rate > old @rate or @rate == fastest
  }

  claim if is_over_target and not reading.is_queue_at_street {
    @rate < old @rate or @rate == slowest
  }

  // A wait as long as the limit takes it straight to six cars a minute, where it may speed up.
  claim if is_overdue and (not is_over_target or reading.is_queue_at_street) {
    @rate * 10 == 6 * one_car
  } else {
    @rate == nudged(old @rate, reading, target)
  }

  // Nobody is held for good. A green light stays green, and a red one gets nearer to it.
  claim if old @is_green() { @is_green() } else { @credit == old @credit + @rate }

  @rate = if reading.is_opened_by(wait_limit, target) {
    fastest
  } else {
    nudged(@rate, reading, target)
  }

  @has_held_green = @is_green()
  if not @is_green() { @credit += @rate }
}

// The usual adjustment, which takes no notice of any wait.
pub fn nudged(rate: Rate, reading: Reading, target: Target) -> Rate {
  correction = gain * (target - reading.cars_ahead)
  change = if reading.is_queue_at_street { max(correction, relief) } else { correction }
  (rate + change).clamp(slowest, fastest)
}

// Each green is good for one car.
pub fn Meter.admit(edit self) {
  proved require @is_green()
  claim not @is_green() and @rate == old @rate

  @credit -= one_car
}
