// Chance, as a function of what it's for. A generator would hand out its numbers in the order that
// they were asked for, which differs between the two cities. With these, a driver is dealt the same
// luck in both.

pub data Dice { state: u32 }

// The seed is spread over all the bits, or a key could cancel the difference between two seeds.
pub fn Dice.new(seed: u32) -> Dice { Dice { state: seed *% 0x9e3779b1 } }

// Dice of their own for one car, one tick or one purpose.
pub fn Dice.of(self, key: Int) -> Dice {
  var bits = (@state ^ u32.wrap(key)) *% 0x9e3779b1 +% 0x7f4a7c15
  bits = (bits ^ (bits >> 15)) *% 0x2c1b3c6d
  bits = (bits ^ (bits >> 12)) *% 0x297a2d39
  Dice { state: bits ^ (bits >> 15) }
}

pub fn Dice.below(self, limit: Int) -> Size {
  require limit > 0
  claim result < limit

  Int(@state) % limit
}

pub fn Dice.chance(self, percent: Int) -> Bool { @below(100) < percent }

test "a chance comes up about as often as it should" {
  expect 2900 < List.filled_by(10_000, k => Dice(1).of(k)).count(dice => dice.chance(30)) < 3100
}

// Days, rushes, blocks and cars are all small numbers, so those are the ones that mustn't collide.
test "no two seeds share their dice, whatever the keys" {
  expect Set.of(List.filled_by(64 * 64, k => Dice(u32(k / 64)).of(k % 64).state)).size == 64 * 64
}
