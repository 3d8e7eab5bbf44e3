import shading { vec2 }
import ./ring { Cell }
import ./towns { Town }

fn drawn(pen: Pen, from: Vec2, to: Vec2, plan: Plan = Plan()) -> Plan? {
  var stroke = Stroke(pen, from)
  stroke.extend(to)
  stroke.finish(plan)
}

test "a quick stroke of the brush leaves no gaps, and draws no ramp" {
  plan = drawn(:brush(:homes), vec2(3, -35), vec2(3, -145)) else panic("refused")
  for y in [-38, -50, -60, -71, -82, -118, -130, -140] {
    expect layout.block_at(vec2(3, F32(y))) is some(block) and plan.uses[block] == :homes
  }

  expect plan.ramps.is_empty() and plan.uses.count(use => use == :homes) < 20
}

test "a drag draws a ramp to where it ends, and a tap draws one too" {
  expect drawn(:ramp, vec2(140, -30), vec2(101, 0)).map(plan => plan.ramps[0].cell) == 72
  tapped = drawn(:ramp, vec2(0, 50), vec2(1, 50)) else panic("refused")
  expect tapped.ramps[0].cell == 156 and tapped.ramps[0].side() == :inner
}

test "ramps that are drawn on one spot make way for each other, until there's no room" {
  var plan = Plan()
  while drawn(:ramp, vec2(140, 0), vec2(100, 0), plan) is some(more) { plan = more }
  expect plan.ramps.map(ramp => ramp.cell) == [72, 84, 60]
}

test "a ramp can be drawn anywhere round Ringtown" (cell: Cell) {
  bearing = layout.cell_bearing(F32(cell))
  (foot, top) = (layout.point(bearing, 140), layout.point(bearing, 100))
  expect drawn(:ramp, foot, top, Town.ringtown.plan()) is not none
}

test "any stroke, even off the map, makes a ramp that can hold cars" (
  from: (i8, i8),
  to: (i8, i8),
) {
  plan = drawn(:ramp, vec2(F32(from.0), F32(from.1)) * 3, vec2(F32(to.0), F32(to.1)) * 3)
    else panic("refused")
  route = plan.ramps[0].route()
  expect route.storage() >= 10
  for distance in 0..150 by 10 { expect route.heading_at(F32(distance)).is_finite() }
}
