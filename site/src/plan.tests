import shading { vec2 }

fn stroke(bearing: F32, radius: F32) -> DrawnRamp {
  DrawnRamp.between(layout.point(bearing, radius), layout.point(bearing, 100))
}

test "a stroke makes the same ramp in either direction, from the nearest street" {
  ramp = DrawnRamp.between(vec2(58, 0), vec2(98, 0))
  expect ramp == DrawnRamp.between(vec2(98, 0), vec2(58, 0))
  expect ramp.cell == 72 and ramp.side() == :inner and (ramp.foot - vec2(55, 0)).length() < 0.01
  expect stroke(0.5, 400).side() == :outer and (stroke(0.5, 400).foot.length() - 146).abs() < 0.01
}

test "a ramp is refused if it's too near another, even across the top of the ring" {
  var plan = Plan()
  expect plan.add_ramp(stroke(0.98, 140))
  expect not plan.add_ramp(stroke(0.015, 50))
  expect plan.add_ramp(stroke(0.04, 50))
  plan.remove_ramp(282)
  expect plan.ramps.map(ramp => ramp.cell) == [12]
}

test "the brush paints the blocks under it, and no others" {
  var plan = Plan()
  plan.paint(layout.blocks[100].center(), 5, :jobs)
  expect plan.uses.find(:jobs) == 100 and plan.uses.count(use => use == :jobs) == 1
}

test "a ramp is found by its curve, and serves the blocks near its foot" {
  var plan = Plan()
  expect plan.ramp_for(0) is none
  plan.add_ramp(stroke(0.25, 140))
  plan.add_ramp(stroke(0.75, 50))
  expect plan.ramp_near(vec2(-52, 0), 6) == 1 and plan.ramp_near(vec2(0, 0), 6) is none
  expect layout.block_at(vec2(130, 5)) is some(block) and plan.ramp_for(block) == 0
}

test "a long ramp is found by a tap near its foot" {
  var plan = Plan()
  plan.add_ramp(DrawnRamp.between(layout.point(0.36, 146), layout.point(0.25, 100)))
  route = plan.ramps[0].route()
  expect plan.ramp_near(route.point_at(route.length() - 9), 6) == 0
}
