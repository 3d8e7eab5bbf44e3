test "a route runs from its light to its foot, and then along the street" {
  foot = layout.point(0.2, 146)
  route = Route(72, :outer, foot)
  expect (route.point_at(0) - vec2(107.2, 0)).length() < 0.01
  expect (route.heading_at(0) - vec2(0, 1)).length() < 0.1
  expect (route.point_at(route.length()) - foot).length() < 0.01

  beyond = route.point_at(route.length() + 20)
  expect (beyond.length() - 146).abs() < 0.01 and 19.5 < (beyond - foot).length() < 20
}

test "a longer ramp holds more cars" {
  short = Route(72, :outer, layout.point(0.23, 124))
  long = Route(72, :outer, layout.point(0.15, 146))
  expect 15 < short.storage() < 30 and 80 < long.storage() < 110
}

test "a route never crosses the main lanes" (cell: Cell, bearing: u8, is_inner: Bool) {
  foot = layout.point(F32(bearing) / 256, if is_inner { 77 } else { 124 })
  for at in Route(cell, if is_inner { :inner } else { :outer }, foot).points {
    expect if is_inner { at.length() < 93 } else { at.length() > 107 }
  }
}

test "every point of a route is on it, and the middle of the lake isn't" (
  cell: Cell,
  bearing: u8,
  part: u8,
) {
  route = Route(cell, :inner, layout.point(F32(bearing) / 256, 33))
  expect route.distance_to(route.point_at(route.length() * F32(part) / 256)) < 0.01
  expect 32 < route.distance_to(Vec2.zero()) < 33.01
}
