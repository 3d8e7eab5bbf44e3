import shading { vec2 }

test "bearings start at the top and go clockwise" {
  expect (point(0, 10) - vec2(0, -10)).length() < 0.001
  expect (point(0.25, 10) - vec2(10, 0)).length() < 0.001
  expect cell_near(vec2(-50, 0)) == 216 and cell_near(vec2(-0.1, -100)) == 0
  expect (turn_between(0.95, 0.05) - 0.1).abs() < 0.001
}

test "each block is found at its own center, and none is on the freeway or the lake" {
  for k, block in blocks { expect block_at(block.center()) == k }
  expect block_at(vec2(100, 0)) is none and block_at(vec2(5, 5)) is none
}

test "Northgate is at the top, and Eastwick on the right" {
  names = [vec2(-8, -130), vec2(50, 3)]
    .filter_map(at => block_at(at))
    .map(k => neighborhoods[blocks[k].neighborhood])
  expect neighborhood_at(0.98) == 0 and neighborhood_at(0.26) == 3
  expect names == ["Northgate", "Eastwick"]
}
