import shading { vec2 }
import ./plan { DrawnRamp }
import ./ring { Cell }
import ./towns { Town }

// Everywhere that the arrow keys stop while the whole city is in view, found by pressing them.
fn stops() -> List<Vec2> {
  var found = List<Vec2>(), cursor = Cursor(), lens = Lens()
  for _ in 0..100 { cursor.step(vec2(-1, -1), edit lens) }
  for row in 0..80 {
    for _ in 0..80 {
      found.push(cursor.at)
      cursor.step(vec2(if row % 2 == 0 { 1 } else { -1 }, 0), edit lens)
    }

    cursor.step(vec2(0, 1), edit lens)
  }

  found
}

test "the arrow keys reach every block, and never fall between two" {
  expect Set.of(stops().filter_map(at => layout.block_at(at))).size == layout.blocks.size
  for at in stops() {
    if 33 < at.length() < 88 or 113 < at.length() < 146 { expect layout.block_at(at) is not none }
  }
}

type Sketches = List<(Cell, u8, u8)> where it.size <= 30

test "they reach every ramp, however the ramps are tangled" (sketches: Sketches) {
  set_time_limit(4m)
  var plan = Plan()
  for (cell, turn, radius) in sketches {
    bearing = layout.cell_bearing(F32(cell))
    foot = layout.point(bearing + F32(turn) / 1024 - 0.125, F32(radius))
    plan.add_ramp(DrawnRamp.between(foot, layout.point(bearing, 100)))
  }

  all = stops()
  for ramp in plan.ramps {
    light = ramp.route().point_at(0)
    expect all.any(at => (at - light).length() < 6 and closeup.ramp_at(plan, at) == ramp.cell)
  }
}

test "the line says what's under the cursor" {
  plan = Town.ringtown.plan()
  for (at, words) in [
    (vec2(0, 0), "The lake"),
    (layout.point(0.66, 71.5), "Homes in Old Quarry"),
    (layout.point(0.5, 40), "Jobs in Southbank"),
    (layout.point(0.69, 140.5), "A park in Old Quarry"),
    (layout.point(0.58, 100), "The freeway in Fernhill"),
    (vec2(130, -110), "The woods past Millbrook"),
    (plan.ramps[3].route().point_at(0), "Tannery ramp"),
    (plan.ramps[3].route().point_at(30), "Tannery ramp, over a park"),
  ] {
    expect Cursor { at }.describe(plan) == words
  }
}
