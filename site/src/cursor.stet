// The place in the city that the keyboard points at.
import shading { Vec2, clamp }
import ./closeup
import ./draw/lens { Lens, whole_city }
import ./layout
import ./plan { Plan, Use }
import ./sketch { Pen, Stroke }

// A step while the whole city is in view, which is under half of the narrowest block.
const stride: F32 = 4

// How far it can go from the middle of the city, across or down.
const farthest: F32 = 148

// `ramp_start` is where the first Enter was, while a ramp is being drawn.
pub type Cursor { pub readonly at: Vec2 = Vec2.zero(), ramp_start: Vec2? = none }

pub fn Cursor.new() -> Cursor { Cursor {} }

// A step looks as long at any zoom, so zooming in gives finer aim.
pub fn Cursor.step(edit self, heading: Vec2, edit lens: Lens) {
  moved = @at + heading * (stride * lens.reach / whole_city)
  @at = moved.map(offset => clamp(offset, -farthest, farthest))
  lens.bring_into_sight(@at)
}

pub fn Cursor.stay_in_sight(edit self, lens: Lens) { @at = lens.nearest_in_sight(@at) }

// The stroke that Enter would make now.
pub fn Cursor.stroke(self, pen: Pen) -> Stroke {
  var stroke = Stroke(pen, @ramp_start else @at)
  stroke.extend(@at)
  stroke
}

// Returns the stroke that this ends. A ramp's takes two presses, and a brush's just one.
pub fn Cursor.enter(edit self, pen: Pen) -> Stroke? {
  if pen == :ramp and @ramp_start is none {
    @ramp_start = @at
    return none
  }

  ended = @stroke(pen)
  @drop_ramp()
  ended
}

pub fn Cursor.drop_ramp(edit self) { @ramp_start = none }

pub fn Cursor.describe(self, plan: Plan) -> Text {
  place = place_at(@at, plan)
  if @ramp_start is none {
    place
  } else {
    "{place}. Enter ends your ramp here, and Escape drops it."
  }
}

// A ramp comes before the block that it crosses, as it does for a tap.
fn place_at(at: Vec2, plan: Plan) -> Text {
  block = layout.block_at(at)
  if closeup.ramp_at(plan, at) is some(cell) {
    title = closeup.ramp_title(cell)
    return if block is some(k) {
      "{title}, over {words_for(plan.uses[k]).lower_ascii()}"
    } else {
      title
    }
  }

  if block is some(k) {
    return "{words_for(plan.uses[k])} in {layout.neighborhoods[layout.blocks[k].neighborhood]}"
  }

  if at.length() < layout.lake_radius { return "The lake" }
  beside = layout.neighborhoods[layout.neighborhood_at(layout.bearing_of(at))]
  if at.length() > layout.city_radius {
    "The woods past {beside}"
  } else {
    "The freeway in {beside}"
  }
}

table words_for(use: Use) -> Str {
  :homes => "Homes"
  :jobs  => "Jobs"
  :park  => "A park"
}
