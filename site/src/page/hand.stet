// What the pointer and the keyboard do on either picture, with the tool that's in hand.
import shading { Vec2, vec2 }
import extra/gestures { Motion }
import widgets/toasts
import ../cursor { Cursor }
import ../draw/lens { Lens }
import ../draw/marks { Mark }
import ../plan { Use }
import ../sketch { Pen, Stroke, brush_reach }
import ./editor
import ./stage

pub table Tool | title: Str | pen: Pen?         | hint: Str {
  look         | "Look"     | none              | "Tap a ramp to read its meter, or a block to follow a driver. Scroll to zoom."
  ramp         | "Ramp"     | Pen.ramp          | "Drag from a street to the freeway. A longer ramp holds a longer queue."
  homes        | "Homes"    | Pen.brush(:homes) | "Paint where people live."
  jobs         | "Jobs"     | Pen.brush(:jobs)  | "Paint where people work."
  park         | "Park"     | Pen.brush(:park)  | "Paint blocks back to trees."
}

pub var tool = Tool.look
pub var lens = Lens()
pub live is_zoomed = @lens != Lens()
var pointers = gestures.Pointers.new()
var stroke: Stroke? = none
var hovering_at: Vec2? = none

// The cursor keeps its place while it's hidden. Its ramp is apart from the pointer's stroke, so
// that neither can move the other's.
pub var cursor = Cursor()
pub var shows_cursor = false
pub live under_cursor = if @shows_cursor { @cursor.describe(editor.plan) } else { "" }

pub fn pick_up(tool: Tool) {
  (@tool, @stroke) = (tool, none)
  @cursor.drop_ramp()
}

pub fn show_whole_city() { @lens = Lens() }

fn size_of(event: PointerEvent) -> Vec2 { vec2(F32(event.width), F32(event.height)) }

fn point_under(event: PointerEvent) -> Vec2 {
  @lens.point_under(vec2(F32(event.x), F32(event.y)), size_of(event))
}

// A second finger means a pinch, so it drops the stroke that the first began.
pub fn press(event: PointerEvent) {
  if event.button != 0 { return }
  hide_cursor()
  @pointers.press(event)
  @stroke = none
  if @pointers.count() == 1 and @tool.pen is some(pen) { @stroke = Stroke(pen, point_under(event)) }
}

pub fn move(event: PointerEvent) {
  motion = @pointers.move(event)
  @hovering_at = point_under(event)
  if edit @stroke is some(stroke) {
    stroke.extend(point_under(event))
  } else if motion is some(drag) {
    follow(drag, event)
  }
}

pub fn lift(event: PointerEvent) {
  if @pointers.lift(event) and @tool == :look { stage.ask(:watch(point_under(event))) }
  if @stroke.take() is some(ended) { finish(ended) }
}

fn finish(ended: Stroke) {
  if ended.finish(editor.plan) is some(drawn) {
    editor.change((edit plan) => { plan = drawn })
  } else {
    toasts.show("There's no room for another ramp here.", kind: :warning)
  }
}

pub fn cancel(event: PointerEvent) {
  @pointers.cancel(event)
  @stroke = none
}

pub fn leave() { @hovering_at = none }

pub fn turn_wheel(event: PointerEvent) {
  event.prevent_default()
  follow(gestures.wheel(event, always_zooms: true), event)
}

fn follow(motion: Motion, event: PointerEvent) {
  at = vec2(F32(motion.x), F32(motion.y))
  @lens.follow(at, vec2(F32(motion.dx), F32(motion.dy)), F32(motion.scale), size_of(event))
  @cursor.stay_in_sight(@lens)
}

pub fn show_cursor() { @shows_cursor = true }

pub fn hide_cursor() {
  @shows_cursor = false
  @cursor.drop_ramp()
}

pub fn step_cursor(heading: Vec2) { @cursor.step(heading, edit @lens) }

pub fn zoom_on_cursor(scale: F32) { @lens.zoom_on(@cursor.at, scale) }

pub fn drop_ramp() { @cursor.drop_ramp() }

pub fn use_at_cursor() {
  pen = @tool.pen else return stage.ask(:watch(@cursor.at))
  if @cursor.enter(pen) is some(ended) { finish(ended) }
}

// Wet paint shows at once, though the rush isn't replayed until the stroke ends.
pub fn uses_to_show() -> List<Use> {
  if @stroke is some(stroke) { stroke.painted(editor.plan).uses } else { editor.plan.uses }
}

// What the tool is doing, or would do if it were used at the pointer or at the cursor.
pub fn marks() -> List<Mark> {
  pen = @tool.pen else return []
  var aims = List<(Vec2, Stroke)>()
  if @hovering_at is some(at) { aims.push((at, @stroke else Stroke(pen, at))) }
  if @shows_cursor { aims.push((@cursor.at, @cursor.stroke(pen))) }
  aims.filter_map(((at, stroke)) => mark_for(pen, at, stroke))
}

fn mark_for(pen: Pen, at: Vec2, stroke: Stroke) -> Mark? {
  if pen is :brush(_) { return :brush(at, brush_reach) }
  ramp = try stroke.ramp(editor.plan)
  :new_ramp(ramp, editor.plan.has_room_at(ramp.cell))
}
