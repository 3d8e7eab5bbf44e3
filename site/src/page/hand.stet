// What the pointer does on either picture, with the tool that's in hand.
import shading { Vec2, vec2 }
import extra/gestures { Motion }
import widgets/toasts
import ../draw/lens { Lens }
import ../draw/marks { Mark }
import ../plan { Use }
import ../sketch { Pen, Stroke, brush_reach }
import ./editor
import ./stage

pub table Tool | title: Str | pen: Pen?         | hint: Str {
  look         | "Look"     | none              | "Tap a ramp to read its meter, or a block to follow a driver. Scroll to zoom."
  ramp         | "Ramp"     | Pen.ramp          | "Drag from a street to the freeway. A longer ramp holds a longer queue."
  homes        | "Homes"    | Pen.brush(:homes) | "Paint where people live."
  jobs         | "Jobs"     | Pen.brush(:jobs)  | "Paint where people work."
  park         | "Park"     | Pen.brush(:park)  | "Paint blocks back to trees."
}

pub var tool = Tool.look
pub var lens = Lens()
pub live is_zoomed = @lens != Lens()
var pointers = gestures.Pointers.new()
var stroke: Stroke? = none
var hovering_at: Vec2? = none

pub fn pick_up(tool: Tool) { (@tool, @stroke) = (tool, none) }

pub fn show_whole_city() { @lens = Lens() }

fn size_of(event: PointerEvent) -> Vec2 { vec2(F32(event.width), F32(event.height)) }

fn point_under(event: PointerEvent) -> Vec2 {
  @lens.point_under(vec2(F32(event.x), F32(event.y)), size_of(event))
}

// A second finger means a pinch, so it drops the stroke that the first began.
pub fn press(event: PointerEvent) {
  if event.button != 0 { return }
  @pointers.press(event)
  @stroke = none
  if @pointers.count() == 1 and @tool.pen is some(pen) { @stroke = Stroke(pen, point_under(event)) }
}

pub fn move(event: PointerEvent) {
  motion = @pointers.move(event)
  @hovering_at = point_under(event)
  if edit @stroke is some(stroke) {
    stroke.extend(point_under(event))
  } else if motion is some(drag) {
    follow(drag, event)
  }
}

pub fn lift(event: PointerEvent) {
  if @pointers.lift(event) and @tool == :look { stage.ask(:watch(point_under(event))) }
  ended = @stroke.take() else return
  if ended.finish(editor.plan) is some(drawn) {
    editor.change((edit plan) => { plan = drawn })
  } else {
    toasts.show("There's no room for another ramp here.", kind: :warning)
  }
}

pub fn cancel(event: PointerEvent) {
  @pointers.cancel(event)
  @stroke = none
}

pub fn leave() { @hovering_at = none }

pub fn turn_wheel(event: PointerEvent) {
  event.prevent_default()
  follow(gestures.wheel(event, always_zooms: true), event)
}

fn follow(motion: Motion, event: PointerEvent) {
  at = vec2(F32(motion.x), F32(motion.y))
  @lens.follow(at, vec2(F32(motion.dx), F32(motion.dy)), F32(motion.scale), size_of(event))
}

// Wet paint shows at once, though the rush isn't replayed until the stroke ends.
pub fn uses_to_show() -> List<Use> {
  if @stroke is some(stroke) { stroke.painted(editor.plan).uses } else { editor.plan.uses }
}

// What the tool is doing, or would do if it were pressed here.
pub fn mark() -> Mark? {
  at = try @hovering_at
  if (try @tool.pen) is :brush(_) { return :brush(at, brush_reach) }
  ramp = try (@stroke else Stroke(:ramp, at)).ramp(editor.plan)
  :new_ramp(ramp, editor.plan.has_room_at(ramp.cell))
}
