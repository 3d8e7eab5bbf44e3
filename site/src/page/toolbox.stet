// The controls that change the plan.
import icons { Icon }
import ../meter { WaitLimit }
import ./editor
import ./hand { Tool }

// A slider that goes this low reads "Off" there.
const off = 0

pub view Toolbox() {
  <div class="toolbox">
    <div class="row">
      <div class="segmented" role="group" aria-label="Tool">
        for tool in Tool.all {
          <button class="small" aria-pressed={hand.tool == tool} on.click={hand.pick_up(tool)}>
            <Icon name={icon_of(tool)}/>
            {tool.title}
          </button>
        }
      </div>
      <button
        class="icon small ghost"
        aria-label="Undo"
        data-tip="Undo"
        disabled={not editor.can_undo}
        on.click={editor.go_back()}
      >
        <Icon name={icons.undo_2}/>
      </button>
      <button
        class="icon small ghost"
        aria-label="Redo"
        data-tip="Redo"
        disabled={not editor.can_redo}
        on.click={editor.go_forward()}
      >
        <Icon name={icons.redo_2}/>
      </button>
    </div>
    <Slider
      label="Traffic"
      unit="% of usual"
      least={50}
      most={140}
      step={5}
      amount={editor.plan.demand}
      on.settle={editor.change((edit plan) => { plan.demand = value })}
    />
    <Slider
      label="Meter target"
      unit=" cars ahead"
      least={2}
      most={30}
      step={1}
      amount={editor.plan.target}
      on.settle={editor.change((edit plan) => { plan.target = value })}
    />
    <Slider
      label="Wait limit"
      unit=" min"
      least={off}
      most={15}
      step={1}
      amount={editor.plan.wait_limit else off}
      on.settle={editor.change((edit plan) => { plan.wait_limit = WaitLimit.of(value) })}
    />
  </div>
}

table icon_of(tool: Tool) -> icons.Drawing {
  :look  => icons.mouse_pointer_2
  :ramp  => icons.spline
  :homes => icons.house
  :jobs  => icons.building_2
  :park  => icons.trees
}

// Each change replays the rush, so it's only made when the thumb is let go. The browser sends no
// change for a thumb that's back where it began, or for a touch that's canceled. A finger's
// pointercancel won't do to tell that, since it also comes when the finger goes on to scroll.
view Slider(label: Str, unit: Str, least: Int, most: Int, step: Int, amount: Int, on.settle: Int) {
  var held: Int? = none
  live shown = @held else amount
  live reading: Text = if @shown == off { "Off" } else { "{@shown}{unit}" }

  <div class="slider">
    <span>{label}</span>
    <input
      type="range"
      aria-label={label}
      aria-valuetext={@reading}
      min={least}
      max={most}
      step={step}
      value={@shown}
      on.input={@held = if value == amount { none } else { value }}
      on.change={
        @held = none
        on.settle(value)
      }
      on.pointerup={if @held.take() is some(setting) { on.settle(setting) }}
      on.touchcancel={@held = none}
      on.pointercancel={if not event.touch { @held = none }}
    />
    <output>{@reading}</output>
  </div>
}
