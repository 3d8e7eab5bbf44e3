// The controls that change the plan.
import icons { Icon }
import ../meter { WaitLimit }
import ./editor
import ./hand { Tool }

// Where the wait limit's slider is when there's no limit.
const off = 0

pub view Toolbox() {
  <div class="toolbox">
    <div class="row">
      <div class="segmented" role="group" aria-label="Tool">
        for tool in Tool.all {
          <button class="small" aria-pressed={hand.tool == tool} on.click={hand.pick_up(tool)}>
            <Icon name={icon_of(tool)}/>
            {tool.title}
          </button>
        }
      </div>
      <button
        class="icon small ghost"
        aria-label="Undo"
        data-tip="Undo"
        disabled={not editor.can_undo}
        on.click={editor.go_back()}
      >
        <Icon name={icons.undo_2}/>
      </button>
      <button
        class="icon small ghost"
        aria-label="Redo"
        data-tip="Redo"
        disabled={not editor.can_redo}
        on.click={editor.go_forward()}
      >
        <Icon name={icons.redo_2}/>
      </button>
    </div>
    <Slider
      label="Traffic"
      describe={describe_traffic}
      least={50}
      most={140}
      step={5}
      amount={editor.plan.demand}
      on.settle={editor.change((edit plan) => { plan.demand = value })}
    />
    <Slider
      label="Meter target"
      describe={describe_target}
      least={2}
      most={30}
      step={1}
      amount={editor.plan.target}
      on.settle={editor.change((edit plan) => { plan.target = value })}
    />
    <Slider
      label="Wait limit"
      describe={describe_wait_limit}
      least={off}
      most={15}
      step={1}
      amount={editor.plan.wait_limit else off}
      on.settle={editor.change((edit plan) => { plan.wait_limit = WaitLimit.of(value) })}
    />
  </div>
}

table icon_of(tool: Tool) -> icons.Drawing {
  :look  => icons.mouse_pointer_2
  :ramp  => icons.spline
  :homes => icons.house
  :jobs  => icons.building_2
  :park  => icons.trees
}

fn describe_traffic(percent: Int) -> Text { "{percent}% of usual" }

fn describe_target(cars: Int) -> Text { "{cars} cars ahead" }

fn describe_wait_limit(minutes: Int) -> Text {
  if minutes == off { "Off" } else { "{minutes} min" }
}

// Each change replays the rush, so it's only made when the thumb is let go.
view Slider(
  label: Str,
  describe: fn(Int) -> Text,
  least: Int,
  most: Int,
  step: Int,
  amount: Int,
  on.settle: Int,
) {
  // Where a drag has the thumb, while that isn't at the city's setting.
  var held: Int? = none
  live shown = @held else amount
  live reading = describe(@shown)

  fn drag_to(setting: Int) {
    @held = if setting == amount { none } else { setting }
  }

  // Every drag ends here, with the setting to make, if there is one.
  fn let_go(setting: Int?) {
    @held = none
    if setting is some(chosen) { on.settle(chosen) }
  }

  // The browser sends no change for a thumb that's back where it began, or for a drag that's
  // canceled. A finger's pointercancel isn't a cancel, since it also comes when a scroll begins.
  <div class="slider">
    <span>{label}</span>
    <input
      type="range"
      aria-label={label}
      aria-valuetext={@reading}
      min={least}
      max={most}
      step={step}
      value={@shown}
      on.input={drag_to(value)}
      on.change={let_go(value)}
      on.pointerup={let_go(@held)}
      on.touchcancel={let_go(none)}
      on.pointercancel={if not event.touch { let_go(none) }}
    />
    <output>{@reading}</output>
  </div>
}
