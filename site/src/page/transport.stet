// The clock, and the buttons that pause it, hurry it and skip ahead.
import icons { Icon }
import ../playback { clock }
import ./stage { Pace }

pub view Transport() {
  live report = stage.report
  live play_label = if stage.is_paused { "Play" } else { "Pause" }
  live skip_label = if @report.is_over { "Next rush" } else { "Skip to the result" }

  <div class="transport">
    <p class="clock">
      <b>{clock(@report.rush(), @report.tick)}</b>
      <span>"Day {@report.day()}, {@report.rush().name}"</span>
    </p>
    <div class="row">
      <button
        class="icon small"
        aria-label={@play_label}
        data-tip={@play_label}
        on.click={stage.toggle_pause()}
      >
        <Icon name={if stage.is_paused { icons.play } else { icons.pause }}/>
      </button>
      <div class="segmented" role="group" aria-label="Speed">
        for pace in Pace.all {
          <button class="small" aria-pressed={stage.pace == pace} on.click={stage.set_pace(pace)}>
            {pace.label}
          </button>
        }
      </div>
      <button
        class="icon small"
        aria-label={@skip_label}
        data-tip={@skip_label}
        on.click={stage.skip()}
      >
        <Icon name={icons.skip_forward}/>
      </button>
    </div>
  </div>
}
