// One of the two cities, with its captions.
import browser
import ../comparison { Twin }
import ../fleet { Census }
import ./captions { Captions }
import ./hand
import ./keys
import ./stage

pub view Pane(twin: Twin) {
  var picture: HTMLCanvasElement? = none
  var has_focus = false

  // In a small window, the page has to scroll as well as the lens.
  task keep_cursor_in_window {
    run while @has_focus and hand.shows_cursor
    restart on hand.cursor, hand.lens

    await next_draw()
    Window.scroll_into_view("cursor-{twin.name}")
  }

  // The browser knows whether the focus came by the keyboard or by a click.
  fn take_focus() {
    @has_focus = true
    if @picture is some(canvas) and canvas.matches(":focus-visible") { hand.show_cursor() }
  }

  <section class="pane {twin.name}" class.zoomed={hand.is_zoomed} aria-label={twin.title}>
    <canvas
      role="application"
      tabindex="0"
      aria-label="A city at dusk with a ring freeway, seen from above. {twin.title}. The arrow keys move a cursor, and Enter uses the tool."
      on.mount={
        @picture = element
        stage.show_on(twin, element)
      }
      class.drawing={hand.tool != :look}
      on.pointerdown={hand.press(event)}
      on.pointermove={hand.move(event)}
      on.pointerup={hand.lift(event)}
      on.pointercancel={hand.cancel(event)}
      on.pointerleave={hand.leave()}
      on.wheel={hand.turn_wheel(event)}
      on.focus={take_focus()}
      on.blur={
        @has_focus = false
        hand.hide_cursor()
      }
      on.keydown={keys.press_on_picture(event)}
    ></canvas>
    <Captions
      twin={twin}
      report={stage.report}
      lens={hand.lens}
      cursor={if hand.shows_cursor { hand.cursor.at } else { none }}
    />
    <hgroup>
      <h2>{twin.title}</h2>
      if twin == :metered {
        <p>"Minutes " <b class="gained">"saved"</b> " or " <b class="lost">"lost"</b></p>
      } else {
        <p>"The very same trips"</p>
      }
    </hgroup>
    <Whereabouts census={stage.report.census(twin)}/>
  </section>
}

view Whereabouts(census: Census) {
  <ul class="census">
    <li class="work"><b>{census.at_work.with_commas()}</b> " at work"</li>
    <li class="ramps"><b>{census.on_ramps.with_commas()}</b> " on ramps"</li>
    <li class="freeway"><b>{census.on_freeway.with_commas()}</b> " on the freeway"</li>
    <li class="home"><b>{census.at_home.with_commas()}</b> " at home"</li>
  </ul>
}
