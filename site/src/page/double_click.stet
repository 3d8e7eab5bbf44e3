// When a click closes something, the rest of its double click would land on whatever was behind.
// This stops that before any control or picture hears of it.
import browser

const longest_gap = 800ms
const farthest_pixels = 40.0

// `clicked` is a button, a dialog's backdrop or the like.
data Click { event: browser.PointerEvent, clicked: Element }

// Whatever closes is taken out of the page, along with the part of it that was clicked. So no
// dialog, menu or card has to say that it has closed.
fn Click.has_closed_something(self) -> Bool { not @clicked.is_connected }

var recent: Click? = none
var is_stray = false

// These are on the window, since a dialog or a menu keeps its clicks from the page round it.
pub fn listen() {
  window.on_pointerdown(press => begin(press), capture: true)
  window.on_mousedown(press => stop_if_stray(press), capture: true)
  window.on_click(click => end(click), capture: true)
}

// A finger moves a slider by this event. Hearing it all the time would hold up scrolling.
task listen_to_fingers {
  run while @recent is not none

  window.on_touchstart(touch => stop_if_stray(touch), capture: true, passive: false)
}

fn begin(press: browser.PointerEvent) {
  @is_stray =
    @recent is some(first) and first.has_closed_something() and are_near(first.event, press)
  stop_if_stray(press)
}

fn are_near(a: browser.PointerEvent, b: browser.PointerEvent) -> Bool {
  (a.client_x - b.client_x).hypot(a.client_y - b.client_y) <= farthest_pixels
}

// A click that's made by a key has no count.
fn end(click: browser.PointerEvent) {
  if click.detail == 0 { return }
  stop_if_stray(click)
  if not @is_stray and click.target_element is some(target) {
    remember(Click { event: click, clicked: target.closest("button") else target })
  }

  @is_stray = false
}

action remember(click: Click) {
  restart if running

  @recent = click
  await sleep(longest_gap)
  @recent = none
}

fn stop_if_stray(event: Event) {
  if not @is_stray { return }
  event.prevent_default()
  event.stop_propagation()
}
