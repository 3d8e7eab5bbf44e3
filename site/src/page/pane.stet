// One of the two cities, with its captions.
import browser
import ./stage { Twin }

pub view Pane(twin: Twin) {
  <section class="pane {twin.name}" aria-label={twin.title}>
    <canvas
      role="img"
      aria-label="A city at dusk with a ring freeway, seen from above. {twin.title}."
      on.mount={stage.show_on(twin, element)}
    ></canvas>
    <h2>{twin.title}</h2>
  </section>
}
