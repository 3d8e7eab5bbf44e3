// What lies on a city's picture: its neighborhoods' names, its average trip and the cursor.
import shading { Vec2 }
import ../comparison { Tally, Twin }
import ../draw/bands
import ../draw/lens { Lens }
import ../layout
import ../minutes
import ../report { Report }

const crosshair = "M-4 0h2.8M4 0h-2.8M0-4v2.8M0 4v-2.8"

pub view Captions(twin: Twin, report: Report, lens: Lens, cursor: Vec2?) {
  live corner = lens.center - lens.reach

  <svg class="captions" viewBox="{@corner.x} {@corner.y} {2 * lens.reach} {2 * lens.reach}">
    for k, tally in report.neighborhoods key k {
      <path id="band-{twin.name}-{k}" d={band_path(k)} fill="none"/>
      <text class="neighborhood">
        <textPath href="#band-{twin.name}-{k}" startOffset="50%">
          "{layout.neighborhoods[k]} " <tspan>{band_words(tally, twin)}</tspan>
        </textPath>
      </text>
    }
    if report.city.drivers > 0 {
      <text class="average" y="-3">{minutes.figure(report.city.minutes_a_trip(twin))}</text>
      <text class="unit" y="11">"minutes a trip"</text>
      if not report.is_over { <text class="unit" y="18">"so far"</text> }
    }
    if cursor is some(at) {
      <g
        id="cursor-{twin.name}"
        class="cursor"
        transform="translate({at.x} {at.y}) scale({lens.reach / 100})"
      >
        <path class="outline" d={crosshair}/>
        <path d={crosshair}/>
      </g>
    }
  </svg>
}

fn band_words(tally: Tally, twin: Twin) -> Text {
  if tally.drivers == 0 { return "" }
  if twin == :metered { return minutes.effect(tally.minutes_saved()) }
  minutes.words(tally.minutes_a_trip(twin))
}

// An arc along a band. Those in the lower half run backward, so that their words are upright.
fn band_path(neighborhood: Size) -> Text {
  bearing = layout.neighborhood_bearing(neighborhood)
  is_upright = not (0.26 < bearing < 0.74)
  reach: F32 = if is_upright { 0.06 } else { -0.06 }
  radius = bands.radius + 0.4
  (from, to) = (layout.point(bearing - reach, radius), layout.point(bearing + reach, radius))
  "M {from.x} {from.y} A {radius} {radius} 0 0 {if is_upright { 1 } else { 0 }} {to.x} {to.y}"
}
