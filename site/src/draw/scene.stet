// Draws one of the two cities, from the ground up.
import browser
import gpu
import graphics { Frame, RenderPass, Texture }
import shading { Rgb, Vec2, black, exp, mix, smoothstep, transparent, vec2 }
import ../comparison { Tally, Twin }
import ../plan { Use }
import ../playback { Playback }
import ../traffic { Traffic }
import ./bands { Band }
import ./blocks { Lot }
import ./cars
import ./ground
import ./lens { Lens }
import ./marks { Mark }
import ./roads { Strip }
import ./shot { Shot }
import ./signals

// What the page adds to the rush itself.
pub data Overlay { lens: Lens, uses: List<Use>, neighborhoods: List<Tally>, marks: List<Mark> }

pub fn draw(canvas: HTMLCanvasElement, playback: Playback, twin: Twin, overlay: Overlay) {
  traffic = playback.comparison.traffic(twin)
  graphics.resize_to_display(canvas, most_pixels: 2_000_000)
  var frame = Frame.new(canvas)
  camera = overlay.lens.camera(vec2(F32(frame.width), F32(frame.height)))
  shot = Shot(camera.size.y / F32(frame.height), overlay.lens, playback.rush(), F32(playback.now()))
  city = frame.render_to_texture(frame.width, frame.height, transparent, (edit pass) => {
    pass.camera = camera
    draw_land(edit pass, blocks.lots(overlay.uses, traffic), shot)
    draw_bands(edit pass, bands.bands(overlay.neighborhoods, twin), shot)
    draw_strips(edit pass, roads.strips(playback.plan.ramps, shot), shot)
    pass.fill_with_alpha(:alpha, pixel => ground.freeway(pixel.position_2d(), shot))
    draw_strips(edit pass, signals.markings(traffic), shot)
    draw_traffic(edit pass, playback, traffic, shot)
    draw_strips(edit pass, marks.strips(overlay.marks, playback, twin, shot), shot)
  })

  develop(frame, city, mix(0.5, 0.2, shot.closeness))
}

fn draw_land(edit pass: RenderPass, lots: [Lot], shot: Shot) {
  pass.fill(pixel => ground.color_at(pixel.position_2d(), shot))
  pass.draw_quads(
    gpu.Buffer.of(lots),
    :alpha,
    lot => lot.quad(),
    (pixel, lot) => lot.color_at(pixel.position_2d(), shot),
  )
}

fn draw_bands(edit pass: RenderPass, all: [Band], shot: Shot) {
  pass.draw_quads(
    gpu.Buffer.of(all),
    :premultiplied,
    band => band.quad(),
    (pixel, band) => band.color_at(pixel.position_2d(), shot),
  )
}

fn draw_strips(edit pass: RenderPass, strips: [Strip], shot: Shot) {
  pass.draw_quads(
    gpu.Buffer.of(strips),
    :alpha,
    strip => strip.quad(),
    (pixel, strip) => strip.color_at(pixel.position_2d(), shot),
  )
}

fn draw_traffic(edit pass: RenderPass, playback: Playback, traffic: Traffic, shot: Shot) {
  pass.draw_quads(
    gpu.Buffer.of(cars.sightings(traffic, playback.routes, F32(playback.now()))),
    :premultiplied,
    car => car.quad(),
    (pixel, car) => car.color_at(pixel.position_2d(), shot),
  )
  pass.draw_quads(
    gpu.Buffer.of(signals.signals(traffic)),
    :premultiplied,
    signal => signal.quad(),
    (pixel, signal) => signal.color_at(pixel.position_2d(), shot),
  )
}

// Adds a halo round the lights, as damp air would, and brings the brightest within the screen's
// range.
fn develop(take frame: Frame, city: Texture, haze: F32) {
  half = blurred(edit frame, city, 2, vec2(1, 0))
  quarter = blurred(edit frame, half, 2, vec2(0, 1))
  wide = blurred(edit frame, quarter, 1, vec2(1.5, 0))
  halo = blurred(edit frame, wide, 1, vec2(0, 1.5))
  frame.render_to_screen(black, (edit pass) => {
    pass.fill(pixel => {
      // Only a bright halo shows, since a faint one from every window would fog the whole city.
      glow = pixel.sample(halo, pixel.uv).rgb()
      strength = smoothstep(0.01, 0.2, max(glow.r, glow.g)) * haze
      light = pixel.sample(city, pixel.uv).rgb() + glow * strength
      light.map(channel => 1 - exp(-channel * 1.3))
    })
  })
}

// A copy that's smaller by a factor of `shrink`, and is smeared in steps of so many of its pixels.
fn blurred(edit frame: Frame, source: Texture, shrink: Int, step: Vec2) -> Texture {
  (width, height) = (max(source.width / shrink, 1), max(source.height / shrink, 1))
  stride = step / vec2(F32(width), F32(height))
  frame.render_to_texture(width, height, transparent, (edit pass) => {
    pass.fill(pixel => {
      var sum = black
      for k in -3..=3 {
        sum += pixel.sample(source, pixel.uv + stride * F32(k)).rgb() * (F32(4 - k.abs()) / 16)
      }

      sum
    })
  })
}
