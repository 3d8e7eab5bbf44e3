// Runs the rush, and draws both cities at every frame.
import browser
import gpu
import ../comparison { Twin }
import ../draw/lens { Lens }
import ../draw/scene { Overlay }
import ../playback { Playback }
import ../plan { Plan }
import ../report { Report }
import ../towns { Town }

const ticks_per_second = 8.0

// The page opens with the first rush well under way.
const opening_tick = 500

pub var has_gpu: Bool? = none
pub var report = Report.of(Playback(Plan()))
var canvases = Map<Twin, HTMLCanvasElement>()

pub fn show_on(twin: Twin, canvas: HTMLCanvasElement) { @canvases[twin] = canvas }

// A browser may take its GPU away, as after a long sleep. Nothing is kept there between frames, so
// the rush carries on meanwhile.
task find_gpu {
  loop {
    @has_gpu = await gpu.start()
    if @has_gpu == true {
      await gpu.lost()
      @has_gpu = none
    }

    await sleep(2s)
  }
}

task play {
  var playback = Playback(Town.ringtown.plan())
  playback.seek(opening_tick)
  while playback.is_catching_up() { playback.advance(0.0, ticks_per_second) }
  @report = Report.of(playback)

  var last_frame = await Window.next_frame()
  loop {
    now = await Window.next_frame()

    // A hidden tab gets no frames, so the gap is limited.
    seconds = min(now - last_frame, 250.0) / 1000.0
    last_frame = now
    playback.advance(seconds, ticks_per_second)
    if playback.comparison.tick() != @report.tick { @report = Report.of(playback) }
    if @has_gpu == true { draw(playback) }
  }
}

fn draw(playback: Playback) {
  for twin, canvas in @canvases {
    scene.draw(canvas, playback, twin, Overlay {
      lens: Lens(),
      neighborhoods: @report.neighborhoods,
    })
  }
}
