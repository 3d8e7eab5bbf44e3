// Runs the rush, and draws both cities at every frame.
import browser
import gpu
import shading { Vec2 }
import ../closeup
import ../comparison { Twin }
import ../draw/scene { Overlay }
import ../playback { Playback }
import ../history { History }
import ../plan { Plan }
import ../report { Report }
import ./dialogs
import ./editor
import ./hand
import ./watching

// The page opens with the first rush well under way.
const opening_tick = 500

pub table Pace | label: Str | ticks_per_second: F64 {
  slow         | "¼×"       | 2.0
  usual        | "1×"       | 8.0
  fast         | "4×"       | 32.0
}

pub type Request =
  | seek(Size)
  | skip_to_end
  | next_rush
  | start(round: Size)
  | watch(at: Vec2)
  | follow_anyone

pub var is_paused = false
pub var pace = Pace.usual
var request: Request? = none

pub var has_gpu: Bool? = none
pub var report = Report.of(Playback(Plan()))
pub var history = History()
var canvases = Map<Twin, HTMLCanvasElement>()

pub fn show_on(twin: Twin, canvas: HTMLCanvasElement) { @canvases[twin] = canvas }

pub fn toggle_pause() { @is_paused = not @is_paused }

pub fn set_pace(pace: Pace) { (@pace, @is_paused) = (pace, false) }

pub fn play_from_start(round: Size) { (@request, @is_paused) = (:start(round), false) }

pub fn ask(request: Request) { @request = request }

// Skipping pauses on the result, where each change to the plan then shows its own result.
pub fn skip() {
  @request = if @report.is_over { :next_rush } else { :skip_to_end }
  @is_paused = not @report.is_over
}

// A browser may take its GPU away, as after a long sleep. Nothing is kept there between frames, so
// the rush carries on meanwhile.
task find_gpu {
  loop {
    @has_gpu = await gpu.start()
    if @has_gpu == true {
      await gpu.lost()
      @has_gpu = none
    }

    await sleep(2s)
  }
}

// The playback is large and changes at every frame, so it stays in this task. The views get a
// report of it whenever it has moved on.
task play {
  var playback = Playback(editor.plan)
  playback.seek(opening_tick)
  while playback.is_catching_up() { playback.advance(0.0, 0.0) }
  publish(playback)

  var last_frame = await Window.next_frame()
  var last_subject = watching.subject
  loop {
    now = await Window.next_frame()

    // A hidden tab gets no frames, so the gap is limited.
    seconds = if @is_paused or dialogs.is_rush_held {
      0.0
    } else {
      min(now - last_frame, 250.0) / 1000.0
    }

    last_frame = now
    has_jumped = obey(edit playback) or watching.subject != last_subject
    last_subject = watching.subject
    playback.advance(seconds, @pace.ticks_per_second)
    if has_jumped or playback.comparison.tick() != @report.tick { publish(playback) }
    if @has_gpu == true { draw(playback) }
  }
}

// Does what was asked since the last frame, and returns whether there was anything.
fn obey(edit playback: Playback) -> Bool {
  is_replanned = editor.plan != playback.plan
  if is_replanned { playback.replan(editor.plan) }
  asked = @request.take() else return is_replanned
  match asked {
    :seek(tick) => playback.seek(tick)
    :skip_to_end => playback.skip_to_end()
    :next_rush => playback.next_rush()
    :start(round) => playback = Playback(editor.plan, round)
    :watch(at) => watching.pick(closeup.subject_at(playback, at))
    :follow_anyone => watching.pick(closeup.next_driver(playback, _ => true))
  }

  true
}

fn publish(playback: Playback) {
  @report = Report.of(playback)
  watching.update_card(playback)
  if playback.history != @history { @history = playback.history }
}

fn draw(playback: Playback) {
  var marks = hand.marks()
  if watching.subject is some(subject) { marks.push(:watched(subject)) }
  overlay = Overlay {
    lens: hand.lens,
    uses: hand.uses_to_show(),
    neighborhoods: @report.neighborhoods,
    marks,
  }

  for twin, canvas in @canvases { scene.draw(canvas, playback, twin, overlay) }
}
