// Plays one rush after another. A rush is fixed by its plan and its round, so going back in time,
// or changing the plan, is just a matter of running it again.
import ./commute
import ./comparison { Comparison }
import ./fleet { Rush }
import ./history { History }
import ./plan { Plan }
import ./ring { ticks_per_minute }
import ./rounds
import ./route { Route }
import ./scenario { Scenario }

// A replay is spread over several frames, so that the page never stalls.
const most_steps_at_once = 50

// How long the result of a rush stays up before the next begins.
const resting_seconds = 12.0

// A copy of the comparison is kept this often, so that going back takes a single frame.
const bookmark_ticks = most_steps_at_once

const end_of_time = 1e9

// `goal` is the tick to be shown, which the comparison may still be catching up with, and `rested`
// is the seconds since the rush ended.
pub type Playback {
  pub readonly plan: Plan,
  pub readonly round: Size,
  pub readonly comparison: Comparison,
  pub readonly routes: List<Route>,
  pub readonly history: History = History(),
  bookmarks: List<Comparison> = [],
  goal: F64 = 0.0,
  rested: F64 = 0.0,
}
  // Evenings and mornings take turns, and a new day begins with each morning.
  claim (@rush() == :evening) == (@round % 2 == 0) and @day() == (@round + 3) / 2
  // What's shown is always that rush of this plan, and so is all that it can go back to.
  claim @comparison.scenario() == commute.scenario_for(@plan, @rush(), u32.wrap(@day()))
  claim every k, mark in @bookmarks {
    mark.scenario() == @comparison.scenario() and mark.tick() == k * bookmark_ticks
  }
  claim @comparison.tick() <= @bookmarks.size * bookmark_ticks
  // However it came to this tick, it's just as running straight there from the start would be.
  claim is_true_replay(@comparison) and every mark in @bookmarks { is_true_replay(mark) }
  // Only the passing of time or a skip leads to another rush, and only an edit to another plan.
  claim every method except [advance, next_rush] { @round == old @round }
  claim every method except [replan] { identical(@plan, old @plan) }

// A rush as it is some ticks from its start.
spec fn after(scenario: Scenario, ticks: Int) -> Comparison {
  if ticks <= 0 { Comparison(scenario) } else { stepped(after(scenario, ticks - 1)) }
}

fn stepped(take comparison: Comparison) -> Comparison {
  comparison.step()
  comparison
}

spec fn has_ended(comparison: Comparison) -> Bool {
  comparison.is_over() and comparison.tick() >= commute.rush_ticks
}

// It also never runs on past its end.
spec fn is_true_replay(comparison: Comparison) -> Bool {
  identical(comparison, after(comparison.scenario(), comparison.tick()))
    and every tick in 0..comparison.tick() { not has_ended(after(comparison.scenario(), tick)) }
}

// So a rush has just one ending, whether it's watched, skipped through or run for the week.
pub proof fn ends_alike(a: Playback, b: Playback) {
  require identical(a.plan, b.plan) and a.round == b.round and a.is_over() and b.is_over()
  claim identical(a.comparison, b.comparison)
}

pub fn Playback.new(take plan: Plan, round: Size = 0) -> Playback {
  claim identical(result.plan, plan) and result.round == round and result.comparison.tick() == 0

  scenario = rounds.scenario_of(plan, round)
  routes = plan.ramps.map(ramp => ramp.route())
  Playback { plan, round, comparison: Comparison(scenario), routes }
}

pub fn Playback.day(self) -> Size { rounds.day_of(@round) }

pub fn Playback.rush(self) -> Rush { @comparison.scenario().rush }

// The clock runs through the rush even if nobody drives, so that an empty city can be built in.
pub fn Playback.is_over(self) -> Bool {
  @comparison.is_over() and @comparison.tick() >= commute.rush_ticks
}

pub fn Playback.is_catching_up(self) -> Bool { F64(@comparison.tick()) < @goal and not @is_over() }

// The moment to draw, in ticks. Until the rush is over, it's within the latest tick.
pub fn Playback.now(self) -> F64 { min(@goal, F64(@comparison.tick())) + @rested * 4.0 }

// Lets some seconds pass. The page calls this at every frame, with none if it's paused.
pub fn Playback.advance(edit self, seconds: F64, ticks_per_second: F64) {
  claim @round == old @round or (@round == old @round + 1 and @comparison.tick() == 0)

  if not @is_catching_up() { @goal += seconds * ticks_per_second }
  @catch_up()
  if @is_over() { @rested += seconds }
  if @rested > resting_seconds { @next_rush() }
}

// Goes some of the way to the moment that's to be shown.
pub fn Playback.catch_up(edit self) {
  for _ in 0..most_steps_at_once {
    if not @is_catching_up() { break }
    @step()
  }
}

fn Playback.step(edit self) {
  proved require not @is_over()

  if @comparison.tick() == @bookmarks.size * bookmark_ticks { @bookmarks.push(copy @comparison) }
  @comparison.step()
  @history.note(@comparison)
}

pub fn Playback.next_rush(edit self) {
  claim @round == old @round + 1 and @comparison.tick() == 0

  self = Playback(@plan, @round + 1)
}

pub fn Playback.seek(edit self, tick: Size) {
  claim @comparison.tick() <= tick and identical(@goal, F64(tick))

  if @bookmarks.last_where(mark => mark.tick() <= tick) is some(mark) { @comparison = mark }
  (@goal, @rested) = (F64(tick), 0.0)
}

pub fn Playback.skip_to_end(edit self) { @goal = end_of_time }

// Shows the same moment of the same rush, as it would have been under another plan.
pub fn Playback.replan(edit self, plan: Plan) {
  claim identical(@plan, plan) and @comparison.tick() == 0
  claim identical(@goal, if old @is_over() { end_of_time } else { old @goal })

  self = Playback { ..Playback(plan, @round), goal: if @is_over() { end_of_time } else { @goal } }
}

// The time of day at a tick, such as "5:42 pm".
pub fn clock(rush: Rush, tick: Size) -> Text {
  start = if rush == :morning { 6 * 60 + 30 } else { 16 * 60 + 30 }
  minute = (start + tick / ticks_per_minute) % (24 * 60)
  half = if minute < 12 * 60 { "am" } else { "pm" }
  "{(minute / 60 + 11) % 12 + 1}:{(minute % 60).zero_pad(2)} {half}"
}
