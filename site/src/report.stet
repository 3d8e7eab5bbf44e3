// The figures that the page shows for one moment of a rush, and the verdict on them.
import ./commute
import ./comparison { Comparison, Tally, Twin }
import ./fleet { Census, Rush }
import ./layout
import ./minutes
import ./playback { Playback }
import ./rounds

// A driver belongs to the neighborhood that they live in, whichever way they're going.
pub data Report {
  round: Size,
  tick: Size,
  is_over: Bool,
  trips: Size,
  city: Tally,
  neighborhoods: List<Tally>,
  metered: Census,
  unmetered: Census,
}

pub fn Report.of(playback: Playback) -> Report {
  claim every twin: Twin {
    result.census(twin) == playback.comparison.traffic(twin).fleet.census()
  }

  // Its round is all that it takes to run this very rush again, as the study does.
  claim result.round == playback.round
  claim playback.comparison.scenario()
    == commute.scenario_for(playback.plan, result.rush(), u32.wrap(result.day()))

  comparison = playback.comparison
  Report {
    round: playback.round,
    tick: comparison.tick(),
    is_over: playback.is_over(),
    trips: comparison.scenario().trips.size,
    city: comparison.tally(_ => true),
    neighborhoods: List.filled_by(layout.neighborhoods.size, k => residents_of(comparison, k)),
    metered: comparison.metered.fleet.census(),
    unmetered: comparison.unmetered.fleet.census(),
  }
}

fn residents_of(comparison: Comparison, neighborhood: Size) -> Tally {
  trips = comparison.scenario().trips
  comparison.tally(car => layout.blocks[trips[car].person.home].neighborhood == neighborhood)
}

pub fn Report.rush(self) -> Rush { rounds.rush_of(@round) }

pub fn Report.day(self) -> Size { rounds.day_of(@round) }

pub fn Report.census(self, twin: Twin) -> Census {
  if twin == :metered { @metered } else { @unmetered }
}

// The answer to the commuter's question, in a sentence.
pub fn Report.verdict(self) -> Text {
  if @trips == 0 {
    return "Nobody takes the freeway yet. Paint homes and jobs, and draw a ramp near each."
  }

  if @city.drivers == 0 { return "The rush is about to begin." }

  saved = @city.minutes_saved()
  (amount, goal) =
    (minutes.words(saved.abs()), if @rush() == :evening { "home" } else { "to work" })
  if minutes.is_too_small_to_show(saved) {
    return if @is_over {
      "Meters made no difference."
    } else {
      "So far, meters make no difference."
    }
  }

  wait = minutes.words(@city.minutes_waiting(:metered))
  if @is_over {
    when = if saved > 0.0 { "sooner" } else { "later" }
    return "With meters, the average driver waited {wait} on a ramp and got {goal} {amount} {when}."
  }

  verb = if saved > 0.0 { "saved" } else { "lost" }
  "So far, the average driver has waited {wait} on a ramp and {verb} {amount} overall."
}
