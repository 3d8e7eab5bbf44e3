// A record of each minute of a rush, for the charts.
import ./comparison { Comparison, Twin }
import ./ring
import ./traffic { Traffic }

// `flow` is how many cars passed the average point of the ring in that minute.
pub data Sample { on_the_way: Size = 0, on_freeway: Size = 0, odometer: Size = 0, flow: F64 = 0.0 }

pub type History { metered: List<Sample> = [Sample {}], unmetered: List<Sample> = [Sample {}] }

pub fn History.new() -> History { History {} }

// Sample number n is from n minutes into the rush.
pub fn History.samples(self, twin: Twin) -> [Sample] {
  if twin == :metered { @metered } else { @unmetered }
}

pub fn History.minutes(self) -> Int { @metered.size - 1 }

// Call this after every tick. A minute that's played again is the same, so it's only noted once.
pub fn History.note(edit self, comparison: Comparison) {
  if comparison.tick() != @metered.size * ring.ticks_per_minute { return }
  add_sample(edit @metered, comparison.metered)
  add_sample(edit @unmetered, comparison.unmetered)
}

fn add_sample(edit samples: List<Sample>, traffic: Traffic) {
  driven = traffic.odometer - samples[samples.size - 1].odometer
  census = traffic.fleet.census()
  samples.push(Sample {
    on_the_way: census.on_ramps + census.on_freeway,
    on_freeway: census.on_freeway,
    odometer: traffic.odometer,
    flow: F64(driven) / F64(ring.cell_count),
  })
}
