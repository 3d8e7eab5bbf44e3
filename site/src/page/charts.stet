// The two charts of a rush. Each is drawn in a box of 100 by 100 that's stretched to fit.
import ../comparison { Twin }
import ../history { History, Sample }
import ../playback { clock }
import ../report { Report }
import ../ring { ticks_per_minute }
import ./stage

// How many cars are on their way at each minute. The gap between the curves is the time saved, and
// the chart is also a slider that picks the moment to show.
pub view Timeline(history: History, report: Report) {
  live minutes = minutes_to_show(history.minutes())
  live most = max(200, peak(history, sample => F64(sample.on_the_way)).to_int_clamped())
  live minute = report.tick / ticks_per_minute

  <figure class="timeline">
    <figcaption>"Cars on their way" <span>"drag to any time"</span></figcaption>
    <div class="plot">
      <svg viewBox="0 0 100 100" preserveAspectRatio="none" aria-hidden="true">
        for twin in Twin.all {
          <polygon class={twin.name} points={area(history.samples(twin), @minutes, @most)}/>
        }
      </svg>
      <input
        type="range"
        aria-label="Time"
        aria-valuetext={clock(report.rush(), report.tick)}
        min="0"
        max={@minutes}
        value={@minute}
        on.input={stage.ask(:seek(value * ticks_per_minute))}
      />
      <span class="top">{@most.with_commas()}</span>
    </div>
    <div class="axis">
      for part in 0..=2 {
        <span>{clock(report.rush(), @minutes * ticks_per_minute * part / 2)}</span>
      }
    </div>
  </figure>
}

// Nobody knows when a rush ends until it's been played that far, so the timeline grows as it goes.
fn minutes_to_show(played: Int) -> Int {
  // There's always somewhere further to go.
  claim result > played

  max(150, (played / 30 + 1) * 30)
}

fn peak(history: History, height: fn(Sample) -> F64) -> F64 {
  var most = 0.0
  for twin in Twin.all {
    for sample in history.samples(twin) { most = max(most, height(sample)) }
  }

  most
}

fn area(samples: [Sample], minutes: Int, most: Int) -> Text {
  var points = ""
  for minute, sample in samples {
    points.add("{percent(F64(minute), F64(minutes))},{height(F64(sample.on_the_way), F64(most))} ")
  }

  points + "{percent(F64(samples.size - 1), F64(minutes))},100"
}

// The figures at the flow chart's right edge and at its top.
data Scale { cars: F64, flow: F64 }

// It has room for a usual rush, and grows by round numbers to hold both cities' worst.
fn Scale.of(history: History) -> Scale {
  Scale {
    cars: max(750.0, round_past(peak(history, sample => F64(sample.on_freeway)), 50.0)),
    flow: max(17.0, round_past(peak(history, sample => sample.flow), 1.0)),
  }
}

fn round_past(figure: F64, step: F64) -> F64 { ((figure / step).floor() + 1.0) * step }

// What the road carries against how full it is, with a dot for each minute so far. Past the top of
// the hump, each car that's let on makes the road carry fewer.
pub view FlowChart(history: History, report: Report) {
  live minute = min(report.tick / ticks_per_minute, history.minutes())
  live scale = Scale.of(history)

  <figure class="flow-chart">
    <figcaption>"Cars passing a minute"</figcaption>
    <div class="plot">
      <svg
        viewBox="0 0 100 100"
        preserveAspectRatio="none"
        role="img"
        aria-label="The flow of cars rises as the freeway fills, and then falls as it jams."
      >
        for twin in Twin.all {
          <path class="dots {twin.name}" d={dots(history.samples(twin)[..@minute], @scale)}/>
          <path class="latest {twin.name}" d={dots([history.samples(twin)[@minute]], @scale)}/>
        }
      </svg>
      <span class="top">{@scale.flow.to_fixed(0)}</span>
    </div>
    <div class="axis"><span>"empty road"</span><span>"jammed"</span></div>
  </figure>
}

// A dot is a line with no length, which stays round however the chart is stretched.
fn dots(samples: [Sample], scale: Scale) -> Text {
  samples
    .map(
      sample => "M{percent(F64(sample.on_freeway), scale.cars)} {height(sample.flow, scale.flow)}h0"
    )
    .join("")
}

fn percent(part: F64, whole: F64) -> Text { (100.0 * part / whole).to_fixed(1) }

fn height(part: F64, whole: F64) -> Text { percent(whole - part, whole) }

expect area([Sample {}, Sample { on_the_way: 50 }], 10, 200) == "0.0,100.0 10.0,75.0 10.0,100"
expect dots([Sample { on_freeway: 150, flow: 8.5 }], Scale.of(History())) == "M20.0 50.0h0"
