# Meters on the Ramps

Does a red light on the entrance ramp really get you home sooner? Here are two copies of one city,
with one ring freeway and the very same trips. One has ramp meters and the other doesn't. Taillights
streak round the ring, queues glow amber, windows light up as people get home, and a band round each
neighborhood shows the minutes that it saves or loses. Evenings and mornings follow each other for
as long as you watch.

    stet run    # serves it at http://127.0.0.1:8080, for a browser that has WebGPU

- **Draw ramps, and paint homes, jobs and parks.** A longer ramp holds a longer queue. Each change
  replays the rush up to the moment that you were watching, and can be undone.
- **Set the traffic and the meters' target,** or start from one of five cities. In some, meters lose.
- **Tap a ramp** to see what its meter is doing, switch it off or remove it. **Tap a block** to
  follow one driver through both cities. Scroll or pinch to zoom.
- **Drag the timeline,** or skip to the result.
- **Ask "When do meters help?"** to run your city at seven levels of traffic and seven targets.

Nothing in the code says that a jammed road carries fewer cars. It follows from drivers being slow
to start once they've stopped. This is a toy, and it exaggerates: real meters gain far less.

## The rules

These are proved, for any city and at every tick:

- **Every car is at home, on a ramp, on the freeway or at work.** Each is in just one of those
  places, the four counts add up to the number of trips, and no two cars share a spot on the freeway.
  A ramp lets its cars on in the order that they came. (fleet.stet)
- **A meter never speeds up while traffic ahead is over its target, unless its own queue has reached
  the street.** With a queue in the street it does speed up, and otherwise it slows down whenever
  traffic is over the target, until it's at its limit. (traffic.stet)
- **No light stays red.** A meter's rate is never below one car a minute, a red light gets nearer to
  green at every tick, and each green is good for one car. (meter.stet) That cars on a ramp obey
  their light is only tested.
- **Comparisons use exactly the same trips.** The two cities have the same trips, ramps and clock,
  and each car sets out at the same tick in both. One has every meter that's switched on, and the
  other has none. (comparison.stet, traffic.stet)

These are only tested:

- How drivers merge and change lanes, that they leave at their own exits, and that every rush ends.
- That a jam carries fewer cars, and that meters save minutes in heavy traffic but not in light.
- Turning a drawn city into trips, and a ramp's length into the number of cars that it holds.
- The minutes, the bands, the charts and the words on the page.
- The picture. Tests look in it for blocks, cars, queues, lights, bands and the drawing tools' marks.
  They use a software GPU, so the frame rate on a real one hasn't been measured.

## What was decided

- The ring is one way, clockwise. Drivers get on and off by the ramp whose foot is nearest.
- A trip is timed from the foot of the ramp to the exit, since the streets take as long in both
  cities. A car whose queue has backed up into the street counts as on its ramp.
- Someone who lives and works by the same ramp doesn't use the freeway, and isn't counted.
- A person has the same job every day, and leaves at another time. Jobs are dealt from all the
  blocks of jobs, so adding or removing even one of those gives nearly everyone a new job. The two
  cities still have the same trips as each other, but not the ones that they had before that edit.
  Turning a park into homes, or changing a meter, leaves everyone else's trip as it was.
- Minutes go to the neighborhood where a driver lives. While a rush is on, they include trips that
  aren't over, or a city would look better for being stuck.
- A city isn't saved when the page is closed.

## The code

It's all in site/src. The rules are in whole numbers: start with fleet.stet, meter.stet,
driving.stet, traffic.stet and comparison.stet. plan.stet is the city as it's drawn, commute.stet
turns that into trips, and playback.stet runs them. draw/ has the shaders, from scene.stet down, and
page/ has the controls, with the frame loop in stage.stet.

The page uses Stet's look, icons, dialogs, menus, toasts, tooltips, shortcuts, gestures and undo. It
leaves extra/zoomable, which scales markup, where the two cities need one camera that redraws both
sharply. It leaves extra/panes, since the cities have to stay the same size, and extra/data_table,
since the study's results are bar charts and there's no table.
