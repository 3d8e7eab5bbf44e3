# Meters on the Ramps

Does a red light on the entrance ramp really get you home sooner? Here are two copies of one city,
with one ring freeway and the very same trips. One has ramp meters and the other doesn't. Taillights
streak round the ring, queues glow amber, windows light up as people get home, and a band round each
neighborhood shows the minutes that it saves or loses. Evenings and mornings follow each other for
as long as you watch.

    stet run    # serves it at http://127.0.0.1:8080, for a browser that has WebGPU

- **Draw ramps, and paint homes, jobs and parks.** A longer ramp holds a longer queue. Each change
  replays the rush up to the moment that you were watching, and can be undone.
- **Set the traffic and the meters' target,** or start from one of five cities. In some, meters lose.
  A drawing that you leave for one of them stays under Cities as "My city". Only the latest is kept.
- **Set a wait limit,** and a meter opens right up when its first car has waited that long. Some
  cars will still wait longer.
- **Tap a ramp** to see what its meter is doing, switch it off or remove it. **Tap a block** to
  follow one driver through both cities, from rush to rush and through any edit. Scroll or pinch
  to zoom.
- **Or do it all by keyboard.** Tab to a picture, move its cursor with the arrow keys, and press
  Enter to use the tool. Plus and minus zoom. "How it works" lists the keys.
- **Drag the timeline,** or skip to the result.
- **Ask "When do meters help?"** to run your city at seven levels of traffic and seven targets.
- **Open "The whole week"** to run it through the first ten rushes, from Day 1 evening to Day 6
  morning, and see who comes out ahead. Pick a rush to watch it.
- **Press "Keep as before" there,** and the week tells you whether your later edits helped. Streets
  aren't timed here either, so a ramp that's removed costs nothing for the longer drive to the next.

Nothing in the code says that a jammed road carries fewer cars. It follows from drivers being slow
to start once they've stopped. This is a toy, and it exaggerates: real meters gain far less.
A rush is one roll of the dice, so even a tiny edit can move its result by several minutes.

## The wait limit gives way to the target

**The owner has decided that the wait limit never opens a meter into a road that's over its target,**
unless that meter's queue has reached the street. That's the rule in SPEC.md, and it makes the limit
weak. In Ringtown's week, a limit of 5 takes the longest wait from 24.7 min to 24.3, and a trip with
meters from 10.5 min to 11.0. **A limit can even lengthen the longest wait.** In Getaway Friday's
week, that's 46.0 min with the limit Off, and 52.3 with a limit of 5.

## The rules

These are proved, for any city and at every tick, which is a tenth of a minute. Each says where its
proof stops, and two gaps run through several of them:

- The proofs stop short of the page. That it hands them the right city, rush and edit, and shows
  their answers, is only tested.
- How many cars fill a ramp, and how long it takes to drive up to its light, are only tested.

The cars and the meters:

- **Every car is at home, on a ramp, on the freeway or at work.** Each is in just one of those
  places, the four counts add up to the number of trips, and no two cars share a spot on the freeway.
  (fleet.stet)
- **Every car drives its own trip.** It queues at its own entrance, gets on in the order that it
  came, and never backs up, breaks the speed limit or runs off the end of its merging lane. It only
  leaves at its exit, and never passes it. That it gets that far is only tested. (traffic.stet)
- **A meter never speeds up while traffic ahead is over its target, unless its own queue has reached
  the street.** With a queue in the street it does speed up, and otherwise it slows down whenever
  traffic is over the target, until it's at its fastest or slowest. (traffic.stet)
- **A meter whose first car has waited as long as the wait limit is at six cars a minute,** if the
  rule above lets it speed up. That wait leaves out the drive up to the light. At any other time, the
  meter adjusts as usual, however long anyone has waited. The size of that adjustment, and the reason
  that its card gives, are only tested. (meter.stet, traffic.stet)
- **No car runs a red light,** and a ramp admits cars no faster than its meter's rate. Each green
  lets just one car through. (traffic.stet)
- **No light stays red.** A meter's rate is never below one car a minute, and a red light gets nearer
  to green at every tick. The first car at a green light goes, unless a car is in its way. That the
  way clears is only tested. (meter.stet, traffic.stet)

A rush:

- **Comparisons use exactly the same trips.** The two cities have the same trips, ramps and clock,
  and each car sets out at the same tick in both. One has every meter that's switched on, and the
  other has none. With all of them off, the two are identical. With any on, that a driver has the
  same luck in both is only tested. (comparison.stet, traffic.stet)
- **The time spent is a stopwatch on each car,** which runs while it's on a ramp or the freeway. When
  times are added up, both cities count the same drivers. That the city's average takes in everyone
  who has set out is only tested, and so are each neighborhood's share and the part that's spent
  waiting. (comparison.stet)
- **A rush is made from the city as it's drawn.** It has that city's ramps, switches, target and
  wait limit, and its own day's luck. Each trip joins a block of homes to a block of jobs, by those
  blocks' ramps. That those are the nearest ramps is only tested, and so are each ramp's side, how
  many drive, when they leave, and that rushes really differ. (commute.stet)
- **A rush has just one ending.** However it's paused, dragged through or skipped, the same rush of
  the same city ends with every car's times the same. (playback.stet)
- **An edit changes only what it's aimed at.** Drawing a ramp adds that ramp with its meter on, if
  there's room. Removing one takes just that one, a switch changes just its own meter, and a stroke
  of paint just its own blocks. Which ramp or blocks a stroke means is only tested. (plan.stet,
  sketch.stet)
- **An edit or a drag through time stays in the same rush of the same day,** and what's played is
  always the city as it was last edited. That the replay ends at the same moment is only tested.
  (playback.stet)
- **The card of a driver who's followed stays with that person.** In any rush and city it has their
  name, and shows a trip of theirs whenever they have one. That a trip is labeled with the right
  person is only tested, and so are the rest of the card and the circles in the picture.
  (closeup.stet)
- **The timeline always goes past the latest minute that's been played.** That a drag or a key then
  takes the rush there, and so on to its end, is only tested. (page/charts.stet)
- **Once everyone in a city has arrived, it has no car to draw.** (draw/cars.stet)

The study and the week:

- **Each trial of the study keeps to one rush of one day,** and has no result until every driver has
  arrived. That it changes just one setting, and that its minutes are those drivers' times, are only
  tested. (study.stet, report.stet)
- **The week is the first ten rushes, each played to its end.** Each row has the figures that
  watching that rush would end with. There are no totals until all ten are over, and then the city's,
  each neighborhood's and each person's add up those ten. Wins and losses are counted before
  rounding, nobody loses more than the person who's named, and no wait is longer than the one that's
  given as the longest. That each person's trip is recorded with the right time, wait, job and ramp
  is only tested, and so is how ties go. (week.stet, summary.stet)
- **Before and after counts exactly the same people on both sides.** Going by the trips that the two
  weeks recorded, they're just those who take the freeway to the same job in both cities, in every
  rush. Each is counted once, and both sides add up their own trips. "Quicker" or "Slower" means at
  least nine rushes of the ten, "No change" means that all ten are equal, and there's no verdict if
  nobody counts. (change.stet)

The proofs don't rule out an error that stops the rush, or a rush that never ends. Some conditions,
such as that there's a car to move, are checked as the page runs.

These are only tested, too:

- How drivers merge and change lanes, that every rush ends, and that the next doesn't begin by itself
  until then.
- That traffic behaves the same all round the ring, and that painting a block moves only its own jobs.
- That a jam carries fewer cars, and that meters save minutes in heavy traffic but not in light.
- That with the wait limit Off, every trip of the ready-made cities' weeks is what it was before
  there was a limit.
- That a limit changes nobody's trip, nothing in the city with no meters, and nothing at all until
  some car has waited that long. Tests run rushes with it and without, and compare them at every tick.
- That a city outlasts a reload, that a drawing is set aside as "My city", and that a pick which is
  undone costs no drawing. A city that was saved without a limit still opens.
- That looking at the week changes neither the city nor the moment, and that the before outlasts
  edits, Undo, Cities and reloads, and is shared by tabs.
- That a double click or tap on anything that closes does just what one does.
- That a slider which isn't held shows the city's setting.
- That the card hides no figure, that dialogs open at their titles, and that the week and both
  cities' minutes fit a phone.
- The keyboard: that its cursor reaches every block and ramp and stays in sight, and that Enter does
  what a tap does. Its line of text is marked for screen readers, but hasn't been tried with one.
- All that the page shows of the figures: the bands, the charts, the bars and the words.
- The picture. Tests look in it for blocks, cars, queues, lights, bands and the drawing tools' marks.
  They use a software GPU, so the frame rate on a real one hasn't been measured.

## What was decided

- The ring is one way, clockwise. Drivers get on and off by the ramp whose foot is nearest.
- An exit is four cells before its ramp's entrance, and a car takes it from whichever lane it's in.
- A trip is timed from the foot of the ramp to the exit, since the streets take as long in both
  cities. A car whose queue has backed up into the street counts as on its ramp.
- Someone who lives and works by the same ramp doesn't use the freeway, and isn't counted.
- A person has the same job every day, and leaves at another time. Painting a block only changes
  the trips of those who live or work there, before or after. Changing a meter changes nobody's.
- A person belongs to a block, and is the same person in every city. They aren't driving if that
  block has no homes, the traffic is set too low to include them, or there are no jobs or no ramps.
  Their block is circled even then.
- Minutes go to the neighborhood where a driver lives. While a rush is on, they include trips that
  aren't over, or a city would look better for being stuck.
- The timeline has 150 minutes, and grows by half an hour whenever a rush reaches its right end. So
  the end of a long rush takes more than one drag or press of End.
- The flow chart has one scale for both cities, which grows if a minute wouldn't fit.
- The rush waits while the study or the week is open.
- Every dialog opens at its title. Escape closes it, and Tab reaches "Done".
- **For 0.8 seconds after a click or a tap closes something, any press within 40 pixels of it is
  ignored,** as the rest of a double click. That goes for a dialog, the menu, a card, and any button
  that goes away when it's pressed. Presses that are later or further off work as usual, as do keys.
- A slider changes the city when it's let go. If the touch is canceled instead, it goes back to the
  city's own setting, and there's nothing to undo.
- The browser keeps the city on the screen, "My city" and the before, and all its tabs share them.
  Undo goes back 100 steps, but not past a reload or a change in another tab.
- A city is a drawing unless one ready-made city has both its blocks and its ramps, whatever the
  switches and sliders say. Any pick from Cities sets a drawing aside whole, so picking "My city"
  trades the two.
- Undoing a pick puts both the screen and "My city" back as they were just before it, even if there
  was no "My city" then, and Redo makes both as they were just after it. Undoing anything else
  leaves "My city" alone.
- Both pictures share one cursor, which shows while either has the keyboard's focus. A click hides
  it, and Enter then only brings it back. Its steps are finer when the view is zoomed in.
- A ramp that the keyboard has begun is dropped by Escape, and also by a click, by picking a tool or
  by leaving the picture.
- A card has a strip of its own above the controls. The cities shrink a little while it's open, except
  on a phone, where they scroll behind it.
- On a phone, both cities' minutes a trip are at the top of the page, and the pictures still scroll.

The wait limit:

- It's Off, at the slider's left end, or 1 to 15 whole minutes. It serves every meter that's on.
- At each tick, a meter whose first car has waited that long goes straight to six cars a minute.
  The wait leaves out the drive up to the light. Otherwise it adjusts as usual, from the rate that it
  has reached.
- While traffic ahead is over the target and the queue isn't in the street, the limit does nothing.
  The meter slows as usual, even from its top rate, and its card says that it's holding back.
- A card gives the first car's wait as its reason just while the limit has that meter at its top rate.
- With the limit Off, every figure is what it was before there was a limit.
- It changes nobody's trip, and nothing in the city with no meters.
- It makes no difference to a rush until some car has waited that long.
- It belongs to the city, like the target. It's Off in the ready-made cities, and in any that was
  saved without one.

In the week:

- Every figure is what watching those ten rushes to their ends would give. Looking at it changes
  neither the city nor the moment. Picking a rush plays it, even if the page was paused.
- Wins and losses are counted before rounding, so a rush that reads "no change" can still be a win.
- Of people who lose equally, it names the one whose block comes first, from the lake outward and
  clockwise from Northgate, and then the first in that block. Of equal waits, it gives the one in the
  earliest rush, and then that of the driver who set out first.
- A wait "with meters" is any wait in that city, even on a ramp whose meter is switched off.
- Before and after counts exactly the same people on both sides: those who take the freeway in both
  cities, between the same home and job blocks. Everyone else still drives.
- It judges by their minutes with meters: "Quicker" or "Slower" if at least nine rushes are, "No
  change" if all ten are exactly equal, and otherwise "Too close to call". With nobody to count,
  there's no verdict.
- Only "Keep as before" and "Forget" change the before. "Go back to before" is a pick, as from
  Cities, and leaves the week open. If that city is already on the screen it does nothing, so
  "My city" stays.

## The code

It's all in site/src. The rules are in whole numbers: start with fleet.stet, meter.stet,
driving.stet, traffic.stet and comparison.stet. plan.stet is the city as it's drawn, commute.stet
turns that into trips, and playback.stet runs them. draw/ has the shaders, from scene.stet down, and
page/ has the controls, with the frame loop in stage.stet. sketch.stet is what a stroke does, and
cursor.stet is how the keyboard makes one. week.stet holds ten rushes, summary.stet adds them up, and
change.stet compares two weeks. page/weeks.stet runs them, and keeps the two that are in use.
page/double_click.stet stops a double click from reaching what its first half uncovered.

The page uses Stet's look, icons, dialogs, menus, toasts, tooltips, shortcuts, gestures and undo,
and extra/data_table for the week's tables. The study's results are bar charts, so they don't use
that. It leaves extra/zoomable, which scales markup, where the two cities need one camera that redraws
both sharply, and extra/panes, since the two have to be the same size. It also leaves the
gestures' `Taps`, which only knows a double tap once the finger has lifted, too late for a slider.
