# Meters on the Ramps

Does a red light on the entrance ramp really get you home sooner? This web page lets a commuter find
out. It runs two copies of one city side by side, each with a ring freeway and the very same trips,
and only one of them has ramp meters. You can draw ramps, paint homes and jobs, set the meters, and
see who saves time and who loses it.

Nothing in the code says that a jammed road carries fewer cars. That follows from drivers being slow
to start once they've stopped. The page is a toy, and real meters gain far less. A rush is also one
roll of the dice, so even a tiny edit can move its result by several minutes.

## Run it

You need Stet, Node 22.15 or later, and a browser that has WebGPU. Run this in the project's folder:

    stet run

1. Open http://127.0.0.1:8080. A first visit shows Ringtown at 5:20 pm on Day 1, with the rush under
   way. If you've changed the city before, pick "Ringtown" under "Cities" and reload.
2. Before that rush ends, press "Skip to the result", which is the button to the right of "4×". The
   clock stops at 6:36 pm. A trip took **22.7** minutes with no meters and **10.2** with them, and
   the top of the page says:

   > With meters, the average driver waited 3.2 min on a ramp and got home 12.5 min sooner.

3. Press "The whole week". Over ten rushes, a trip takes **25.0** minutes with no meters and
   **10.5** with them, and it says "Meters save time in 10 of 10 rushes."

From there, try the other four cities, in some of which meters lose. Tap a ramp to read its meter,
switch it off or remove it, or tap a block to follow a driver. Scroll or pinch to zoom. "How it
works" lists the keys.

## The rules, and what is proved

A rule that's marked **Proved** holds for any city and at every tick, which is a tenth of a minute.
The file beside it has its claims. **Everything else is only tested.** To check both kinds, run
`stet prove --thorough` and then `stet test --thorough --scripts`. The proofs have these limits:

- They stop short of the page. That it hands them the right city, rush and edit, and shows their
  answers in its words, charts and pictures, is only tested.
- They take as given how many cars fill a ramp, and how long it takes to drive up to its light.
- They don't rule out an error that stops a rush, or a rush that never ends. Some conditions, such
  as that there's a car to move, are checked as the page runs.

### Cars

- **Proved:** Every car is in just one place: at home, on a ramp, on the freeway or at work. The
  four counts add up to the number of trips, and no two cars share a spot on the freeway.
  (fleet.stet)
- **Proved:** A car queues at its own entrance and gets on in the order that it came. It never backs
  up, breaks the speed limit or runs off the end of its merging lane. It leaves only at its exit,
  and never passes it. (traffic.stet)
- **Proved:** Once everyone in a city has arrived, it has no car to draw. (draw/cars.stet)
- The ring runs clockwise, and traffic behaves the same all round it. An exit is four cells before
  its ramp's entrance, and a car takes it from any lane.
- A longer ramp holds a longer queue. A car that's queued in the street counts as on its ramp.
- Drivers merge and change lanes, and all of them arrive. A jam carries fewer cars than a full,
  moving road, so meters save minutes in heavy traffic but not in light.

### Meters

- **Proved:** A meter never speeds up while traffic ahead is over its target, unless its own queue
  has reached the street. With a queue in the street it does speed up, and otherwise it slows
  whenever traffic is over the target, until it's at its fastest or slowest. (traffic.stet)
- **Proved:** No car runs a red light. Each green lets just one car through, and a ramp admits cars
  no faster than its meter's rate. (traffic.stet)
- **Proved:** No light stays red, since a rate is never below one car a minute and a red light gets
  nearer to green at every tick. The first car at a green light goes, unless a car is in its way.
  (meter.stet, traffic.stet)

### The wait limit

- The limit is Off, at its slider's left end, or 1 to 15 whole minutes. It belongs to the city, and
  serves every meter that's on. It's Off in the ready-made cities, and in any saved without one.
- **Proved:** A meter whose first car has waited as long as the limit is at six cars a minute,
  unless traffic is over its target and its queue isn't in the street. The wait leaves out the drive
  up to the light. At any other time the meter adjusts as usual from the rate that it has reached,
  by an amount that's only tested. (meter.stet, traffic.stet)
- A ramp's card gives that wait as its reason just while the limit has the meter at its top rate.
  While the target overrules the limit, the card says that the meter is holding back.
- The limit changes nothing in the city with no meters, and nothing until a car has waited that
  long.
- Some cars still wait longer than the limit, and a limit can even lengthen the longest wait. In
  Getaway Friday's week, that's 46.0 min with the limit Off and 52.3 with a limit of 5.

### People and their trips

- **Proved:** A rush has its city's ramps, switches, target and wait limit, and its own day's luck.
  Each trip joins a block of homes to a block of jobs, by those blocks' ramps. (commute.stet)
- **Proved:** Comparisons use exactly the same trips. The two cities have the same ramps and clock,
  and each car sets out at the same tick in both. One has every meter that's switched on, and the
  other has none. With all of them off, the two are identical. With any on, that a driver has the
  same luck in both is only tested. (comparison.stet, traffic.stet)
- **Proved:** A trip is timed while its car is on a ramp or the freeway, and both cities' totals
  count the same drivers. (comparison.stet)
- Streets aren't timed, so a removed ramp costs nothing for the longer drive to the next.
- An average takes in everyone who has set out, even if they haven't arrived. Minutes go to the
  neighborhood where a driver lives.
- A block's ramp is the one whose foot is nearest. Someone who lives and works by the same ramp
  doesn't use the freeway, and isn't counted.
- A person belongs to a block, and is the same person in every city. They have the same job every
  day, and leave at a different time. They don't drive if their block has no homes, the traffic is
  set too low to include them, or there are no jobs or no ramps.
- Painting a block changes only the trips of those who live or work there, before or after. No
  switch, target or wait limit changes who drives where, or when they leave.

### Watching a rush

- **Proved:** However it's paused, dragged through or skipped, the same rush of the same city ends
  with every car's times the same. (playback.stet)
- **Proved:** An edit or a drag through time stays in the same rush, and what's played is always the
  city as it was last edited. (playback.stet)
- An edit replays the rush up to the moment that you were watching, or to its end if it was over.
- Evenings and mornings take turns, and the next doesn't begin by itself until everyone has arrived.
- **Proved:** The timeline always goes past the latest minute that's been played. (page/charts.stet)
- The timeline has 150 minutes, and grows by half an hour whenever a rush reaches its right end. So
  the end of a long rush takes more than one drag or press of End.
- The flow chart has one scale for both cities, which grows if a minute wouldn't fit.
- **Proved:** A followed driver's card has their name in any rush and city, and shows a trip of
  theirs whenever they have one. That trips are labeled with the right person is only tested.
  (closeup.stet)
- A followed driver's block is circled, even when they aren't driving.

### Editing and saving

- **Proved:** An edit changes only what it's aimed at. Drawing a ramp adds it with its meter on, if
  there's room. Removing one takes just that one, a switch changes just its own meter, and paint
  just its own blocks. Which ramp or blocks a stroke means is only tested. (plan.stet, sketch.stet)
- The browser keeps the city on the screen, "My city" and the before, and all its tabs share them.
- A city is a drawing unless one ready-made city has both its blocks and its ramps, whatever the
  switches and sliders say. Any pick from Cities sets a drawing aside whole as "My city", in place
  of the last. So picking "My city" trades the two.
- Undo goes back 100 steps, but not past a reload or another tab's change to the city or "My city".
  Undoing a pick puts both of those back as they were, even if there was no "My city", and Redo
  makes both as they were after it. Undoing anything else leaves "My city" alone.

### The study and the week

- "When do meters help?" opens the study, which runs the rush on the screen at seven levels of
  traffic and seven targets. Each trial changes just one setting, and picking it gives the city that
  setting.
- **Proved:** A trial keeps to one rush of one day, and has no result until everyone has arrived.
  (study.stet, report.stet)
- **Proved:** The week is the ten rushes from Day 1 evening to Day 6 morning, and each row has the
  figures that watching its rush would end with. There are no totals until all ten are over, and
  then the city's, each neighborhood's and each person's add up those ten. (week.stet, summary.stet)
- **Proved:** Wins and losses are counted before rounding, so a rush that reads "no change" can be a
  win. Nobody loses more than the person who's named, and no wait is longer than the one that's
  given. That each trip is recorded with the right time, wait, job and ramp is only tested.
  (summary.stet)
- Of people who lose equally, the week names the one whose block comes first, from the lake outward
  and clockwise from Northgate, and then the first in that block. Of equal waits, it gives the one
  in the earliest rush, and then that of the driver who set out first.
- A wait "with meters" is any wait in that city, even on a ramp whose meter is off.
- Looking at the week changes neither the city nor the moment. Picking a rush plays it, even if the
  page was paused.

### Before and after

- "Keep as before", in the week, keeps a city to compare your later edits with. Only that and
  "Forget" change the before.
- **Proved:** Both weeks count exactly the same people, once each, and add up their own trips. Going
  by the trips that were recorded, they're just those who take the freeway to the same job in both
  cities, in every rush. (change.stet)
- The people who don't count still drive.
- **Proved:** By the minutes with meters of those who count, an edit is "Quicker" or "Slower" if at
  least nine rushes are, "No change" if all ten are equal, and otherwise "Too close to call". If
  nobody counts, there's no judgment. (change.stet)
- "Go back to before" is a pick, as from Cities, and leaves the week open. If that city is already
  on the screen, it does nothing.

### The controls

- Every dialog opens at its title. Escape closes it, and Tab reaches "Done". The rush waits while
  the study or the week is open, and goes on behind "How it works".
- For 0.8 seconds after a click or a tap closes something, any press within 40 pixels of it is
  ignored, as the rest of a double click. That goes for a dialog, the menu, a card, and any button
  that goes away when it's pressed. Keys work as usual.
- A slider changes the city when it's let go, even by a swipe that scrolls the page. A canceled
  touch changes nothing, and a slider that isn't held shows the city's setting.
- Tab reaches each picture, and both share one cursor, which shows while either has the focus. The
  arrow keys take it to every block and ramp, in finer steps when zoomed in, and it stays in sight.
  Enter does what a tap does. A click hides the cursor, and Enter then only brings it back.
- A ramp that the keyboard has begun is dropped by Escape, a click, picking a tool or leaving the
  picture.
- A card has its own strip above the controls, and hides no figure. The cities shrink a little while
  it's open, except on a phone, where they scroll behind it.
- On a phone, the week fits the screen, both cities' minutes a trip are at the top of the page, and
  the pictures scroll.

The tests draw with a software GPU, so the frame rate on a real one hasn't been measured. Touch has
only been emulated, and the cursor's line of text is marked for screen readers but hasn't been tried
with one.

## Known faults

- While the timeline is dragged, its line is a move behind, and a move back can be ignored.
- On a touch screen 320, 360 or 667 px wide, the page scrolls sideways.
- On a touch screen at 1024 by 768, the timeline is only 95 px wide.
- A tap on the outer edge of a meter's light can follow a driver.
- The second half of a double click on "Keep as before" can land on "Forget".

## The code

It's all in site/src. The rules of the road are in whole numbers, and begin with fleet.stet,
meter.stet, driving.stet, traffic.stet and comparison.stet. plan.stet is the city as it's drawn,
which sketch.stet and cursor.stet edit. commute.stet turns it into trips, rounds.stet numbers the
rushes, playback.stet runs them, and minutes.stet words their times. week.stet holds ten rushes,
summary.stet adds them up, and change.stet compares two weeks.

draw/ has the shaders, from scene.stet down. page/ has the controls, with the frame loop in
stage.stet, and Undo and saving in editor.stet. Each file's tests are beside it. They share the
cities in samples.tests, and viewer/ has their helpers for working and reading the page.

The page uses Stet's look, icons, dialogs, menus, toasts, tooltips, shortcuts, gestures and undo,
and extra/data_table for the week's tables. The study's results are bar charts, so they don't use
that. It leaves extra/zoomable, which scales markup, since the two cities need one camera that
redraws both sharply, and extra/panes, since the two have to be the same size. It also leaves the
gestures' `Taps`, which only knows a double tap once the finger has lifted, too late for a slider.
