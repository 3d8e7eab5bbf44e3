# Reviews

## 2027-01-09, of 8f26b8b (the wait limit)

Tried in headless Chromium, by mouse, keyboard and emulated touch, from 320 to 1280 px wide: the
sliders and the timeline, Undo, Cities, the before, reloads, two tabs, full storage, shortcuts behind
each dialog, and a rush picked from the week. A ten-hour rush of 3,636 drivers ran its week in 7 s
and its study in 11 s. Outside the browser, 300 random cities each played a rush to its end, with the
meter's rule and the wait limit checked at every tick. No figure was wrong, and nothing panicked.
Not tried: a real phone, a real GPU or a screen reader.

### Bugs, worst first

1. **An interrupted touch leaves a slider showing a setting that the city doesn't have.**
   - Input: a fresh browser with a touch screen, at 390 by 750. Drag "Wait limit" to 9 min, and have
     the touch canceled before the finger lifts, as a call or a system gesture can. In a test, that's
     `finger_down`, `finger_move` and `cancel_touch`.
   - Right: the slider goes back to "Off", or the city gets a limit of 9. Either way, the figures
     are for the setting that's shown.
   - Seen: it goes on reading "9 min" while the limit is Off, with no warning. The week gives Off's
     10.5 min a trip and longest wait of 24.7, so the limit seems to do nothing. "Traffic" sticks
     too: left at "140% of usual", it still read that after picking "A quiet Sunday", which is 65%.

2. **While paused, the timeline can't reach the later part of a long rush.**
   - Input: open the page, pause, and pick "Getaway Friday". Drag the timeline to its right end, or
     press End on it, and try to go further.
   - Right: any moment up to the rush's end at 7:58 pm can be reached. Its caption says "drag to any
     time".
   - Seen: it stops at 7:00 pm, with 884 cars still on their way in the city with no meters. Right
     and End do nothing more. The rest only opens up after playing on or skipping to the result.
     "One office park", which ends at 7:47 pm, does the same.

3. **While the timeline is dragged, its line is a move behind, and a move back is ignored.**
   - Input: pause at 5:20 pm. Press the mouse on the timeline at 6:10 pm, and hold it. Or drag a
     minute at a time to 5:30 pm, go back to 5:29, and let go.
   - Right: the line is under the pointer, at the clock's time, and the drag ends at 5:29 pm.
   - Seen: the clock and the cities go to 6:10 pm, but the line stays at 5:20 until the button is let
     go. The drag ends at 5:30 pm. The line trails a finger in the same way.

4. **On some phones, controls are off the right of the screen.**
   - Input: a touch screen at 667 by 375, 360 by 740 or 320 by 740. In a test, call
     `add_touch_screen` first, since 667 and 360 both fit with a mouse.
   - Right: every control is within the screen's width, as at 390.
   - Seen: the page scrolls sideways. At 667, "Skip to the result" is wholly off the screen. At 360,
     a third of Redo is, and at 320 all of it.

### For the owner to decide

README.md allows each of these, but they could hurt someone.

- **Should "Go back to before" replace "My city"?** Draw a city, pick Ringtown so that the drawing
  becomes "My city", and reload. Keep Ringtown as before, draw one ramp, and press "Go back to
  before". "My city" is now Ringtown with that ramp. The drawing is gone, with no warning, and Undo
  can't bring it back.
- **Should undoing a pick of "My city" put "My city" back too?** With a drawing in "My city" from an
  earlier visit, paint one block of Ringtown, pick "My city", and press Undo. The screen and "My
  city" now both have the painted Ringtown. Only Redo has the drawing, and a reload or an edit loses
  it for good.
- **Should the guide say that a wait limit can make the longest wait longer?** It only says that some
  cars will still wait longer than the limit. In Getaway Friday's week, the longest wait is 46.0 min
  with the limit Off, 52.3 with a limit of 5, and 57.9 with a limit of 1. In Ringtown, a limit of 1
  only takes it from 24.7 to 23.9. This bears on the question at the top of README.md.
- **Should a verdict be given when people's ramps have changed?** Keep Ringtown as before, remove its
  five inner ramps, and the week says "Quicker", at 9.3 min against 10.5. The longer drive to the
  remaining ramps isn't timed, and 259 people are left out. The dialog says both in small print.

## 2027-01-09, of 53c2c3f (a second look)

Tried what the review above didn't, in headless Chromium: double clicks, held keys, the same ramp
drawn twice, taps on the pictures, pinches and swipes, the guide and the study on phones, tablets, a
lost GPU, and tabs that were frozen or left and gone back to. 40 random drawings gave the same counts
and verdict in the browser as outside it, at three moments each. One driver was followed to Day 24,
with no growth in memory. No figure was wrong for the city on the screen, and nothing panicked.
Not tried: a real phone, a real GPU, a screen reader or another browser. The bugs above still stand,
since the code hasn't changed.

### Bugs, worst first

1. **With a drawing tool in hand, double-clicking a row or a city also edits the city behind it.**
   - Input: a fresh browser at 1280 by 800. Pause, pick the Ramp tool, and open "The whole week".
     Double-click "Day 2 morning", whose row has 37.1 and 10.9, and skip to the result.
   - Right: the rush ends at 37.1 and 10.9, as it does after one click. README.md says that looking
     at the week doesn't change the city, and that a row has what watching its rush would end with.
   - Seen: it ends at 34.8 and 12.7. The city has an eleventh ramp, which is saved, and nothing says
     so. With the Park tool, double-clicking the study's "100%" row paints over two blocks of homes,
     and the rush ends at 21.6 and 10.3, where the row said 22.7 and 10.2. At 390 by 750, a double
     tap on "Day 3 morning" paints over a block of jobs.
   - It can lose a drawing. Draw a city, pick the Ramp tool, and double-click "Ringtown" under
     Cities. Pick "A quiet Sunday", and reload. "My city" is now Ringtown with a stray ramp, and the
     drawing is gone for good.

2. **On a phone, the guide and the study open scrolled to their ends.**
   - Input: a touch screen at 390 by 750, or 844 by 390. Tap "How it works", or "When do meters
     help?".
   - Right: each opens at its title, so that it can be read from the start.
   - Seen: at 390, the guide shows only keyboard shortcuts and "Done". Its title is 925 px above the
     screen, and none of the explanation is in sight. The study opens below its title, the heading
     "As traffic grows" and the only words that say what the bars' colors mean.

3. **On a tablet held sideways, the timeline is squeezed, and its caption runs over the next one.**
   - Input: open the page on a touch screen at 1024 by 768.
   - Right: both charts' captions can be read, and the timeline is wide enough to drag, as it is at
     768 by 1024, where it has 509 px.
   - Seen: "drag to any time" is printed over "Cars passing a minute", and neither can be read. The
     timeline has 95 px for its 150 minutes.

4. **Tapping the outer edge of a meter's light follows a driver.**
   - Input: pause Ringtown at 1280 by 800. With Look, click the Northgate light 3 or 4 px from its
     middle, on the side away from the freeway. That's still on the light.
   - Right: the Northgate ramp's card, as for the middle of the light. The hint says "Tap a ramp to
     read its meter".
   - Seen: the card of "Gus, of Northgate".

### For the owner to decide

- **Should a second ramp from the same spot take a share of its cars?** In "One office park", where
  the guide suggests drawing ramps, make the same stroke twice, from an outer street among the
  offices to the freeway. Both ramps are drawn, side by side. In the first evening, one gets 398
  cars and backs up into the street, and the other gets none. Nothing says why.
- **Should Undo bring back the moment too?** Pause Getaway Friday at 6:10 pm, and pick "A quiet
  Sunday", which is over at 6:06. Undo goes to 7:58 pm, the result, and not to the jam that was being
  watched. In Ringtown at 6:20 pm, setting Traffic to 60% and undoing it goes to 6:36.
- **Should a car in a queue be something to tap?** The guide's first thing to try is "Follow a driver
  who's stuck at a red light", but no control aims at one. A tap on a queue opens its ramp's card,
  and a block or "Follow a driver" gives the next person to set out. At 5:20 pm, with 169 cars on
  Ringtown's ramps, one of 288 taps spread over the city found a driver in a queue.
- **Should a swipe that scrolls a phone leave the sliders alone?** At 390 by 750, swipe up from the
  right of the Traffic slider's track. The page scrolls, and Traffic is also saved as 130%. It's how
  Chromium's sliders behave, but these three lie where a thumb scrolls to reach the second city.

## Since these reviews

Bugs 1 and 2 of each review are fixed, and undoing a pick now puts "My city" back, even after "Go
back to before". Bugs 3 and 4 of each are still open. On the other questions, the owner has decided
that the page stays as it is.
