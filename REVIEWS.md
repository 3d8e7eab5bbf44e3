# Reviews

## 2027-01-09, of 8f26b8b (the wait limit)

Tried in headless Chromium, by mouse, keyboard and emulated touch, from 320 to 1280 px wide: the
sliders and the timeline, Undo, Cities, the before, reloads, two tabs, full storage, shortcuts behind
each dialog, and a rush picked from the week. A ten-hour rush of 3,636 drivers ran its week in 7 s
and its study in 11 s. Outside the browser, 300 random cities each played a rush to its end, with the
meter's rule and the wait limit checked at every tick. No figure was wrong, and nothing panicked.
Not tried: a real phone, a real GPU or a screen reader.

### Bugs, worst first

1. **An interrupted touch leaves a slider showing a setting that the city doesn't have.**
   - Input: a fresh browser with a touch screen, at 390 by 750. Drag "Wait limit" to 9 min, and have
     the touch canceled before the finger lifts, as a call or a system gesture can. In a test, that's
     `finger_down`, `finger_move` and `cancel_touch`.
   - Right: the slider goes back to "Off", or the city gets a limit of 9. Either way, the figures
     are for the setting that's shown.
   - Seen: it goes on reading "9 min" while the limit is Off, with no warning. The week gives Off's
     10.5 min a trip and longest wait of 24.7, so the limit seems to do nothing. "Traffic" sticks
     too: left at "140% of usual", it still read that after picking "A quiet Sunday", which is 65%.

2. **While paused, the timeline can't reach the later part of a long rush.**
   - Input: open the page, pause, and pick "Getaway Friday". Drag the timeline to its right end, or
     press End on it, and try to go further.
   - Right: any moment up to the rush's end at 7:58 pm can be reached. Its caption says "drag to any
     time".
   - Seen: it stops at 7:00 pm, with 884 cars still on their way in the city with no meters. Right
     and End do nothing more. The rest only opens up after playing on or skipping to the result.
     "One office park", which ends at 7:47 pm, does the same.

3. **While the timeline is dragged, its line is a move behind, and a move back is ignored.**
   - Input: pause at 5:20 pm. Press the mouse on the timeline at 6:10 pm, and hold it. Or drag a
     minute at a time to 5:30 pm, go back to 5:29, and let go.
   - Right: the line is under the pointer, at the clock's time, and the drag ends at 5:29 pm.
   - Seen: the clock and the cities go to 6:10 pm, but the line stays at 5:20 until the button is let
     go. The drag ends at 5:30 pm. The line trails a finger in the same way.

4. **On some phones, controls are off the right of the screen.**
   - Input: a touch screen at 667 by 375, 360 by 740 or 320 by 740. In a test, call
     `add_touch_screen` first, since 667 and 360 both fit with a mouse.
   - Right: every control is within the screen's width, as at 390.
   - Seen: the page scrolls sideways. At 667, "Skip to the result" is wholly off the screen. At 360,
     a third of Redo is, and at 320 all of it.

### For the owner to decide

README.md allows each of these, but they could hurt someone.

- **Should "Go back to before" replace "My city"?** Draw a city, pick Ringtown so that the drawing
  becomes "My city", and reload. Keep Ringtown as before, draw one ramp, and press "Go back to
  before". "My city" is now Ringtown with that ramp. The drawing is gone, with no warning, and Undo
  can't bring it back.
- **Should undoing a pick of "My city" put "My city" back too?** With a drawing in "My city" from an
  earlier visit, paint one block of Ringtown, pick "My city", and press Undo. The screen and "My
  city" now both have the painted Ringtown. Only Redo has the drawing, and a reload or an edit loses
  it for good.
- **Should the guide say that a wait limit can make the longest wait longer?** It only says that some
  cars will still wait longer than the limit. In Getaway Friday's week, the longest wait is 46.0 min
  with the limit Off, 52.3 with a limit of 5, and 57.9 with a limit of 1. In Ringtown, a limit of 1
  only takes it from 24.7 to 23.9. This bears on the question at the top of README.md.
- **Should a verdict be given when people's ramps have changed?** Keep Ringtown as before, remove its
  five inner ramps, and the week says "Quicker", at 9.3 min against 10.5. The longer drive to the
  remaining ramps isn't timed, and 259 people are left out. The dialog says both in small print.
