# Reviews

## 2027-01-08, of ca01087: no bug found

### For the owner to decide

1. **Should the villagers take every near miss?** The ticket says that they do. They don't if the flag is
   further from the basket than the rope that's out as the anchor catches. This is README.md's open
   question, and it costs a player just what the ticket complains of. On the built page:
   - Day 11, let go at 7:35, hold from 8:52. The anchor catches 3 m short of Castle Crag's flag, with
     12 m of rope out. The rest pays out in half a second, but nothing changes hands. The advice says
     "Anchored short of Castle Crag", and gives no reason. The ticket's case 2 is helped from 39 m.
   - Day 1, let go at 7:34, hold from 8:21, as the advice says to. It catches 10 m past Bellcombe's far
     flag, so Bellcombe's letter has to go round again.
   - Day 10, let go at 7:19, hold from 7:36. It catches 20 m past that flag with all 125 m out, and
     isn't helped either.

   I flew days 1 to 30 with one release before 7:40, and one hold within 90 minutes and before any fall.
   Of 8,516 near misses after Applegarth, 1,010 weren't helped. In 353 of those all the rope was out, so
   README.md's cure of pulling out the rest would leave about a third of them.
2. **Must every day allow 24 points?** The help says that a perfect day is 24. On day 265, Applegarth's
   express letter is due at Bellcombe at 8:00, and the earliest arrival that I could find is 8:14. On
   day 193 it's 8:01. The search chose to hold or not every half minute, and merged flights that were
   nearly alike, so it isn't a proof. I tried only that letter, on the 61 days of 2027 when it's express.
   README.md says that a day may not allow all 18 letters, but not that a deadline may be out of reach.

### What I tried

- **The built page in Chromium.** The presses of the ticket's seven cases, and twelve whole days, careful
  and random, including day 999999. Their letters, points, hops and falls matched the rules run outside
  the browser. A day in real time took three minutes.
- **The controls.** Keys, the mouse and touch, two buttons at once, the help and the pause in mid-hold,
  Space held through sunset, starting again, the next day, and odd `?day=` links.
- **Saved bests.** The same flight twice, a worse one, a reload, two tabs, an old best, and saved text
  that's cut short, which is set aside and not lost.
- **The layout.** 276 window sizes from 320 by 320 up, with three express letters aboard, and dark mode.
  No instrument or button overlapped another or left the window.
- **The spec's three rules,** by checks of my own on every tick of 300 days. Another 1,500 days of random
  and hasty flying ran with no panic.

I didn't listen to the sound, or try another browser.

## 2027-01-08, of cbe15ce: one small bug

This review looked where the one above didn't. That one's two questions are still open.

### The bug

**In a browser that won't save, turning the sound off blocks the anchor's button.**

- **Input.** Block sites from saving data in Chromium's settings, and open `?day=8` by touch at 390 by
  800. Hold the anchor's button, let go at 7:01, tap the sound off at 7:10, and hold the middle of the
  anchor's button from 7:37.
- **The right answer.** The anchor catches at Bellcombe at 7:40, for 1 letter and 1 point. That's the
  ticket's case 6, and it's what the same browser does if the sound is left on. The game means to keep
  this notice off the button: game.tests has "a failed save leaves the game clear", for a best score.
- **What it did.** "Your changes couldn't be saved on this device." covers nearly all of the button, and
  takes the press. The anchor stays up, the balloon passes Bellcombe, and at 7:55 nothing is delivered.
  The day runs on under the notice, which was still there after 30 seconds.

The M key brings the notice too, and so does storage that's full. It also blocks the button at 844 by 390,
and for a mouse at 1280 by 800. Space and a press on the sky still work, and Dismiss clears it.

### For the owner to decide

1. **Should a second finger be able to pause?** With one finger holding the anchor, a tap on Pause, the
   sound or the help does nothing. So on a phone you have to let the anchor go, with the day running,
   to reach them. On a keyboard, P, M and ? all work in mid-hold. I saw this with Chromium's emulated
   touch, and not on a real phone.
2. **Should the gauge work with forced colors,** as in Windows' high contrast themes? The warmth bar and
   its mark vanish, which leaves "91% warm" and a stray "floats". The daylight bar and the dots for
   waiting letters go too. The scene and the advice are fine.
3. **Is "You stayed at anchor all day." right after a shuffle?** The postcard says it for the ticket's
   case 5, where the player drifted from 7:01 to 7:08. It's right that there are no hops.

### What else I tried, and found right

All but the last were on the built page, in Chromium.

- **The sound,** measured at the real audio's output. Each catch and letter of a flight had its note, a
  tune of four letters didn't clip, M cut one short, and touch alone opened the audio.
- **Touch and the help.** A finger on an icon, on a pouch, and on a countdown that's removed under it.
  Clicks, drags, Tab and F8 in the help never let the day run behind it.
- **Saving.** With storage blocked, the day plays and the postcard says that the best wasn't saved. A best
  survives closing the tab just after the delivery.
- **The postcard.** Two long days' maps and letters, at 1280 and 320 pixels wide. The real clipboard's
  text, and the next day from a link with other things in it.
- **The clock.** Today's day in five time zones, either side of midnight. The same pace at 30, 60 and 144
  frames a second, and with the processor slowed four times.
- **Wear.** A 24 pixel default font, and six days in one tab, which left no elements or listeners behind.
- **The rules alone.** A player who only obeys the advice delivered 14 to 18 letters on each of six days.
  Another 299 days of random presses ran with no panic.

I had no other browser to try, and no screen reader.
