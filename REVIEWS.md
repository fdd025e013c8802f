# Reviews

## 2027-01-08, of ca01087: no bug found

### For the owner to decide

1. **Should the villagers take every near miss?** The ticket says that they do. They don't if the flag is
   further from the basket than the rope that's out as the anchor catches. This is README.md's open
   question, and it costs a player just what the ticket complains of. On the built page:
   - Day 11, let go at 7:35, hold from 8:52. The anchor catches 3 m short of Castle Crag's flag, with
     12 m of rope out. The rest pays out in half a second, but nothing changes hands. The advice says
     "Anchored short of Castle Crag", and gives no reason. The ticket's case 2 is helped from 39 m.
   - Day 1, let go at 7:34, hold from 8:21, as the advice says to. It catches 10 m past Bellcombe's far
     flag, so Bellcombe's letter has to go round again.
   - Day 10, let go at 7:19, hold from 7:36. It catches 20 m past that flag with all 125 m out, and
     isn't helped either.

   I flew days 1 to 30 with one release before 7:40, and one hold within 90 minutes and before any fall.
   Of 8,516 near misses after Applegarth, 1,010 weren't helped. In 353 of those all the rope was out, so
   README.md's cure of pulling out the rest would leave about a third of them.
2. **Must every day allow 24 points?** The help says that a perfect day is 24. On day 265, Applegarth's
   express letter is due at Bellcombe at 8:00, and the earliest arrival that I could find is 8:14. On
   day 193 it's 8:01. The search chose to hold or not every half minute, and merged flights that were
   nearly alike, so it isn't a proof. I tried only that letter, on the 61 days of 2027 when it's express.
   README.md says that a day may not allow all 18 letters, but not that a deadline may be out of reach.

### What I tried

- **The built page in Chromium.** The presses of the ticket's seven cases, and twelve whole days, careful
  and random, including day 999999. Their letters, points, hops and falls matched the rules run outside
  the browser. A day in real time took three minutes.
- **The controls.** Keys, the mouse and touch, two buttons at once, the help and the pause in mid-hold,
  Space held through sunset, starting again, the next day, and odd `?day=` links.
- **Saved bests.** The same flight twice, a worse one, a reload, two tabs, an old best, and saved text
  that's cut short, which is set aside and not lost.
- **The layout.** 276 window sizes from 320 by 320 up, with three express letters aboard, and dark mode.
  No instrument or button overlapped another or left the window.
- **The spec's three rules,** by checks of my own on every tick of 300 days. Another 1,500 days of random
  and hasty flying ran with no panic.

I didn't listen to the sound, or try another browser.
