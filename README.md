# Mail by Sunshine

A one-button game on a 2D canvas. You carry 18 letters round six hilltops in a black balloon that
only sunshine lifts, under three layers of cloud whose shadows move at different speeds. A day takes
three minutes, and ends with a postcard that maps your hops, their warmth and the letters delivered.

It's written in Stet, whose pages are experimental. It has only been tried in Chromium.

    stet run --watch    # serves it at http://127.0.0.1:8080
    stet prove          # proves the claims
    stet test           # runs the tests, which need Chromium and Node 22.15 or later

## How to play

- **Hold** Space, the mouse or a finger to trail the anchor. It catches if its rope reaches the
  ground. Until then, it slows you and drags you lower.
- **Let go** to drift. The dots show your next seven seconds, in gold for sun and blue for shade. Too
  much shade drops you in the valley, and too much sun carries you over the hilltop.
- **Anchor between a village's flags** to deliver its letters and collect more. The hills stand in a
  ring, so one that you miss comes round again.
- **Come down hard with no anchor,** and the balloon loses its warmth and lies there for five seconds.

P pauses, and so does leaving the window. Hold to carry on. M turns the sound off, and ? opens the help.
If you deliver everything early, the rest of the day hurries by to sunset.

Each date has its own hills, weather and letters, and a link such as `?day=8` chooses one. Your best
for each day is kept in the browser: the most letters, and then the earliest last delivery.

## What counts as a hop

A hop starts when you let go on a hilltop. It ends where the anchor holds on another hilltop, or on the
same one after a whole lap, or else it runs "into the dusk". Anchoring in a valley is a stop along it.

Catching the hilltop that you were leaving is a shuffle and not a hop, unless you've come down cold
since you let go. Then the hop is under way, from the letting go that led to the fall, and anchoring
on that hilltop is a stop too.

A hop's row covers its stops, in its time, its warmth and its cold landings. The map shows its track,
and a cross for each fall.

## The rules that it keeps

The rules are in site/src/rules, in whole numbers. The page can only move a day on by `Day.step`, and
these are **proved** of every step, whatever the hills, the weather and the presses.

- **The balloon warms only when its line to the sun is clear,** and gains height only then too. The
  line runs from the middle of the envelope. It's clear if it enters no cloud, and isn't below the
  ground at any of the posts, 10 m apart, between which the ground runs straight.
- **The anchor holds only where its rope reaches the ground.** While it holds, it's on the ground, and
  no further from the basket than the rope that's out, which is at most 125 m. It always catches when
  it's trailed and the rope reaches, never slips while it's held, and comes free when it's let go.
- **Each letter is delivered once, and only at its own hilltop.** It has to be in the bag, with the
  anchor holding on that hilltop, and never changes afterward. No letter is lost, added or
  readdressed, and none stays in the bag while the balloon is anchored at its village.
- **Every cold landing is in exactly one hop,** at the place where it happened, whatever is pressed
  afterward. The hops list none that didn't happen.
- **The hops' deliveries add up to the number on the stamp,** since each step adds as many to one as to
  the other. That's given that no village writes to itself.
- The basket never passes into a hill, and nothing changes after sunset.

The proofs take the ground's height, the sun's slant, and which hilltop is under the anchor from the
same functions as the game. They say nothing of a call that panics.

These are **only tested**:

- Those shared functions, and that a clear line does warm and lift the balloon. Sun and shade are
  compared with a slow walk up the line.
- That the forecast comes true, and the advice fits.
- That a day starts with no hops and no deliveries, and that no village writes to itself.
- Where each hop starts and ends, its warmth, and which hop has each fall and delivery. The logbook is
  compared with a watcher's, for three test pilots and for random presses.
- That waiting for the shadows pays. Over 20 days, a patient test pilot beats a hasty one, and delivers
  everything on at least half. Nothing promises that every day allows all 18.
- The page: holding, pausing, best scores, the instruments, the postcard and small screens. Whole days
  are played in Chromium, and pixels of the shadows, the forecast, the map and its crosses are read
  back.

No test listens to the sound. A cloud's puffs only roughly fill the outline that casts its shadow, so
go by the shadow.

## Where things are

In site/src, rules/ has the game and paint/ draws it. game.stet holds the state and the clock, and the
other files are the views and the sound.

The page uses Stet's look, icons, dialog, toasts, tooltips, shortcuts and data table. The anchor's keys
don't go through the shortcuts widget, which hears presses but not releases. The welcome and pause
cards aren't dialogs, since a hold anywhere has to reach the game behind them. Nor is the postcard,
which has nothing to be dismissed to.
