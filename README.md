# Mail by Sunshine

A one-button game on a 2D canvas. You carry 18 letters round six hilltops in a black balloon that
only sunshine lifts, under three layers of cloud whose shadows move at different speeds. Three are
express, with a clock to beat. A day takes three minutes, and ends with a postcard that maps your hops,
their warmth and the letters delivered.

It's written in Stet, whose pages are experimental. It has only been tried in Chromium.

    stet run --watch    # serves it at http://127.0.0.1:8080
    stet prove          # proves the claims
    stet test --scripts # runs the tests, which need Chromium and Node 22.15 or later

## How to play

- **Hold** Space, the mouse or a finger to trail the anchor. It catches if its rope reaches the
  ground. Until then, it slows you and drags you lower.
- **Let go** to drift. The dots show your next seven seconds, in gold for sun and blue for shade. Too
  much shade drops you in the valley, and too much sun carries you over the hilltop. Each dot allows
  for the shadows moving, so a gold one can lie in a shadow that will have passed.
- **Anchor between a village's flags** to deliver its letters and collect more. The hills stand in a
  ring, so one that you miss comes round again. The envelopes under its name are those that you're
  bringing. Those that wait are on a board over its roofs, edged in the color of where they're going.
- **Miss by up to 40 m,** and the villagers make the anchor fast at the nearer flag, if it's within 125 m
  of the basket. The miss is measured along the wind, before the near flag or past the far one. Exactly
  40 counts, and so does exactly 125. If the rope that's out is too short, they pull out the rest. Every
  village does it, on every lap, even the one that you're leaving. They act only as the anchor would
  have caught, and it's then like any other catch on that hilltop.
- **Come down hard with no anchor,** and the balloon loses its warmth and lies there for five seconds.

The rope takes half a second to pay out. The advice allows for that, and says "Hold now!" only while a
hold would still catch the hilltop below without the villagers' help. It warns you when drifting on
would bring a cold landing within two seconds. If that would be on the next hilltop, it says to get
ready, so wait for the flag. At anchor and too cold to float, it says to warm up only in sunshine.

At anchor in shadow, on a hilltop or in a valley, the gauge gives the minute when the sun will next
reach the balloon if you keep holding, however briefly. It says "until sunset" if it won't.

P pauses, and so does leaving the window. Hold to carry on. M turns the sound off, and ? opens the help.
On a touch screen, a second finger can tap any button in mid-hold. The sound's button leaves the hold
alone, and Pause and the help stop the day until you press afresh.

If you deliver everything early, the rest of the day hurries by to sunset.

Each date has its own hills, weather and letters, and a link such as `?day=8` chooses one. A day isn't
promised to allow all 18 letters.

## Express letters, and the score

Each village writes a near, a middle and a far letter, and three of the 18 are express. On day 1
they're Applegarth's near one, Castle Crag's middle one and Evenstar's far one. Each day after that,
the three senders move one hill downwind.

An express letter is allowed an hour for each hill downwind from its sender to its address. It's due
that long after the minute when it's collected, or at 19:00 if that's sooner, and that never changes.
It's on time all through its due minute. A late one stays in the bag, and can still be delivered.

An express envelope is gold, with a bolt. The welcome card gives the three routes. Those aboard are
listed soonest first, in the dock or, in a wide window, beside the clock. One turns red, with an alarm
clock, from 15 minutes left until it's late. On the map, only those that came on time keep their bolt.

A delivered letter scores 1 point, or 3 if it's express and on time, so a perfect day is 24. The weather
can put a deadline out of reach, so not every day allows 24.

Your best for each day is kept in the browser: the most points, then the most letters, and then the
earliest last delivery. One from before there were express letters counts 1 point a letter. It's saved
at each hilltop, so it counts even if you leave before sunset. A flight doesn't survive a reload. Only
the best score does. If the browser won't save it, the postcard says so.

## What's in view

At anchor on a hilltop, any window from 320 pixels wide shows the whole balloon, and the next hilltop
from its near flag to its summit, with its name and both rows of envelopes. A narrow window draws the
scene up to a fifth smaller for that, but not the signs, which move in from the edges instead. Signs
never cover each other. The view follows only the balloon, so it doesn't jump when the anchor catches
or lets go, or when an express letter comes aboard.

The sky keeps at least 180 pixels of height, so a very low window loses the bottom of the dock: under
about 280 pixels, or 320 if it's less than 560 wide. In the lowest skies, a delivery's message lies over
the top bar for its five seconds. The welcome and pause cards can cover the scene on a small phone or
in a low window, but only while the day stands still. While it runs, no message covers the anchor's
button, whatever the browser refuses.
A cloud's puffs only roughly fill its outline. The shadow is what counts.

With forced colors, as in a high contrast theme, the instruments take the theme's colors, and every card
hides what's behind it. The scene, the map and the map's key keep their own colors.

## The sound

There's one low note when the anchor catches, three falling notes for a cold landing, and one note for
each letter delivered. With the sound off no note starts, and turning it off cuts short a tune. The choice
is kept in the browser. If that won't save it, it lasts for the visit, with no notice.

Your first press or release opens the audio, and a later one wakes it if the browser has put it to
sleep. Notes that were due while it slept are dropped. A browser with no audio plays on in silence.

## What counts as a hop

A hop starts when you let go on a hilltop. It ends where the anchor holds on another hilltop, or on the
same one after a whole lap, or else it runs "into the dusk". Anchoring in a valley is a stop along it.

Catching the hilltop that you were leaving is a shuffle and not a hop, unless you've come down cold
since you let go. Then the hop is under way, from the letting go that led to the fall, and anchoring
on that hilltop is a stop too.

A hop's row covers its stops, in its time, its warmth and its cold landings. The map shows its track,
and a cross for each fall. With no hops, the postcard says "You never left Applegarth."

## The rules that it keeps

The rules are in site/src/rules. A day moves on only by `Day.step`, one tick at a time, and there are
40 ticks a second. These are **proved** of every tick, whatever the hills, the weather and the presses.

- **The balloon warms only when its line to the sun is clear,** and gains height only then too. The
  line runs from the middle of the envelope, and is clear if no cloud or hill is in its way. A clear
  line always warms a balloon that hasn't collapsed, up to 99.8%, and shade always cools one, down to
  0.3%. The balloon stays below every cloud.
- **The anchor holds only where its rope reaches the ground.** While it holds, it's on the ground, and
  no further from the basket than the rope that's out. A held rope pays out by 6 m a tick, up to 125 m.
  The anchor catches as soon as that reaches the ground straight below, and no sooner. It never slips
  while it's held, and comes free and is hauled in when it's let go.
- **The villagers take a near miss to their flag, if that's within 125 m of the basket** as the anchor
  catches. They pull out the rest of the rope if what's out wouldn't reach, and that's the only time
  that it pays out faster. A near miss is up to 40 m outside the flags, at any village and on any lap.
  Every other catch is straight below the basket.
- **Each letter is delivered once, and only at its own hilltop.** It's collected as soon as the anchor
  holds on its sender's hilltop, and then delivered as soon as it holds on the one it's addressed to,
  and marked with that time. It moves in no other way, and no letter is lost, added or rewritten. A
  hilltop reaches 80 m each way from its summit, flags included, on every lap, and no two touch.
- **An express letter's due time is set when it's collected, and never changes.** It's that minute plus
  an hour for each hill downwind, or 19:00 if that's sooner, so none is late as it comes aboard. No
  other letter has a due time.
- **A letter scores once, as it's delivered:** 3 if it's express and its due minute hasn't passed, and
  otherwise 1. It scores nothing before then, and keeps its points afterward.
- **A cold landing is a hard fall with no anchor holding.** The balloon then lies where it fell, with no
  warmth, for exactly five seconds. Hard means sinking at 8.8 m a second or more. What's proved is that
  10 m a second just before touchdown is always hard, and under 7.2 never is. The exact figure is only
  tested.
- **Every cold landing is in exactly one hop,** at the place where it happened, whatever is pressed
  afterward. The hops list none that didn't happen.
- **The hops' deliveries add up to the number of letters delivered.**
- A day with no hops has anchored on no other hilltop, and ends at anchor in Applegarth.
- The basket never passes into a hill, and nothing changes after sunset.

These are proved too:

- A day starts at 7:00, at anchor in Applegarth, with no hops and just that village's letters in the
  bag. No village writes to itself.
- A score has the right points, number of letters and time of the last delivery. More points win, then
  more letters, and then the earlier time.
- The list of express letters aboard is soonest first. That it has the right ones is only tested.
- The view runs from at least 100 m behind the balloon to 955 m ahead. A summit from 100 m behind to
  950 m ahead has room for its sign between the view's sides. A narrow window shrinks the scene by at
  most a fifth to fit all that in, and doesn't shrink the signs for it. This holds for any sky from 320
  by 180 pixels to 20,000 each way, and for the first 100 km of a flight.
- Every note is played through one function, `play_note`. That it's silent with the sound off is only
  tested.

**Where the proofs stop.** They don't cover what the page shows or saves, how fast its clock runs, or
how a press reaches the rules. Once every letter is delivered, for instance, the page holds the anchor
down for you. The proofs also share some definitions with the game, and would miss a mistake in one:
the sun's slant, the clouds' heights and speeds, where the envelope is, and which village is downwind
of which. Nor do they promise that the game never stops with an error. Some limits, such as a number's
range, are **checked at run time** instead.

These are **only tested**:

- Those shared definitions, how fast the balloon warms and cools, that warmth lifts it, and that the
  wind carries it. Sun and shade are compared with a slow walk up the line.
- That a landing turns hard at exactly 8.8 m a second, and that a hold on the last tick saves any fall.
- That the forecast is just what letting go brings, and that each line of advice matches a plain model.
  Both are tried with three test pilots and with random presses. Obeying "Hold now!" at once catches
  the hilltop. A drifting player gets two seconds' notice of each fall, unless they let go later than
  that, and no warning of one that wasn't coming.
- That a day is given 18 different letters, and which three are express. The due times and the points
  are also compared with a watcher's.
- That a flight with no near miss is what it was before the villagers helped. Seven whole days are
  compared, and two more up to their first near miss. Four others, in which the villagers pull out no
  rope, are what they were before they could. That the balloon settles as usual at a flag.
- That a shadow ends when the gauge says, wherever random presses leave the anchor.
- Where each hop starts and ends, its track and its warmth, and which hop has each fall and delivery.
  The logbook is compared with a watcher's, for the test pilots and for random presses.
- That waiting for the shadows pays. Over 20 days, a patient test pilot beats a hasty one, and delivers
  everything on at least half.
- That a button acts once for each tap, click or Enter, with or without another finger down. The
  fingers are Chromium's emulated ones, and not a real phone's.
- That no toast, tooltip or notice covers the anchor's button, with storage blocked or full, the
  clipboard refused or the audio failing.
- That the instruments and the map's key can be seen with forced colors, and that the cards are opaque.
  The screen is read back in Chromium's emulated light and dark themes, at 1280 by 720.
- The page: holding, pausing, keeping each day's best and reading an old one, the instruments, the
  countdowns, which letters are called on time, the postcard, small screens and reaching each tooltip
  by Tab. Whole days are played in Chromium, and pixels of the shadows, the flags, the forecast, the
  envelopes, an anchor at a flag, the map and its crosses are read back. No hop's number is behind the
  map's balloon.
- That the next hilltop is within the view's reach at anchor, that the balloon and the envelopes fit
  its height, and that signs stay apart and never jump. These are tried on generated days and windows.
  The pixels of the next hilltop, its name and its envelopes are read back on the longest crossings.
- Which notes are played, that none is with the sound off, and that presses open and wake the audio.
  These tests listen to a fake speaker. What the real one puts out has been checked only by hand, and
  only in Chromium, so nobody has heard it in Safari.

## Where things are

In site/src, rules/ has the game and paint/ draws it. game.stet holds the state and the clock.
sound.stet chooses the notes, speaker.stet plays them, and the other files are the views. Draw a button
with taps.stet's `Button`, since a plain one misses a second finger.

The scripts in test/ play the built page in Chromium, with settings that Stet's test tabs don't have.

The page uses Stet's look, icons, dialog, toasts, tooltips, shortcuts and data table. The anchor's keys
don't go through the shortcuts widget, which hears presses but not releases. The welcome and pause
cards aren't dialogs, since a hold anywhere has to reach the game behind them. Nor is the postcard,
which has nothing to be dismissed to. The countdowns follow the game's clock and not the real one, so
they don't use the relative time widget.
