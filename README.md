# Mail by Sunshine

This is a one-button game for the browser, about choosing your moment. You carry 18 letters round a ring
of six hilltops, in a black balloon that only sunshine lifts. Three layers of cloud cast shadows that
move at different speeds, so a sunny departure can become a cold crossing. A day takes three minutes,
and ends with a postcard that maps your hops, their warmth and the letters delivered.

It's written in Stet, whose pages are experimental, and it has only been tried in Chromium.

## Start it, and deliver a letter

You need Stet, and Node 22.15 or later. Run this in the project's folder:

    stet run --watch

1. Open <http://127.0.0.1:8080/?day=5>. The card says "Day 5", and the balloon is anchored at Applegarth.
2. Tap Space. Pressing it starts the day, and letting go sets you adrift. The clock runs from 7:00 at four
   minutes a second, and the advice under the sky says "Drifting toward Bellcombe."
3. Wait about 11 seconds, until the advice turns red and says "Over Bellcombe. Hold now!" Press Space
   within a second, and keep it down.
4. The anchor catches, and a message says "Delivered to Bellcombe: a recipe for plum jam." The top bar
   has "1 of 18" and "1 point", and Bellcombe's three letters are now in your bag.

From there, let go when the dots ahead of you cross the valley. Too much shade drops you into it, and too
much sun carries you over the hilltop, which then comes round again on the next lap.

## The controls

Hold Space, the Down arrow, the mouse or a finger to trail the anchor. Enter holds it too, when the
anchor's button has the focus. Until it catches, the anchor slows you and drags you lower. Let go to drift.

P pauses, as does leaving the window, and a hold carries on. M turns the sound off, and ? opens the help.
On a touch screen, a second finger can tap any button in mid-hold. The sound's button leaves the hold
alone, while Pause and the help stop the day until you press afresh.

## The rules, which are proved

A day moves on only by `Day.step`, at 40 ticks a second. Each rule here is **proved** of every tick,
whatever the hills, the weather and the presses. The first three are SPEC.md's, and
site/src/rules/promises.stet has all twelve under the same names.

- **The balloon warms only when its line to the sun is clear.** It gains height only then too. The line
  runs from the middle of the envelope, and is clear if no cloud or hill is in its way. A clear line
  always warms a balloon that hasn't collapsed, up to 99.8%, and shade always cools one, down to 0.3%.
  The balloon stays below every cloud.
- **The anchor holds only where its rope reaches the ground.** A held rope pays out by 6 m a tick, so all
  125 m take half a second. The anchor catches as soon as that reaches the ground straight below, and no
  sooner. It's then on the ground, no further from the basket than the rope that's out, and never slips.
  When you let go, it comes free and is hauled in.
- **Each letter is delivered once, and only at its own hilltop.** It's collected as soon as the anchor
  holds on its sender's hilltop. It's then delivered, and marked with the time, as soon as the anchor
  holds at its address. It moves in no other way, and none is lost, added or rewritten. A hilltop reaches
  80 m each way from its summit, flags included, on every lap, and no two touch.
- **The villagers take a near miss to their flag.** A near miss is a catch up to 40 m before the near flag
  or past the far one, measured along the wind. The flag has to be within 125 m of the basket as the
  anchor catches. Exactly 40 counts, and so does exactly 125. If the rope that's out is too short, they
  pull out the rest, and that's the only time that it pays out faster. Every village does this on every
  lap, even the one that you're leaving, and it's then like any other catch on that hilltop. All other
  catches are straight below the basket.
- **An express letter's due time is set when it's collected, and never changes.** It's that minute plus an
  hour for each hill downwind to its address, or 19:00 if that's sooner, so none is late as it comes
  aboard. No other letter has a due time. A late one stays in the bag, and can still be delivered.
- **A letter scores once, as it's delivered.** It scores 3 points if it's express and on time, which it is
  all through its due minute, and otherwise 1. It scores nothing before then, and keeps its points after.
- **A cold landing is a hard fall with no anchor holding.** The balloon then lies where it fell, with no
  warmth, for exactly five seconds. Sinking at 10 m a second just before touchdown is always hard, and
  under 7.2 never is. The exact figure is 8.8 or more, which is only tested.
- **Every cold landing is in exactly one hop.** It stays at the place where it happened, whatever is
  pressed afterward, and the hops list none that didn't happen.
- **The hops' deliveries add up to the number of letters delivered.**
- **A day with no hops never left Applegarth.** It anchored on no other hilltop, and ends at anchor there.
- **The basket never passes into a hill.**
- **Nothing changes after sunset.**

## The rest of the game

What follows is **only tested**, except where it says that it's proved. A few details of how things
look have no test either.

### Days and letters

Each date has its own hills, weather and letters, and `?day=` in a link chooses any from 1 to 999999.
It's proved that a day starts at 7:00, at anchor in Applegarth, with no hops and just that village's
letters in the bag, and that no village writes to itself. If you deliver everything early, the rest of the
day hurries by.

Each village writes a near, a middle and a far letter, and no two of the 18 are alike. Three are express,
so a perfect day is 24 points. On day 1 they're Applegarth's near one, Castle Crag's middle one and
Evenstar's far one, and each day those senders move one hill downwind. The weather can put a deadline out
of reach, so a day isn't promised to allow 24 points, or even all 18 letters.

Your best for each day has the most points, then the most letters, and then the earliest last delivery.
That ranking is proved, as is a score's having the right points, letters and time. The best is saved in
the browser at each hilltop, so it counts even if you leave before sunset, though the flight itself
doesn't survive a reload. If the browser won't save it, the postcard says so. A best that was saved before
the game had express letters counts 1 point a letter.

### The instruments

The dots show your next seven seconds adrift, in gold for sun and blue for shade. They allow for the
shadows moving, so a gold one can lie in a shadow that will have passed. A cloud's puffs only roughly fill
its outline, and the shadow is what counts.

The advice says "Hold now!" only while a hold would still catch the hilltop below without the villagers'
help, allowing for the rope to pay out. It warns you two seconds before a cold landing, unless you let go
later than that, and never warns of one that wasn't coming. If you'd land on the next hilltop, it says to
get ready, so wait for the flag. A hold on even the last tick saves any fall. At anchor and too cold to
float, it says to warm up only in sunshine.

At anchor in shadow, on a hilltop or in a valley, the gauge gives the minute when the sun will next reach
the balloon if you keep holding, however briefly. It says "until sunset" if the sun won't.

The envelopes under a village's name are those that you're bringing. Those that wait are on a board over
its roofs, edged in the color of where they're going. An express envelope is gold with a bolt, which it
keeps on the map only if it came on time. The welcome card gives the three express routes. Those aboard
are listed in the dock, or beside the clock in a wide window, and one turns red, with an alarm clock, from
15 minutes left until it's late. That the list is soonest first is proved.

### Hops

A hop starts when you let go on a hilltop. It ends where the anchor holds on another hilltop, or on the
same one after a whole lap, or else it runs "into the dusk". Anchoring in a valley is a stop along it.
Catching the hilltop that you were leaving is a shuffle and not a hop, unless you've come down cold since
you let go. Then the hop runs from the letting go that led to the fall, and that catch is a stop too.

A hop's row on the postcard covers its stops, in its time, its warmth and its cold landings. The map shows
its track, a cross for each fall, and its number, which is never behind the balloon. With no hops, the
postcard says "You never left Applegarth."

### What's in view

At anchor on a hilltop, any window from 320 pixels wide shows the whole balloon, and the next hilltop from
its near flag to its summit, with its name and both rows of envelopes. Signs move in from the edges for
that, and never cover each other. The view follows only the balloon, so nothing jumps when the anchor
catches or lets go, or when an express letter comes aboard.

Part of that is proved, for any sky from 320 by 180 pixels to 20,000 each way, and for a flight's first
100 km. The view runs from at least 100 m behind the balloon to 955 m ahead, and a summit from 100 m behind
to 950 m ahead has room for its sign between the view's sides. A narrow window shrinks the scene by at
most a fifth to fit that in, and doesn't shrink the signs for it.

The sky keeps at least 180 pixels of height, so a window loses the bottom of the dock if it's under about
280 pixels high, or 320 if it's less than 560 wide. In the lowest skies, a delivery's message lies over
the top bar for its five seconds. The welcome and pause cards can cover the scene on a small phone or in a
low window, but only while the day stands still. While it runs, no message or tooltip covers the anchor's
button, whatever the browser refuses. Tab reaches every tooltip.

With forced colors, as in a high contrast theme, the instruments take the theme's colors, and every card
hides what's behind it. The scene, the map and the map's key keep their own colors.

### The sound

There's one low note when the anchor catches, three falling notes for a cold landing, and one note for
each letter delivered. It's proved that they all go through one function, `play_note`. With the sound off
no note starts, and turning it off cuts short a tune. The choice is kept in the browser. If that won't
save it, it lasts for the visit, with no notice.

Your first press or release opens the audio, and a later one wakes it if the browser has put it to sleep.
Notes that were due while it slept are dropped. A browser with no audio plays on in silence.

## Where the proofs and the tests stop

    stet prove          # proves the claims
    stet test --scripts # runs the tests, which need Chromium too

The proofs don't cover what the page shows or saves, how fast its clock runs, or how a press reaches the
rules. Once every letter is delivered, for instance, the page holds the anchor down for you. Nor do they
promise that the game never stops with an error, since some limits, such as a number's range, are
**checked at run time**. They share some definitions with the game, and would miss a mistake in one: the
sun's slant, the clouds' heights and speeds, where the envelope is, and which village is downwind of which.

Those definitions are only tested. So are how fast the balloon warms and cools, that warmth lifts it, that
the wind carries it, and that it settles as usual at a flag.

- The rules' tests use three test pilots and random presses. They compare the shadows, the forecast, the
  advice, the gauge, the hops, the due times and the points with plain models, and pin the exact course
  of 13 flights. Over 20 days, a patient pilot beats a hasty one, and delivers everything on at least half.
- The page's tests play whole days in Chromium, and the first delivery above. They read back its words,
  its layout, and the pixels of the scene and the map. The view is also tried on generated days and
  windows, and the messages with storage blocked or full, the clipboard refused and the audio failing.
- Each button is tested to act once for a tap, a click or Enter, with or without another finger down.
  Fingers and forced colors are only Chromium's emulated ones, with light and dark themes at 1280 by 720.
- The sound's tests listen to a fake speaker. The real one has been checked only by hand, and only in
  Chromium, so nobody has heard it in Safari.

## Where things are

In site/src, rules/ has the game and paint/ draws it. game.stet holds the flight, the button and the
clock, bests.stet saves the scores, and announcer.stet tells the player what has happened. sound.stet
chooses the notes, speaker.stet plays them, and the other files are the views. Draw a button with
taps.stet's `Button`, since a plain one misses a second finger. site/style.css lists the layouts.

A page's test starts its flight with `Session`, from playing.tests. The scripts in test/ play the built
page in Chromium, with settings that Stet's test tabs don't have.

The page uses Stet's look, icons, dialog, toasts, tooltips, shortcuts and data table. The anchor's keys
don't go through the shortcuts widget, which hears presses but not releases. The welcome and pause cards
aren't dialogs, since a hold anywhere has to reach the game behind them. Nor is the postcard, which has
nothing to be dismissed to. The countdowns follow the game's clock and not the real one, so they don't use
the relative time widget.
