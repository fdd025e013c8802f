// Helpers for playing the page.
//
// Presses are written as clock times, such as "7:01 7:37". A flight begins with Space held down,
// and that's let go at the first time, held again at the next, and so on.
import test_tabs { BrowserTab, open_tab, role, wait }
import ./rules/day { Day }
import ./rules/pilots { Pilot, holds_by_clock }
import ./rules/sun { clock_time }

// At four frames a second, each frame is a minute on the game's clock.
const frame = 250ms
const ticks_per_frame = 10

// The page at its welcome card, for a test that works the controls itself.
pub fn open_game(address: Str = "/?day=1") -> BrowserTab {
  tab = open_tab(address)
  tab.set_frame_rate(4)
  tab
}

pub fn clock(tab: BrowserTab) -> Text { tab.texts(role(:timer)).join("") }

// A flight on the page, and a copy of its day to compare it with. Its methods keep the two in step,
// which a bare `wait` doesn't.
pub type Session {
  pub readonly tab: BrowserTab,
  pub readonly day: Day,
  is_holding: Bool = true,
  is_paused: Bool = false,
}

// Opens a day in a small window, which is much quicker to paint, and flies it up to `until`.
pub fn Session.new(number: Int, presses: Str = "", until: Str = "7:00") -> Session {
  tab = open_game(address: "/?day={number}")
  tab.set_reduced_motion(true)
  tab.resize(320, 480)
  var session = take_hold(tab, number)
  session.follow(presses, until: until)
  session
}

// Starts the day whose welcome card is up, after a reload or one of the postcard's buttons.
pub fn Session.start_afresh(edit self, number: Int) {
  @let_go()
  self = take_hold(@tab, number)
}

fn take_hold(tab: BrowserTab, number: Int) -> Session {
  // This puts every later press between two frames.
  wait(100ms)
  tab.key_down("space")
  Session { tab, day: Day.generate(number) }
}

pub fn Session.follow(edit self, presses: Str, until: Str) {
  @play(day => holds_by_clock(day, presses), day => clock_time(day.tick) == until)
}

pub fn Session.hold_until(edit self, time: Str) { @follow("", until: time) }

pub fn Session.play_until(edit self, pilot: Pilot, is_done: fn(Day) -> Bool) {
  @play(day => pilot.holds(day), is_done)
}

// What the clock will say so many minutes from now.
pub fn Session.time_in(self, minutes: Int) -> Text {
  clock_time(@day.tick + minutes * ticks_per_frame)
}

pub fn Session.let_go(edit self) { @set_button(false) }

pub fn Session.pause(edit self) {
  @tab.press("p")
  @is_paused = true
}

// Changes the window, and waits until it's painted. If the day is running, that takes a minute.
pub fn Session.resize(edit self, width: Int, height: Int) {
  @tab.resize(width, height)
  if @is_paused or @day.is_over() {
    wait(1s)
  } else {
    (is_holding, start) = (@is_holding, @day.tick)
    @play(_ => is_holding, day => day.tick > start)
  }
}

fn Session.play(edit self, holds: fn(Day) -> Bool, is_done: fn(Day) -> Bool) {
  @play_and_watch(holds, is_done, _ => {})
}

// The player decides once a frame, and `watch` is shown the day after every tick.
pub fn Session.play_and_watch(
  edit self,
  holds: fn(Day) -> Bool,
  is_done: fn(Day) -> Bool,
  watch: fn(Day),
) {
  var frames = 0
  while not is_done(@day) and not @day.is_over() {
    if holds(@day) != @is_holding {
      wait(frame * replace(edit frames, 0))
      @set_button(not @is_holding)
    }

    for _ in 0..ticks_per_frame {
      @day.step(@is_holding)
      watch(@day)
    }

    frames += 1
  }

  wait(frame * frames)

  // The page runs ahead once the bag is empty, and shows no clock after sunset.
  if not @day.is_over() and not @day.mail.is_all_delivered() {
    expect clock(@tab) == clock_time(@day.tick)
  }
}

fn Session.set_button(edit self, is_holding: Bool) {
  if is_holding == @is_holding { return }
  @is_holding = is_holding
  if is_holding { @tab.key_down("space") } else { @tab.key_up("space") }
}
