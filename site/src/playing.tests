// Helpers for playing the page.
import test_tabs { BrowserTab, open_tab, role, wait }
import ./rules/day { Day }
import ./rules/pilots { Pilot, holds_by_clock }
import ./rules/sun { clock_time }

pub fn open_game(address: Str = "/?day=1") -> BrowserTab {
  tab = open_tab(address)
  tab.set_frame_rate(4)
  tab
}

pub fn clock(tab: BrowserTab) -> Text { tab.texts(role(:timer)).join("") }

// A page, and a copy of its day that's given the same presses, to compare it with.
pub data Session { tab: BrowserTab, day: Day, is_holding: Bool = true }

pub fn Session.new(number: Int) -> Session {
  tab = open_game(address: "/?day={number}")
  wait(100ms)
  tab.key_down("space")
  Session { tab, day: Day.generate(number) }
}

pub fn Session.play_until(edit self, pilot: Pilot, is_done: fn(Day) -> Bool) {
  @play(day => pilot.holds(day), is_done)
}

pub fn Session.hold_until(edit self, tick: Int) { @play(_ => true, day => day.tick >= tick) }

pub fn Session.drift_until(edit self, tick: Int) { @play(_ => false, day => day.tick >= tick) }

pub fn Session.follow(edit self, times: Str, until: Str = "19:00") {
  @play(day => holds_by_clock(day, times), day => clock_time(day.tick) == until)
}

// The player decides once a frame, which is every ten ticks.
pub fn Session.play(edit self, holds: fn(Day) -> Bool, is_done: fn(Day) -> Bool) {
  var frames = 0
  while not is_done(@day) and not @day.is_over() {
    if holds(@day) != @is_holding {
      wait(250ms * replace(edit frames, 0))
      @is_holding = not @is_holding
      if @is_holding { @tab.key_down("space") } else { @tab.key_up("space") }
    }

    for _ in 0..10 { @day.step(@is_holding) }
    frames += 1
  }

  wait(250ms * frames)

  // The page runs ahead once the bag is empty, and shows no clock after sunset.
  if not @day.is_over() and not @day.mail.is_all_delivered() {
    expect clock(@tab) == clock_time(@day.tick)
  }
}

// A small window is much quicker to paint.
pub fn Session.shrink(self) {
  @tab.set_reduced_motion(true)
  @tab.resize(320, 480)
}

pub fn play_whole_day(number: Int, pilot: Pilot) -> Session {
  var session = Session(number)
  session.shrink()
  session.play_until(pilot, _ => false)
  session.tab.resize(1280, 800)
  wait(1s)
  session
}
