// The day that's being played, the one button, and the clock that drives them.
import ./rules/day { Day }
import ./rules/sun { ticks_per_second }

const milliseconds_per_tick = 1000.0 / F64(ticks_per_second)

// A longer gap between frames is a stall, and nobody should lose a hilltop to it.
const longest_frame = 250.0

pub type Phase = ready | playing | paused | over

// The anchor trails for as long as any key or finger is down.
pub type Holder = keyboard(code: Text) | pointer(id: Int)

pub var day = Day.generate(1)
pub var phase = Phase.ready
var holders = Set<Holder>()

// How far the screen is behind the rules, as a fraction of a tick.
pub var lag = 0.0

pub live is_holding = not @holders.is_empty()

// Holding is also the only way to start or resume, so the balloon never leaves before the player is
// ready.
pub fn hold(holder: Holder) {
  if @phase == :over { return }
  @holders.add(holder)
  @phase = :playing
}

pub fn release(holder: Holder) { @holders.swap_remove(holder) }

pub fn pause() {
  @holders = Set()
  if @phase == :playing { @phase = :paused }
}

pub fn start_again() {
  @day = Day.generate(1)
  @holders = Set()
  @phase = :ready
  @lag = 0.0
}

task play {
  run while @phase == :playing

  var last_frame = await Window.next_frame()
  while not @day.is_over() {
    now = await Window.next_frame()
    @lag -= min(now - last_frame, longest_frame) / milliseconds_per_tick
    last_frame = now
    while @lag < 0.0 {
      @day.step(@is_holding)
      @lag += 1.0
    }
  }

  @phase = :over
}

// A key that's let go in another window is never reported.
task pause_when_away {
  loop {
    await Window.wait_for(["blur", "visibilitychange"])
    pause()
  }
}
