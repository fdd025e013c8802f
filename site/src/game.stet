// The day that's being played, the one button, and the clock that drives them.
import router
import time
import ./announcer
import ./bests
import ./rules/calendar { DayNumber }
import ./rules/day { Day }
import ./rules/events
import ./rules/forecast
import ./rules/score { Score }
import ./rules/sun { Tick, ticks_per_second }

const milliseconds_per_tick = 1000.0 / F64(ticks_per_second)

// A longer gap between frames is a stall, and nobody should lose a hilltop to it.
const longest_frame = 250.0

// Once the last letter is delivered, the anchor stays down and the rest of the day hurries by.
const time_lapse = 8.0

pub type Phase = ready | playing | paused | over

// The anchor trails for as long as any key or finger is down.
pub type Holder = keyboard(code: Text) | pointer(id: Int)

pub var number: DayNumber = calendar.parse(router.query("day")) else today()
pub var day = Day.generate(@number)
pub var phase = Phase.ready
var holders = Set<Holder>()

// At anchor in shadow, this is when the sun will be back.
pub var shadow_end: Tick? = forecast.wait_for_sun(@day)

// How far the screen is behind the rules, as a fraction of a tick.
pub var lag = 0.0

pub live is_holding = not @holders.is_empty()

fn today() -> DayNumber {
  calendar.number_of(time.date(Clock.now() + 1m * Window.utc_offset_minutes()))
}

// Holding is also the only way to start or resume, so the balloon never leaves before the player is
// ready.
pub fn hold(holder: Holder) {
  if @phase == :over { return }
  @holders.add(holder)
  @phase = :playing
}

pub fn release(holder: Holder) { @holders.swap_remove(holder) }

pub fn pause() {
  @holders = Set()
  if @phase == :playing { @phase = :paused }
}

pub fn start_again() {
  @day = Day.generate(@number)
  @shadow_end = forecast.wait_for_sun(@day)
  @holders = Set()
  @phase = :ready
  @lag = 0.0
}

pub fn start_next_day() {
  @number = calendar.after(@number)
  router.replace("?day={@number}")
  start_again()
}

// A player may not stay for the sunset, so this is also done at each hilltop.
fn keep_best() { bests.keep(@number, Score(@day.mail)) }

fn advance() {
  happened = events.step(edit @day, @is_holding or @day.mail.is_all_delivered())
  @shadow_end = forecast.wait_for_sun(@day, a_tick_ago: @shadow_end)
  announcer.announce(happened, @day.mail)
  if happened.arrival is not none { keep_best() }
}

task play {
  run while @phase == :playing

  var last_frame = await Window.next_frame()
  while not @day.is_over() {
    now = await Window.next_frame()
    speed = if @day.mail.is_all_delivered() { time_lapse } else { 1.0 }
    @lag -= speed * min(now - last_frame, longest_frame) / milliseconds_per_tick
    last_frame = now
    while @lag < 0.0 {
      advance()
      @lag += 1.0
    }
  }

  @phase = :over
  keep_best()
}

// A key that's let go in another window is never reported.
task pause_when_away {
  loop {
    await Window.wait_for(["blur", "visibilitychange"])
    pause()
  }
}
