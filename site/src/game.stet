// The day that's being played, the one button, and the clock that drives them.
import router
import time
import ./announcer
import ./bests
import ./rules/calendar { DayNumber }
import ./rules/day { Day }
import ./rules/events { Events }
import ./rules/forecast
import ./rules/score { Score }
import ./rules/sun { Tick, ticks_per_second }

const milliseconds_per_tick = 1000.0 / F64(ticks_per_second)

// A longer gap between frames is a stall, and nobody should lose a hilltop to it.
const longest_frame = 250.0

// Once the last letter is delivered, the anchor stays down and the rest of the day hurries by.
const time_lapse = 8.0

pub type Phase = ready | playing | paused | over

// The anchor trails for as long as any key or finger is down.
pub type Holder = keyboard(code: Text) | pointer(id: Int)

// One go at a day, from its welcome card to its postcard.
type Flight {
  day: Day,
  // At anchor in shadow, this is when the sun will be back.
  shadow_end: Tick?,
  phase: Phase = :ready,
  holders: Set<Holder> = Set(),
  // How far the screen is behind the rules, as a fraction of a tick.
  lag: F64 = 0.0,
}

fn Flight.new(number: DayNumber) -> Flight {
  fresh = Day.generate(number)
  Flight { shadow_end: forecast.wait_for_sun(fresh), day: fresh }
}

fn Flight.step(edit self) -> Events {
  happened = events.step(edit @day, not @holders.is_empty() or @day.mail.is_all_delivered())
  @shadow_end = forecast.wait_for_sun(@day, a_tick_ago: @shadow_end)
  happened
}

pub var number: DayNumber = calendar.parse(router.query("day")) else today()
var flight = Flight(@number)

// A view reads just the part that it needs, since the lag changes on every frame.
pub live day = @flight.day
pub live shadow_end = @flight.shadow_end
pub live phase = @flight.phase
pub live is_holding = not @flight.holders.is_empty()
pub live lag = @flight.lag

fn today() -> DayNumber {
  calendar.number_of(time.date(Clock.now() + 1m * Window.utc_offset_minutes()))
}

// Holding is also the only way to start or resume, so the balloon never leaves before the player is
// ready.
pub fn hold(holder: Holder) {
  if @phase == :over { return }
  @flight.holders.add(holder)
  @flight.phase = :playing
}

pub fn release(holder: Holder) { @flight.holders.swap_remove(holder) }

pub fn pause() {
  @flight.holders = Set()
  if @phase == :playing { @flight.phase = :paused }
}

pub fn start_again() { @flight = Flight(@number) }

pub fn start_next_day() {
  @number = calendar.after(@number)
  router.replace("?day={@number}")
  start_again()
}

// A player may not stay for the sunset, so this is also done at each hilltop.
fn keep_best() { bests.keep(@number, Score(@flight.day.mail)) }

fn advance() {
  happened = @flight.step()
  announcer.announce(happened, @flight.day.mail)
  if happened.arrival is not none { keep_best() }
}

task play {
  run while @phase == :playing

  var last_frame = await Window.next_frame()
  while not @flight.day.is_over() {
    now = await Window.next_frame()
    speed = if @flight.day.mail.is_all_delivered() { time_lapse } else { 1.0 }
    @flight.lag -= speed * min(now - last_frame, longest_frame) / milliseconds_per_tick
    last_frame = now
    while @flight.lag < 0.0 {
      advance()
      @flight.lag += 1.0
    }
  }

  @flight.phase = :over
  keep_best()
}

// A key that's let go in another window is never reported.
task pause_when_away {
  loop {
    await Window.wait_for(["blur", "visibilitychange"])
    pause()
  }
}
