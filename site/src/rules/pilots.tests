// Players for the tests, who have only the one button that a person has.
import random { Rng }
import ./balloon { Balloon, rope_length }
import ./day { Day }
import ./land { hilltop_reach, meter }
import ./sun { clock_time, sunset, ticks_per_second }
import ./village { Village }
import ./world { World }

// Once aloft, both pilots trail the anchor over a new hilltop, or to come down to one in time.
fn holds_aloft(balloon: Balloon, world: World, from: Village) -> Bool {
  next = world.land.next_village(balloon.basket.x)
  if next == from or balloon.grip is not none { return false }
  to_go = world.land.distance_past(next, balloon.basket.x) - 2 * hilltop_reach
  too_high_by = balloon.basket.y - world.land.summit(next).y - rope_length
  to_go <= 0 or too_high_by > to_go / 4 - 20 * meter
}

// This aims between the flags, and doesn't count on the villagers.
fn would_arrive(day: Day, from: Village) -> Bool {
  var balloon = copy day.balloon
  for tick in day.tick..min(day.tick + 18 * ticks_per_second, sunset) {
    below = balloon.basket.x
    balloon.step(day.world, tick, holds_aloft(balloon, day.world, from))
    if balloon.collapsed_for > 0 { return false }
    if balloon.grip is not none { return day.world.land.village_at(below) == from.downwind(1) }
  }

  false
}

// The hasty pilot lets go at once. So does the jumpy one, who also holds for as long as the balloon
// lies collapsed. The patient one waits until the shadows line up.
pub type Pilot = hasty | jumpy | patient

pub fn Pilot.holds(self, day: Day) -> Bool {
  if self == :jumpy and day.balloon.collapsed_for > 0 { return true }
  here = day.anchored_at() else return holds_aloft(day.balloon, day.world, day.logbook.current.from)
  if day.mail.is_all_delivered() { return true }
  self == :patient and not (day.tick % 20 == 0 and would_arrive(day, here))
}

pub fn Pilot.fly(self, seed: Int) -> Day {
  var day = Day.generate(seed)
  while not day.is_over() { day.step(@holds(day)) }
  day
}

// The day begins with a hold. The button is let go at the first of these times, held at the next,
// and so on.
pub fn holds_by_clock(day: Day, times: Str) -> Bool {
  now = clock_time(day.tick).pad_start(5)
  times.words().list().count(time => time.pad_start(5) <= now) % 2 == 0
}

pub fn fly_by_clock(number: Int, times: Str, until: Str = "19:00") -> Day {
  var day = Day.generate(number)
  while clock_time(day.tick) != until { day.step(holds_by_clock(day, times)) }
  day
}

// A player who presses at random. The seed also sets the pace, from a flutter to ten-second holds.
pub type Masher { rng: Rng, mean_ticks: Int, is_holding: Bool = true }

pub fn Masher.new(seed: Int) -> Masher {
  var rng = random.new(seed)
  mean_ticks = [5, 40, 160, 400][rng.below(4)]
  Masher { rng, mean_ticks }
}

pub fn Masher.holds(edit self) -> Bool {
  if @rng.below(@mean_ticks) == 0 { @is_holding = not @is_holding }
  @is_holding
}

// Plays on for about ten minutes, for a check that's too slow to make on every tick. The forecast's
// marks are 10 ticks apart and a track's samples 4, so a prime number stops at every tick between.
pub fn Masher.play_a_while(edit self, edit day: Day) {
  for _ in 0..97 { day.step(@holds()) }
}
