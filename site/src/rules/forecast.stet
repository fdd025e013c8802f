// What's coming: where the balloon will go if the anchor is up, and how long a shadow will last if
// it's down.
import ./day { Day }
import ./land { Point }
import ./sun { Tick, sunset, ticks_per_second }

// This is about two thirds of a crossing, which leaves the rest to the player's judgment.
const seconds_shown = 7
const ticks_per_mark = 10

pub type Outlook = sun | shade | collapse
pub data Mark { at: Point, outlook: Outlook }

pub fn marks(today: Day, seconds: Int = seconds_shown) -> List<Mark> {
  if today.balloon.collapsed_for > 0 { return [] }
  var balloon = copy today.balloon, found = List<Mark>()
  for tick in today.tick..min(today.tick + seconds * ticks_per_second, sunset) {
    balloon.step(today.world, tick, false)
    if balloon.collapsed_for > 0 {
      found.push(Mark { at: balloon.basket, outlook: :collapse })
      break
    }

    if (tick + 1 - today.tick) % ticks_per_mark == 0 {
      is_sunlit = today.world.is_sunlit(balloon.envelope(), tick + 1)
      found.push(Mark { at: balloon.basket, outlook: if is_sunlit { :sun } else { :shade } })
    }
  }

  found
}

// When the shadow ends, if the balloon is at anchor in one. That's too slow to work out on every
// tick, so the answer from a tick ago is kept until the sun comes or the anchor is let go.
pub fn wait_for_sun(today: Day, a_tick_ago: Tick? = none) -> Tick? {
  if today.balloon.grip is none or today.is_sunlit() { return none }
  a_tick_ago else shadow_end(today)
}

// When the sun next reaches a balloon whose anchor is held from now on, or else the sunset. The
// balloon sinks and swings while it waits, so this has to follow it.
fn shadow_end(today: Day) -> Tick {
  var balloon = copy today.balloon
  for tick in today.tick..sunset {
    if today.world.is_sunlit(balloon.envelope(), tick) { return tick }
    balloon.step(today.world, tick, true)
  }

  sunset
}
