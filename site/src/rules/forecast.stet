// Where the balloon will go in the next few seconds, if the anchor is up from now on.
import ./day { Day }
import ./land { Point }
import ./sun { sunset, ticks_per_second }

// This is about two thirds of a crossing, which leaves the rest to the player's judgment.
const seconds_shown = 7
const ticks_per_mark = 10

pub type Outlook = sun | shade | collapse
pub data Mark { at: Point, outlook: Outlook }

pub fn marks(today: Day, seconds: Int = seconds_shown) -> List<Mark> {
  if today.balloon.collapsed_for > 0 { return [] }
  var balloon = copy today.balloon, found = List<Mark>()
  for tick in today.tick..min(today.tick + seconds * ticks_per_second, sunset) {
    balloon.step(today.world, tick, false)
    if balloon.collapsed_for > 0 {
      found.push(Mark { at: balloon.basket, outlook: :collapse })
      break
    }

    if (tick + 1 - today.tick) % ticks_per_mark == 0 {
      is_sunlit = today.world.is_sunlit(balloon.envelope(), tick + 1)
      found.push(Mark { at: balloon.basket, outlook: if is_sunlit { :sun } else { :shade } })
    }
  }

  found
}
