// One line that tells the player what's happening, and what the button can do about it.
import ./balloon { rope_length, warmth_to_float }
import ./day { Day }
import ./forecast
import ./land { Point, hilltop_reach, meter }
import ./sun { sunset }
import ./village { Village }

const seconds_of_warning = 2

// A hop starts at anchor, so within 205 m of a summit, and summits are at least 580 m apart. This
// far downwind of its start is past the flags that it left, and not yet past the next ones.
const clear_of_start = 320 * meter

pub data Advice { text: Text, is_urgent: Bool = false }

// The next hilltop that there's still a chance of catching, not counting the one just left.
pub fn heading(today: Day) -> Village {
  x = today.balloon.grip?.x else today.balloon.basket.x
  today.world.land.next_village(max(x, today.logbook.current.start().x + clear_of_start))
}

pub fn for_day(today: Day) -> Advice {
  if today.mail.is_all_delivered() {
    Advice { text: "Every letter is delivered. Enjoy the sunset." }
  } else if today.balloon.collapsed_for > 0 {
    Advice { text: "You came down cold. Shaking out the balloon…" }
  } else if today.balloon.grip is not none {
    at_anchor(today)
  } else {
    adrift(today)
  }
}

fn at_anchor(today: Day) -> Advice {
  place = today.anchored_at().map(here => "at {here.title}") else "short of {heading(today).title}"
  is_warm = today.balloon.warmth > warmth_to_float(today.balloon.basket.y)
  plan = if is_warm {
    "Let go when the dots cross the valley."
  } else if today.is_sunlit() {
    "Hold on and warm up."
  } else {
    "Too cold to float. Hold on."
  }

  Advice { text: "Anchored {place}. {plan}" }
}

fn adrift(today: Day) -> Advice {
  (ground, basket) = (today.world.land, today.balloon.basket)
  next = heading(today)
  clearance = basket.y - ground.height_at(basket.x)
  to_go = ground.distance_past(next, basket.x) - 2 * hilltop_reach
  if to_go <= 0 and clearance <= rope_length and would_catch(today, next) {
    Advice { text: "Over {next.title}. Hold now!", is_urgent: true }
  } else if coming_fall(today) is some(place) {
    // A hold saves a fall however late it comes, and one before the flags would lose the hilltop.
    if to_go > 0 and ground.is_on_hilltop(next, place.x) {
      Advice { text: "Coming down on {next.title}. Get ready to hold." }
    } else {
      Advice { text: "Coming down cold! Hold to catch the ground.", is_urgent: true }
    }
  } else if to_go < 300 * meter and basket.y > ground.summit(next).y + rope_length {
    Advice { text: "Too high for the rope at {next.title}. Hold to sink." }
  } else if clearance == 0 {
    Advice { text: "On the ground, until the sun lifts you." }
  } else if to_go <= 0 {
    Advice { text: "Drifting past {next.title}." }
  } else {
    Advice { text: "Drifting toward {next.title}." }
  }
}

// Where the balloon is about to come down cold, if the anchor stays up.
fn coming_fall(today: Day) -> Point? {
  last = try forecast.marks(today, seconds: seconds_of_warning).last()
  if last.outlook == :collapse { last.at } else { none }
}

// Whether a hold from now on would catch the hilltop below. The rope takes half a second to pay
// out, and by then the balloon may have passed the far flag, or climbed out of reach.
fn would_catch(today: Day, below: Village) -> Bool {
  var craft = copy today.balloon
  for tick in today.tick..sunset {
    if not today.world.land.is_on_hilltop(below, craft.basket.x) { break }
    craft.step(today.world, tick, true)
    if craft.grip is not none { return true }
  }

  false
}
