// What happens on a tick that the page has to respond to.
import ./day { Day }
import ./logbook { Arrival }

// An arrival is a catch that ends a hop.
pub data Events { has_caught: Bool, has_fallen: Bool, arrival: Arrival? }

// Moves the day on by a tick, and says what happened on it.
pub fn step(edit today: Day, is_holding: Bool) -> Events {
  was_anchored = today.balloon.grip is not none
  was_collapsed = today.balloon.collapsed_for > 0
  hops_before = today.logbook.finished.size
  today.step(is_holding)
  Events {
    has_caught: today.balloon.grip is not none and not was_anchored,
    has_fallen: today.balloon.collapsed_for > 0 and not was_collapsed,
    arrival: today.logbook.finished.get(hops_before)?.arrival,
  }
}
