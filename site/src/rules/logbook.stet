// The record of the day's hops, from which the evening's map is drawn.
import ./balloon { Balloon, Warmth, collapse_ticks }
import ./land { Point, hilltop_reach }
import ./sun { Tick }
import ./village { Village }

const ticks_per_sample = 4

// A shuffle along one hilltop doesn't end a hop there, but a whole lap back to it does.
const shortest_hop = 4 * hilltop_reach

pub data Sample { at: Point, warmth: Warmth }
pub data Arrival { village: Village, tick: Tick, delivered: Int }

// A hop runs from one hilltop to the next one where the anchor holds, with any stops in between.
pub data Hop {
  from: Village,
  left_at: Tick,
  track: List<Sample>,
  coldest: Warmth,
  warmest: Warmth,
  collapses: List<Point> = [],
  arrival: Arrival? = none,
}

fn Hop.new(from: Village, tick: Tick, balloon: Balloon) -> Hop {
  warmth = balloon.warmth
  start = Sample { at: balloon.basket, warmth }
  Hop { from, left_at: tick, track: [start], coldest: warmth, warmest: warmth }
}

pub fn Hop.start(self) -> Point { @track[0].at }

pub fn Hop.end(self) -> Point { @track[@track.size - 1].at }

fn Hop.has_fallen(self) -> Bool { not @collapses.is_empty() }

fn Hop.extend(edit self, tick: Tick, balloon: Balloon) {
  @coldest = min(@coldest, balloon.warmth)
  @warmest = max(@warmest, balloon.warmth)
  if balloon.collapsed_for == collapse_ticks { @collapses.push(balloon.basket) }
  if tick % ticks_per_sample == 0 {
    @track.push(Sample { at: balloon.basket, warmth: balloon.warmth })
  }
}

pub type Logbook { pub readonly finished: List<Hop>, pub readonly current: Hop }
  claim @current.arrival is none and not @current.track.is_empty()

pub fn Logbook.new(village: Village, balloon: Balloon) -> Logbook {
  Logbook { finished: [], current: Hop(village, 0, balloon) }
}

// `village` is where the anchor is holding, and `delivered` is how many letters it has just had.
pub fn Logbook.record(edit self, tick: Tick, balloon: Balloon, village: Village?, delivered: Int) {
  @current.extend(tick, balloon)
  here = village else return

  has_arrived = here != @current.from or balloon.basket.x - @current.start().x > shortest_hop
  if has_arrived {
    @finished.push(Hop { ..@current, arrival: Arrival { village: here, tick, delivered } })
  }

  // After a fall, anchoring on the hilltop that was being left is only a stop along the hop.
  if has_arrived or not @current.has_fallen() { @current = Hop(here, tick, balloon) }
}

// Every hop so far, including one that's still under way.
pub fn Logbook.hops(self) -> List<Hop> {
  // The postcard is given this list, so it has to have every cold landing and every delivery.
  claim result.flat_map(hop => hop.collapses) == cold_landings(self)
  claim result.sum(hop => hop.arrival?.delivered else 0) == deliveries(self)

  if @current.track.size > 1 or @current.has_fallen() { @finished + [@current] } else { @finished }
}

// The cold landings of all the hops, in order.
pub spec fn cold_landings(logbook: Logbook) -> [Point] {
  logbook.finished.flat_map(hop => hop.collapses) + logbook.current.collapses
}

// The letters that the hops say they delivered, all told.
pub spec fn deliveries(logbook: Logbook) -> Int {
  logbook.finished.sum(hop => hop.arrival?.delivered else 0)
}
