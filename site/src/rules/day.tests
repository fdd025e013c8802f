import ./land { Point, hilltop_reach, lap_length, meter }
import ./logbook { Arrival, Hop, Sample }
import ./mail { Letter }
import ./pilots { Masher, Pilot }
import ./samples { plain }

fn play(edit day: Day, ticks: Int, is_holding: Bool) {
  for _ in 0..ticks { day.step(is_holding) }
}

test "the day starts at anchor in Applegarth, with that village's letters aboard" {
  day = Day.generate(1)
  expect day.anchored_at() == :applegarth and day.logbook.hops().is_empty()
  expect Village.all.map(village => day.mail.waiting_at(village).size) == [0, 3, 3, 3, 3, 3]
}

test "flying over a village delivers nothing, and the hop is still under way at sunset" {
  var day = Day(plain(), Mail([Letter { contents: "A key", from: :applegarth, to: :bellcombe }]))
  play(edit day, sunset + 10, false)
  expect day.is_over() and day.balloon.basket.x > 2 * lap_length
  expect day.mail.carried_for(:bellcombe).size == 1
  expect day.logbook.hops().map(hop => hop.arrival) == [none]
}

test "a shuffle along the hilltop isn't logged as a hop" {
  var day = Day(plain(), Mail([]))
  play(edit day, 20, false)
  play(edit day, 40, true)
  expect day.anchored_at() == :applegarth and day.balloon.basket.x > 370 * meter
  expect day.logbook.hops().is_empty()
}

data Watched {
  from: Village,
  left_at: Int,
  coldest: Int,
  warmest: Int,
  track: List<Sample>,
  falls: List<Point> = [],
  arrival: Arrival? = none,
}

fn sample_of(day: Day) -> Sample {
  Sample { at: day.balloon.basket, warmth: day.balloon.warmth }
}

fn Watched.new(from: Village, day: Day) -> Watched {
  warmth = day.balloon.warmth
  Watched { from, left_at: day.tick, coldest: warmth, warmest: warmth, track: [sample_of(day)] }
}

// Plays a day while keeping a log by README.md's rules, and compares that with the logbook.
fn expect_true_logbook(seed: Int, holds: fn(Day) -> Bool) {
  var day = Day.generate(seed), seen = List<Watched>()
  var trip = Watched(home, day), hilltop_left = day.world.land.summit(home), delivered_before = 0
  while not day.is_over() {
    was_collapsed = day.balloon.collapsed_for > 0
    day.step(holds(day))
    if day.balloon.collapsed_for > 0 and not was_collapsed { trip.falls.push(day.balloon.basket) }
    trip.coldest = min(trip.coldest, day.balloon.warmth)
    trip.warmest = max(trip.warmest, day.balloon.warmth)
    if day.tick % 4 == 0 { trip.track.push(sample_of(day)) }
    here = day.anchored_at() else continue
    hilltop = day.world.land.summit_on_lap(here, day.balloon.basket.x)
    if hilltop != hilltop_left {
      delivered = day.mail.delivered_count() - delivered_before
      seen.push(Watched { ..trip, arrival: Arrival { village: here, tick: day.tick, delivered } })
      (trip, hilltop_left) = (Watched(here, day), hilltop)
      delivered_before += delivered
    } else if trip.falls.is_empty() {
      trip = Watched(here, day)
    }
  }

  if trip.left_at < sunset { seen.push(trip) }
  hops = day.logbook.hops()
  expect seen == hops.map(hop => {
    Hop { from, left_at, coldest, warmest, track, collapses, arrival } = hop
    Watched { from, left_at, coldest, warmest, track, falls: collapses, arrival }
  })

  expect hops.sum(hop => hop.arrival?.delivered else 0) == day.mail.delivered_count()
}

test "the logbook agrees with someone who watched the whole day" (seed: u16, pilot: Pilot) {
  expect_true_logbook(seed, day => pilot.holds(day))
}

test "the logbook agrees with that watcher whatever is pressed" (seed: u16, presses_seed: u16) {
  var masher = Masher(presses_seed)
  expect_true_logbook(seed, _ => masher.holds())
}

test "after a fall and a stop on a hilltop, a whole lap back to it ends the hop" {
  var day = Day.generate(1)
  play(edit day, 680, true)
  play(edit day, 80, false)
  play(edit day, 800, true)
  expect day.anchored_at() == home and day.logbook.finished.is_empty()

  next_lap = day.world.land.summit(home).x + lap_length
  while not day.is_over() { day.step(day.balloon.basket.x >= next_lap - hilltop_reach) }
  expect day.logbook.hops().map(hop => (Int(hop.left_at), hop.arrival?.village))
    == [(680, some(home))]
}

test "a pilot who holds after each fall has them all logged, on each of the first 60 days" {
  set_time_limit(2m)
  var wrong_days = List<Int>()
  for number in 1..=60 {
    var day = Day.generate(number), falls = 0
    while not day.is_over() {
      was_collapsed = day.balloon.collapsed_for > 0
      day.step(Pilot.jumpy.holds(day))
      if day.balloon.collapsed_for > 0 and not was_collapsed { falls += 1 }
    }

    if day.logbook.hops().sum(hop => hop.collapses.size) != falls { wrong_days.push(number) }
  }

  expect wrong_days == []
}

test "waiting for the shadows pays, and no day is hopeless" {
  seeds = List.filled_by(20, seed => seed)
  patient = seeds.map(seed => Pilot.patient.fly(seed).mail.delivered_count())
  hasty = seeds.map(seed => Pilot.hasty.fly(seed).mail.delivered_count())
  expect patient.all(count => count >= 10) and patient.count(count => count == 18) >= 10
  expect patient.sum() > hasty.sum() + 2 * seeds.size
}
