import ./land { lap_length, meter }
import ./mail { Letter }
import ./pilots { Pilot }
import ./samples { plain }

fn play(edit day: Day, ticks: Int, is_holding: Bool) {
  for _ in 0..ticks { day.step(is_holding) }
}

test "the day starts at anchor in Applegarth, with that village's letters aboard" {
  day = Day.generate(1)
  expect day.anchored_at() == :applegarth and day.logbook.hops().is_empty()
  expect Village.all.map(village => day.mail.waiting_at(village)) == [0, 3, 3, 3, 3, 3]
}

test "flying over a village delivers nothing, and the hop is still under way at sunset" {
  var day = Day(plain(), Mail([Letter { contents: "A key", from: :applegarth, to: :bellcombe }]))
  play(edit day, sunset + 10, false)
  expect day.is_over() and day.balloon.basket.x > 2 * lap_length
  expect day.mail.carried_for(:bellcombe) == 1
  expect day.logbook.hops().map(hop => hop.arrival) == [none]
}

test "a shuffle along the hilltop isn't logged as a hop" {
  var day = Day(plain(), Mail([]))
  play(edit day, 20, false)
  play(edit day, 40, true)
  expect day.anchored_at() == :applegarth and day.balloon.basket.x > 370 * meter
  expect day.logbook.hops().is_empty()
}

test "the logbook agrees with someone who watched the whole day" (seed: u16, pilot: Pilot) {
  var day = Day.generate(seed), arrivals = List<(Village, Int, Int, Int)>(), collapses = 0
  var last_x = day.balloon.basket.x, warmths: List<Int> = [day.balloon.warmth]
  while not day.is_over() {
    was_collapsed = day.balloon.collapsed_for > 0
    day.step(pilot.holds(day))
    if day.balloon.collapsed_for > 0 and not was_collapsed { collapses += 1 }
    warmths.push(day.balloon.warmth)
    here = day.anchored_at() else continue
    if day.balloon.basket.x > last_x + 380 * meter {
      arrivals.push((here, day.tick, warmths.min() else 0, warmths.max() else 0))
    }

    (last_x, warmths) = (day.balloon.basket.x, [day.balloon.warmth])
  }

  hops = day.logbook.hops()
  expect arrivals == hops.filter_map(
    hop => hop.arrival.map(
      arrival => (arrival.village, Int(arrival.tick), Int(hop.coldest), Int(hop.warmest))
    )
  )
  expect hops.sum(hop => hop.collapses.size) == collapses
  expect hops.sum(hop => hop.arrival?.delivered else 0) == day.mail.delivered_count()
}

test "a pilot who holds after each fall has them all logged, on each of the first 60 days" {
  set_time_limit(2m)
  var wrong_days = List<Int>()
  for number in 1..=60 {
    var day = Day.generate(number), falls = 0
    while not day.is_over() {
      was_collapsed = day.balloon.collapsed_for > 0
      day.step(Pilot.jumpy.holds(day))
      if day.balloon.collapsed_for > 0 and not was_collapsed { falls += 1 }
    }

    if day.logbook.hops().sum(hop => hop.collapses.size) != falls { wrong_days.push(number) }
  }

  expect wrong_days == []
}

test "waiting for the shadows pays, and no day is hopeless" {
  seeds = List.filled_by(20, seed => seed)
  patient = seeds.map(seed => Pilot.patient.fly(seed).mail.delivered_count())
  hasty = seeds.map(seed => Pilot.hasty.fly(seed).mail.delivered_count())
  expect patient.all(count => count >= 10) and patient.count(count => count == 18) >= 10
  expect patient.sum() > hasty.sum() + 2 * seeds.size
}
