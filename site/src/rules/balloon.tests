import ./clouds { Layer }
import ./pilots { Masher }
import ./samples { at, overcast, plain }
import ./sun { sunset }

fn after(seconds: Int, take balloon: Balloon, world: World, is_holding: Bool) -> Balloon {
  for tick in 0..seconds * ticks_per_second { balloon.step(world, tick, is_holding) }
  balloon
}

fn floating_at(meters: Int) -> Balloon {
  Balloon { basket: at(0, meters), warmth: warmth_to_float(meters * meter) }
}

test "sunshine warms and lifts the balloon, and shade cools and sinks it" {
  start = floating_at(300)
  sunny = after(3, start, plain(), false)
  shaded = after(3, start, overcast(), false)
  expect shaded.warmth < start.warmth < sunny.warmth
  expect shaded.basket.y < 280 * meter and sunny.basket.y > 320 * meter
  expect 150 * meter < shaded.basket.x < sunny.basket.x
}

test "from half warm, three seconds of sun bring the balloon to 73%, and three of shade to 33%" {
  start = Balloon { basket: at(0, 300), warmth: full_warmth / 2 }
  expect percent(after(3, start, plain(), false).warmth) == 73
  expect percent(after(3, start, overcast(), false).warmth) == 33
}

// At 7:00, the line climbs 100 m in 105 m. So from 895 m along and 200 m up, it grazes this peak.
test "the line to the sun starts 62 m above the basket" {
  var world = plain()
  world.land.heights[100] = 300 * meter
  shortfall = each(0, 1)
  var balloon = Balloon { basket: at(895, 200 - 62), warmth: 50_000 }
  balloon.basket.y -= shortfall
  balloon.step(world, 0, false)
  expect (balloon.warmth > 50_000) == (shortfall == 0)
}

test "even the warmest balloon stays below the clouds" {
  balloon = after(60, floating_at(300), plain(), false)
  expect 500 * meter < balloon.basket.y and balloon.envelope().y < Layer.low.base - 40 * meter
}

test "the anchor catches from 125 m up, and not from a centimeter higher" {
  spare = each(0, 1)
  var balloon = Balloon { ..floating_at(225), rope: rope_length }
  balloon.basket.y += spare
  balloon.step(plain(), 0, true)
  expect balloon.grip == if spare == 0 { some(at(0, 100)) } else { none }
}

test "a stowed anchor takes 21 ticks to pay out, and as long to haul in" {
  var balloon = floating_at(400), ropes = List<Int>()
  for tick in 0..44 {
    balloon.step(plain(), tick, tick < 22)
    ropes.push(balloon.rope / meter)
  }

  expect ropes[..2] == [6, 12] and ropes[19..24] == [120, 125, 125, 119, 113]
  expect ropes[41..] == [5, 0, 0]
}

test "a stowed anchor catches on the tick when enough rope is out" {
  // From 124 m, the anchor has dragged the basket below 120 m by the time that much is out.
  (clearance, ticks) = each((0, 1), (6, 1), (7, 2), (63, 11), (124, 20))
  var balloon = floating_at(100 + clearance)
  for tick in 0..ticks {
    expect balloon.grip is none
    balloon.step(plain(), tick, true)
  }

  expect balloon.grip is not none
}

test "letting go at a mooring leaves only the taut rope to haul in" {
  var balloon = Balloon.moored_at(at(0, 100))
  balloon.step(plain(), 0, false)
  expect balloon.rope == (34 - 6) * meter
}

test "a balloon that's caught is winched down to its mooring, and stays there" {
  balloon = after(20, floating_at(200), plain(), true)
  grip = balloon.grip else panic("the anchor didn't hold")
  expect grip.x < 30 * meter
  expect (balloon.basket.y - 134 * meter).abs() < meter
  expect (balloon.basket.x - grip.x - 16 * meter).abs() < meter
}

test "an anchor that trails in the air slows the balloon and drags it lower" {
  trailing = after(3, floating_at(400), plain(), true)
  free = after(3, floating_at(400), plain(), false)
  expect trailing.grip is none
  expect trailing.basket.x < free.basket.x * 2 / 3
    and trailing.basket.y < free.basket.y - 20 * meter
}

test "a balloon that comes down cold collapses, and flies again once the sun has refilled it" {
  fallen = after(2, Balloon { basket: at(0, 110), warmth: 10_000 }, plain(), false)
  expect fallen.basket.y == 100 * meter and fallen.warmth == 0 and fallen.collapsed_for > 0
  expect after(3, fallen, plain(), false).basket == fallen.basket
  expect after(11, fallen, plain(), false).basket.y > 120 * meter
}

// A balloon this cold gains 4 cm a tick on its way down, so it meets the plain at `speed`.
fn about_to_land(speed: Int) -> Balloon {
  Balloon { basket: Point { x: 0, y: 100 * meter + 1 }, warmth: 10_000, climb: 4 - speed }
}

test "a landing is hard at 22 cm a tick, and not at 21" {
  world = each(plain(), overcast())
  var soft = about_to_land(21), hard = about_to_land(22)
  soft.step(world, 0, false)
  hard.step(world, 0, false)
  expect soft.basket == at(0, 100) and soft.collapsed_for == 0 and soft.warmth > 9000
  expect hard.basket == at(0, 100) and hard.collapsed_for > 0 and hard.warmth == 0
}

test "a collapsed balloon lies cold in the sun for just five seconds, whatever is pressed" (
  presses_seed: u16,
) {
  world = plain()
  var balloon = about_to_land(22), masher = Masher(presses_seed)
  balloon.step(world, 0, false)
  for tick in 1..=200 {
    balloon.step(world, tick, masher.holds())
    expect balloon.basket == at(0, 100) and balloon.warmth == 0
  }

  balloon.step(world, 201, masher.holds())
  expect balloon.warmth > 0
}

test "a hold on the very last tick saves any fall" (seed: u16, presses_seed: u16) {
  world = World.generate(seed)
  var balloon = Balloon.moored_at(world.land.summit(:applegarth)), masher = Masher(presses_seed)
  for tick in 0..sunset {
    var held = copy balloon
    held.step(world, tick, true)
    expect held.collapsed_for <= balloon.collapsed_for
    balloon.step(world, tick, masher.holds())
  }
}

test "a cold balloon that's anchored in time settles without collapsing" {
  balloon = after(2, Balloon { basket: at(0, 110), warmth: 10_000 }, overcast(), true)
  expect balloon.basket.y == 100 * meter and balloon.collapsed_for == 0
}

test "a balloon that's left to itself is never stuck for good" (seed: u16) {
  world = World.generate(seed)
  start = Balloon.moored_at(world.land.summit(:applegarth))
  expect after(sunset / ticks_per_second, start, world, false).basket.x > 2000 * meter
}
