import ./land { lap_length, meter }
import ./samples { at, plain }
import ./sun { noon, sunset }

fn one_low_cloud() -> World {
  World {
    ..plain(),
    clouds: [Cloud { layer: :low, start_x: 1000 * meter, half_width: 100 * meter }],
  }
}

test "at noon a shadow is straight below where its cloud has drifted to, on every lap" {
  world = one_low_cloud()
  middle = 1000 + 2250 + each(-4200, 0, 8400)
  expect [-101, -100, 100, 101].map(x => world.is_sunlit(at(middle + x, 300), noon))
    == [true, false, false, true]
}

test "in the morning a shadow slants upwind, and further for a lower point" {
  world = one_low_cloud()
  expect world.is_sunlit(at(1000, 230), 0)
  expect not world.is_sunlit(at(580, 230), 0)
  expect world.is_sunlit(at(580, 430), 0)
  expect not world.is_sunlit(at(790, 430), 0)
}

test "a hill shades the side that's away from the sun" {
  var world = plain()
  world.land.heights[100] = 300 * meter
  expect [780, 800, 1100].map(x => world.is_sunlit(at(x, 100), 0)) == [true, false, true]
  expect [900, 1860, 1880].map(x => world.is_sunlit(at(x, 100), sunset)) == [true, false, true]
}

// Walks up the line to the sun, and returns how near it comes to anything, in centimeters. That's
// negative if it goes inside.
fn closest_approach(world: World, from: Point, tick: Tick) -> Int {
  var closest = lap_length
  for y in from.y..900 * meter by 20 {
    x = from.x + (y - from.y) * slant_at(tick) / slant_scale
    closest = min(closest, y - world.land.height_at(x))
    for cloud in world.clouds {
      rise = y - cloud.layer.base
      if rise < 0 or rise > cloud.layer.thickness { continue }
      ahead = (x - cloud.start_x - cloud.layer.speed * tick).floor_mod(lap_length)
      closest = min(closest, min(ahead, lap_length - ahead) - (cloud.half_width - rise))
    }
  }

  closest
}

test "sun and shade agree with a walk up the line" (seed: u16, x: u16, lift: u8, tick: Tick) {
  world = World.generate(seed)
  across = Int(x) * 37
  point = Point { x: across, y: world.land.height_at(across) + (Int(lift) + 10) * meter }
  closest = closest_approach(world, point, tick)

  // The walk can step over a corner, since a step of 20 cm up may be nearly a meter along.
  expect if world.is_sunlit(point, tick) { closest >= -2 } else { closest < 2 * meter }
}
