// The villagers' help after a near miss.
import ./balloon { Balloon, rope_length, warmth_to_float }
import ./day { Day }
import ./land { Point, lap_length, meter }
import ./pilots { Masher, fly_by_clock, holds_by_clock }
import ./samples { at, plain }
import ./sun { clock_time }
import ./village { Village }

// The balloon after one more tick over the plain, by when `rope` has paid out.
fn held_from(basket: Point, rope: Int) -> Balloon {
  var balloon = Balloon { basket, warmth: warmth_to_float(basket.y), rope: rope - 6 * meter }
  balloon.step(plain(), 0, true)
  balloon
}

fn grip_from(basket: Point, rope: Int = rope_length) -> Point? { held_from(basket, rope).grip }

test "every village takes an anchor from 40 m outside either flag, and no further, on any lap" {
  (hill, lap, side) = (each(0..6), each(0, 1, 20), each(-1, 1))
  flag = (350 + 700 * hill + 80 * side) * meter + lap * lap_length
  for (outside, held) in [(-1, -1), (0, 0), (1, 0), (4000, 0), (4001, 4001)] {
    expect grip_from(Point { x: flag + side * outside, y: 150 * meter })
      == Point { x: flag + side * held, y: 100 * meter }
  }
}

// Applegarth's flags are at 270 m and 430 m. From 35 m along and 120 m up, one is just 125 m away.
test "the villagers take the anchor to a flag that’s 125 m away, and not a centimeter further" {
  (x, flag) = each((235, 270), (465, 430))
  rope = each(120, 125) * meter
  expect grip_from(at(x, 220), rope: rope) == at(flag, 100)
  further = Point { x: x * meter + (x - flag).clamp(-1, 1), y: 220 * meter }
  expect grip_from(further, rope: rope) == Point { ..further, y: 100 * meter }
}

test "the villagers pull out the rest of the rope only if what’s out is short of the flag" {
  (x, height, rope, flag) = each((466, 27, 45, 430), (264, 0, 6, 270))
  is_short = each(false, true)
  var basket = at(x, 100 + height)
  if is_short { basket.x += (x - flag).clamp(-1, 1) }
  balloon = held_from(basket, rope * meter)
  expect balloon.grip == at(flag, 100)
  expect balloon.rope == if is_short { 125 * meter } else { rope * meter }
}

test "the villagers wait for the anchor to reach the slope, though it could reach their flag" {
  var world = plain()
  world.land.heights[27] = 120 * meter
  var balloon = Balloon { basket: at(250, 226), warmth: 60_000, rope: rope_length }
  balloon.step(world, 0, true)
  expect balloon.grip is none
}

// The first catch of a flight: when it is, and how many meters past a summit the basket and the
// anchor are.
fn first_catch(number: Int, times: Str, village: Village) -> (Text, F64, F64) {
  var day = Day.generate(number)
  summit = day.world.land.summit(village).x
  while not day.is_over() {
    was = copy day.balloon
    day.step(holds_by_clock(day, times))
    if was.grip is none and day.balloon.grip is some(grip) {
      if day.anchored_at() is none or (grip.x - summit).abs() < 80 * meter {
        expect grip.x == was.basket.x
      }

      [below, held] = [was.basket.x, grip.x].map(x => (F64(x - summit) / 100.0).round()) else break
      return (clock_time(day.tick), below, held)
    }
  }

  panic("the anchor never caught")
}

test "a near miss holds at the nearer flag, and any other catch is straight below" {
  expect first_catch(8, "7:01 7:33", :bellcombe) == ("7:36", -100.0, -80.0)
  expect first_catch(8, "7:01 7:30", :bellcombe) == ("7:36", -119.0, -80.0)
  expect first_catch(8, "7:01 7:29", :bellcombe) == ("7:36", -124.0, -124.0)
  expect first_catch(1, "7:06 7:57", :bellcombe) == ("7:58", 101.0, 80.0)
  expect first_catch(1, "7:20 7:35", :bellcombe) == ("8:09", -103.0, -80.0)
  expect first_catch(8, "7:01 7:07", :applegarth) == ("7:08", 102.0, 80.0)
  expect first_catch(8, "7:01 7:08", :applegarth) == ("7:09", 121.0, 121.0)
  (time, below, held) = first_catch(8, "7:01 7:37", :bellcombe)
  expect time == "7:40" and held == below and held.abs() < 80.0
}

// These have 12 m, 12 m and 30 m of rope out. The first flag is 12.1 m away, and the last 37.5 m.
test "after a low hold, the villagers pull out more rope to reach their flag" {
  expect first_catch(11, "7:35 8:52", :castle_crag) == ("8:52", -83.0, -80.0)
  expect first_catch(1, "7:34 8:21", :bellcombe) == ("8:21", 90.0, 80.0)
  expect first_catch(1, "7:06 7:44", :bellcombe) == ("7:44", -107.0, -80.0)
}

// The first flag is 125.06 m from the basket.
test "a high hold over a gentle slope can leave the flag out of the whole rope’s reach" {
  expect first_catch(10, "7:19 7:36", :bellcombe) == ("8:17", 100.0, 100.0)
  expect first_catch(16, "7:10 7:33", :bellcombe) == ("7:56", -112.0, -112.0)
}

test "a warm balloon settles at its usual mooring from either flag" {
  (times, until, side) = each(("7:01 7:30", "7:55", -1), ("7:01 7:07", "7:22", 1))
  day = fly_by_clock(8, times, until: until)
  summit = day.world.land.summit(if side < 0 { :bellcombe } else { :applegarth })
  expect day.balloon.grip == Point { ..summit, x: summit.x + side * 80 * meter }
  expect (day.balloon.basket.x - summit.x - (side * 80 + 16) * meter).abs() < meter
  expect (day.balloon.basket.y - summit.y - 34 * meter).abs() < meter
}

test "a balloon whose rope was pulled out settles at that mooring too, once it’s warm" {
  day = fly_by_clock(1, each("7:06 7:44", "7:34 8:21"), until: "12:00")
  grip = day.balloon.grip else panic("the anchor didn't hold")
  expect (day.balloon.basket.x - grip.x - 16 * meter).abs() < meter
}

// Where README.md's rule puts an anchor that catches, found by going through every flag so far.
fn place_to_hold(day: Day, basket: Point) -> Int {
  for lap in 0..=basket.x / lap_length {
    for village in Village.all {
      summit = day.world.land.summit(village)
      for side in [-1, 1] {
        flag = summit.x + lap * lap_length + side * 80 * meter
        squared = (basket.x - flag).pow(2) + (basket.y - summit.y).pow(2)
        is_in_reach = squared <= (125 * meter).pow(2)
        if 0 < side * (basket.x - flag) <= 40 * meter and is_in_reach { return flag }
      }
    }
  }

  basket.x
}

test "each catch is where a plain model puts it, whatever is pressed" (
  seed: u16,
  presses_seed: u16,
) {
  var day = Day.generate(seed), masher = Masher(presses_seed)
  while not day.is_over() {
    was = copy day.balloon
    day.step(masher.holds())
    if was.grip is none and day.balloon.grip is some(grip) {
      expect grip.x == place_to_hold(day, was.basket)
    }
  }
}
