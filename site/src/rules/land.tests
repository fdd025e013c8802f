import random
import ./samples { plain }

test "the ground runs straight between posts, and the last post leads to the first" {
  var heights: List<Height> = List.filled(post_count, 0)
  heights[0] = 4000
  heights[1] = 2000
  land = Land(heights, plain().land.summits)
  expect [0, 250, 1000, 1500].map(x => land.height_at(x)) == [4000, 3500, 2000, 1000]
  expect land.height_at(-250) == 3000 and land.height_at(lap_length + 250) == 3500
}

test "a hilltop is level, and belongs to its village from edge to edge on every lap" (
  seed: u32,
  village: Village,
  lap: u8,
) {
  var rng = random.new(seed)
  land = Land.generate(edit rng)
  summit = land.summit(village)
  middle = summit.x + Int(lap) * lap_length
  for side in [-1, 1] {
    edge = middle + side * 80 * meter
    expect land.height_at(edge) == summit.y
    expect land.village_at(edge) == village
    expect land.village_at(edge + side) is none
  }

  expect land.next_village(middle + 80 * meter) == village
  expect land.next_village(middle + 80 * meter + 1) == village.downwind(1)
}

test "there are no cliffs, even where the ring closes" (seed: u32) {
  var rng = random.new(seed)
  land = Land.generate(edit rng)
  for post in 0..post_count {
    expect (land.post_height(post + 1) - land.post_height(post)).abs() < 25 * meter
  }
}
