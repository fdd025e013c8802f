// Clouds circle the ring of hills at three heights, and each height has a wind of its own.
import random { Rng }
import ./land { lap_length, meter }
import ./sun { SunLine, Tick, slant_scale }

// A speed is in centimeters a tick. The middle layer runs against the others.
pub table Layer | base: Int   | thickness: Int | speed: Int | count: Int | usual_width: Int {
  low           | 630 * meter | 62 * meter     | 75         | 5          | 200 * meter
  middle        | 735 * meter | 44 * meter     | -55        | 5          | 150 * meter
  high          | 822 * meter | 26 * meter     | 265        | 3          | 240 * meter
}

// A cloud has a flat base and a flat top, and its shoulders lean in at 45 degrees.
pub data Cloud { layer: Layer, start_x: Int, half_width: Int }
  where half_width >= layer.thickness + meter

pub fn Cloud.middle(self, tick: Tick) -> Int { @start_x + @layer.speed * tick }

// A shadow's edges are measured from its cloud's middle, and multiplied by slant_scale so that
// nothing is rounded.
pub data Shadow { left: Int, right: Int }

// The shadow at height y stretches over those of the cloud's four corners.
pub fn Cloud.shadow_at(self, y: Int, slant: Int) -> Shadow {
  base_shift = -slant * (@layer.base - y)
  top_shift = base_shift - slant * @layer.thickness
  base_half = @half_width * slant_scale
  top_half = (@half_width - @layer.thickness) * slant_scale
  Shadow {
    left: min(base_shift - base_half, top_shift - top_half),
    right: max(base_shift + base_half, top_shift + top_half),
  }
}

// Whether the line is inside the cloud when it's `rise` above the base, on a given lap of the ring.
spec fn is_inside(cloud: Cloud, line: SunLine, tick: Tick, lap: Int, rise: Int) -> Bool {
  line_x = line.from.x * slant_scale + line.slant * (cloud.layer.base + rise - line.from.y)
  cloud_x = (cloud.start_x + cloud.layer.speed * tick + lap * lap_length) * slant_scale
  reach = (cloud.half_width - rise) * slant_scale
  0 <= rise <= cloud.layer.thickness and cloud_x - reach <= line_x <= cloud_x + reach
}

pub spec fn misses_cloud(cloud: Cloud, line: SunLine, tick: Tick) -> Bool {
  every lap: Int {
    every rise: Int { not is_inside(cloud, line, tick, lap, rise) }
  }
}

// Whether the line is downwind of the cloud's middle when it's `rise` above the base.
spec fn is_downwind(cloud: Cloud, line: SunLine, tick: Tick, lap: Int, rise: Int) -> Bool {
  line.from.x * slant_scale + line.slant * (cloud.layer.base + rise - line.from.y)
    > (cloud.start_x + cloud.layer.speed * tick + lap * lap_length) * slant_scale
}

// A cloud's top is 2 m wide or more. So a line that runs at most 1 m for each centimeter that it
// climbs can't get from one side to the other without being inside.
proof fn keeps_to_one_side(cloud: Cloud, line: SunLine, tick: Tick, lap: Int, rise: Int) {
  require 0 <= rise <= cloud.layer.thickness
  claim if misses_cloud(cloud, line, tick) and line.slant.abs() <= meter * slant_scale {
    is_downwind(cloud, line, tick, lap, rise) == is_downwind(cloud, line, tick, lap, 0)
      and not is_inside(cloud, line, tick, lap, rise)
      and not is_inside(cloud, line, tick, lap, 0)
  }

  if rise > 0 { keeps_to_one_side(cloud, line, tick, lap, rise - 1) }
}

pub fn Cloud.blocks(self, line: SunLine, tick: Tick) -> Bool {
  claim result or misses_cloud(self, line, tick)
  claim if result and line.slant.abs() <= meter * slant_scale { not misses_cloud(self, line, tick) }

  shadow = @shadow_at(line.from.y, line.slant)
  past_left = (line.from.x - @middle(tick)) * slant_scale - shadow.left
  spec lap = past_left.floor_div(lap_length * slant_scale)
  proof keeps_to_one_side(self, line, tick, lap, @layer.thickness)
  past_left.floor_mod(lap_length * slant_scale) <= shadow.right - shadow.left
}

// Each cloud starts in a stretch of its own, so those in one layer never overlap.
pub fn generate(edit rng: Rng) -> List<Cloud> {
  var clouds = List<Cloud>()
  for layer in Layer.all {
    stretch = lap_length / layer.count
    for index in 0..layer.count {
      half_width = layer.usual_width * rng.between(75, 130) / 200
      start_x = index * stretch + rng.between(half_width, stretch - half_width)
      clouds.push(Cloud { layer, start_x, half_width })
    }
  }

  clouds
}
