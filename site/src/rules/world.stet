// All that the player can't change, and the rule for where the sun shines.
import random
import ./clouds { Cloud, misses_cloud }
import ./land { Land, Point, highest_ground, post_gap }
import ./sun { SunLine, Tick, slant_at, slant_scale }

pub data World { land: Land, clouds: List<Cloud> }

pub fn World.generate(seed: Int) -> World {
  var rng = random.new(seed)
  World { land: Land.generate(edit rng), clouds: clouds.generate(edit rng) }
}

// Whether the line is under the ground as it passes a post.
spec fn is_under_post(ground: Land, line: SunLine, post: Int) -> Bool {
  run = post * post_gap - line.from.x
  climb = ground.post_height(post) - line.from.y
  if line.slant > 0 {
    0 < run * slant_scale < climb * line.slant
  } else {
    climb * line.slant < run * slant_scale < 0
  }
}

// This is what "the line to the sun is clear" means in every claim.
pub spec fn is_clear(world: World, line: SunLine, tick: Tick) -> Bool {
  (every cloud in world.clouds { misses_cloud(cloud, line, tick) })
    and (every post: Int { not is_under_post(world.land, line, post) })
}

pub fn World.is_sunlit(self, point: Point, tick: Tick) -> Bool {
  claim result == is_clear(self, SunLine { from: point, slant: slant_at(tick) }, tick)

  line = SunLine { from: point, slant: slant_at(tick) }
  not @clouds.any(cloud => cloud.blocks(line, tick)) and not is_behind_hill(@land, line)
}

fn is_behind_hill(ground: Land, line: SunLine) -> Bool {
  claim result == any post: Int { is_under_post(ground, line, post) }

  // Only the posts that the line passes before it has climbed over every hill can be in its way.
  start = line.from.x * slant_scale
  end = start + max(highest_ground - line.from.y, 0) * line.slant
  scaled_gap = post_gap * slant_scale
  for post in min(start, end).floor_div(scaled_gap) + 1..max(start, end).ceil_div(scaled_gap) {
    climb = ground.post_height(post) - line.from.y
    if (post * scaled_gap - start).abs() < climb * line.slant.abs() {
      prove is_under_post(ground, line, post)
      return true
    }
  }

  false
}
