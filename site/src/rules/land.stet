// The ground is a ring of hills, with a village on each. The rules measure it in whole centimeters,
// so that they can be proved and so that a day plays out the same way on every device.
import math { pi }
import random { Rng }
import ./village { Village, village_count }

pub const meter = 100

// The ground's height is known at evenly spaced posts, and runs straight from each to the next.
pub const post_gap = 10 * meter
const posts_per_hill = 70
const post_count = posts_per_hill * village_count
pub const lap_length = post_count * post_gap

// A hilltop is level for this far on each side of its summit.
const level_posts = 8
pub const hilltop_reach = level_posts * post_gap

// The villagers come this far beyond their flags for an anchor.
const helping_reach = 40 * meter
const village_reach = hilltop_reach + helping_reach

pub const highest_ground = 320 * meter
pub type Height = Int where 0 <= it <= highest_ground

// x grows downwind, and keeps growing from one lap to the next. y is the height above the sea.
pub data Point { x: Int, y: Int }

pub type Land { pub heights: List<Height>, pub readonly summits: List<Int> }
  where heights.size == post_count and summits.size == village_count
  claim are_spread_out(@summits)

// Each village has a hilltop. They lie within one lap, in order, and no two of them touch, even
// with the slopes where their villagers help.
spec fn are_spread_out(summits: [Int]) -> Bool {
  summits.size == village_count
    and summits.all(x => village_reach <= x < lap_length - village_reach)
    and every hill in 1..village_count { summits[hill] - summits[hill - 1] > 2 * village_reach }
}

pub fn Land.new(take heights: List<Height>, take summits: List<Int>) -> Land {
  proved require are_spread_out(summits)

  Land { heights, summits }
}

pub fn Land.post_height(self, post: Int) -> Height { @heights[post.floor_mod(post_count)] }

pub fn Land.height_at(self, x: Int) -> Int {
  // It's on the straight line between the posts on either side, rounded down to a centimeter.
  claim every left: Int {
    if left * post_gap <= x < (left + 1) * post_gap {
      start = @heights[left.floor_mod(post_count)]
      rise = @heights[(left + 1).floor_mod(post_count)] - start
      result == start + (rise * (x - left * post_gap)).floor_div(post_gap)
    }
  }

  post = x.floor_div(post_gap)
  past = x.floor_mod(post_gap)
  (@post_height(post) * (post_gap - past) + @post_height(post + 1) * past) / post_gap
}

// The middle of a village's hilltop, on the first lap.
pub fn Land.summit(self, village: Village) -> Point {
  x = @summits[Int(village)]
  Point { x, y: @height_at(x) }
}

// The same, on whichever lap x is on.
pub fn Land.summit_on_lap(self, village: Village, x: Int) -> Point {
  first = @summit(village)
  Point { ..first, x: first.x + x.floor_div(lap_length) * lap_length }
}

// This is what "on a village's hilltop" means in every claim.
pub spec fn is_between_flags(ground: Land, village: Village, x: Int) -> Bool {
  any lap: Int {
    (x - ground.summits[Int(village)] - lap * lap_length).abs() <= 80 * meter
  }
}

pub fn Land.is_on_hilltop(self, village: Village, x: Int) -> Bool {
  claim result == is_between_flags(self, village, x)

  past_summit = x.floor_mod(lap_length) - @summits[Int(village)]
  spec lap = x.floor_div(lap_length)
  prove past_summit.abs() == (x - @summits[Int(village)] - lap * lap_length).abs()
  past_summit.abs() <= hilltop_reach
}

pub fn Land.village_at(self, x: Int) -> Village? {
  claim every village: Village { (result == village) == is_between_flags(self, village, x) }

  Village.all.first_where(village => @is_on_hilltop(village, x))
}

// This is what a near miss is in every claim: x is up to 40 m before a village's near flag, or past
// its far one, and that flag is at `flag_x`.
pub spec fn is_near_miss(ground: Land, x: Int, flag_x: Int) -> Bool {
  any village: Village {
    past_summit = (flag_x - ground.summits[Int(village)]).floor_mod(lap_length)
    (past_summit == lap_length - 80 * meter and flag_x - 40 * meter <= x < flag_x)
      or (past_summit == 80 * meter and flag_x < x <= flag_x + 40 * meter)
  }
}

// The foot of the flag that x is just outside, if there is one.
pub fn Land.flag_missed(self, x: Int) -> Point? {
  claim every flag_x: Int { (result?.x == flag_x) == is_near_miss(self, x, flag_x) }
  claim if result is some(flag) {
    flag.y == @height_at(flag.x) and @village_at(flag.x) is not none and @village_at(x) is none
  }

  for village in Village.all {
    summit = @summit_on_lap(village, x)
    nearest = x.clamp(summit.x - hilltop_reach, summit.x + hilltop_reach)
    if 0 < (nearest - x).abs() <= helping_reach {
      return Point { x: nearest, y: @height_at(nearest) }
    }
  }

  none
}

// How far the wind has to carry something at x before it has passed over all of a village's
// hilltop.
pub fn Land.distance_past(self, village: Village, x: Int) -> Int {
  (@summits[Int(village)] + hilltop_reach - x).floor_mod(lap_length)
}

// The village that's under x, or else the first one downwind of it.
pub fn Land.next_village(self, x: Int) -> Village {
  Village.all.min_by(village => @distance_past(village, x)) else panic("there are no villages")
}

type Peak { post: Int, meters: F64 }

pub fn Land.generate(edit rng: Rng) -> Land {
  peaks = List.filled_by(village_count, hill => Peak {
    post: hill * posts_per_hill + posts_per_hill / 2 + rng.between(-6, 6),
    meters: F64(rng.between(220, 295)),
  })

  var heights: List<Height> = List.filled(post_count, 0)
  for hill, peak in peaks {
    next = peaks.get(hill + 1) else Peak { ..peaks[0], post: peaks[0].post + post_count }
    valley_meters = F64(rng.between(60, 125))
    for post in peak.post..next.post {
      meters = meters_between(peak, next, valley_meters, post)
      heights[post % post_count] = (meters * F64(meter)).round().to_int_clamped(0, highest_ground)
    }
  }

  Land(heights, peaks.map(peak => peak.post * post_gap))
}

// The ground is level on each hilltop, and swings down to the valley's floor between them.
fn meters_between(peak: Peak, next: Peak, valley_meters: F64, post: Int) -> F64 {
  sloping_posts = next.post - peak.post - 2 * level_posts
  across = (F64(post - peak.post - level_posts) / F64(sloping_posts)).clamp(0.0, 1.0)
  rim = if across < 0.5 { peak.meters } else { next.meters }
  depth = (across * pi).sin().powi(2)
  knolls = 7.0 * (F64(post) * 0.37).sin()
  rim + (valley_meters + knolls - rim) * depth
}
