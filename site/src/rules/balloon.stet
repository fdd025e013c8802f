// How the balloon warms, flies and anchors, one tick at a time.
import ./land { Land, Point, meter }
import ./sun { SunLine, Tick, slant_at, ticks_per_second }
import ./world { World, is_clear }

pub const full_warmth = 100_000
pub type Warmth = Int where 0 <= it <= full_warmth
const morning_warmth = 85_000

pub const rope_length = 125 * meter
pub type Rope = Int where 0 <= it <= rope_length

// The sun has to reach the middle of the envelope, which is this far above the basket.
pub const envelope_height = 62 * meter

// At anchor, the rope is winched in until the balloon rides here, from where the anchor is.
const mooring = Point { x: 16 * meter, y: 34 * meter }

// These speeds are in centimeters a tick.
const rope_speed = 600
const winch_speed = 90
const anchor_drag = 38
const hard_landing = 22

// After a hard landing, it takes this long to shake out the envelope.
pub const collapse_ticks = 5 * ticks_per_second

pub data Balloon {
  basket: Point,
  warmth: Warmth,
  drift: Int = 0,
  climb: Int = 0,
  rope: Rope = 0,
  // Where the anchor is holding. It's none while the anchor is stowed or hangs in the air.
  grip: Point? = none,
  collapsed_for: Size = 0,
}

pub fn Balloon.moored_at(grip: Point) -> Balloon {
  basket = Point { x: grip.x, y: grip.y + mooring.y }
  Balloon { basket, warmth: morning_warmth, rope: rope_length, grip }
}

pub fn Balloon.envelope(self) -> Point { Point { x: @basket.x, y: @basket.y + envelope_height } }

pub fn percent(warmth: Warmth) -> Int { warmth * 100 / full_warmth }

// Thinner air needs a warmer balloon, which keeps even the warmest below the clouds.
pub fn warmth_to_float(y: Int) -> Warmth { (22_000 + y * 3 / 2).clamp(0, full_warmth) }

fn wind_at(y: Int) -> Int { 115 + y / 700 }

fn is_within(rope: Rope, a: Point, b: Point) -> Bool {
  (a.x - b.x) * (a.x - b.x) + (a.y - b.y) * (a.y - b.y) <= rope * rope
}

// An anchor that holds is on the ground, and no further off than the rope that's been let out.
pub spec fn is_fairly_anchored(balloon: Balloon, ground: Land) -> Bool {
  grip = balloon.grip else return true
  (across, up) = (balloon.basket.x - grip.x, balloon.basket.y - grip.y)
  grip.y == ground.height_at(grip.x) and across * across + up * up <= balloon.rope * balloon.rope
}

pub spec fn sees_sun(balloon: Balloon, world: World, tick: Tick) -> Bool {
  is_clear(world, SunLine { from: balloon.envelope(), slant: slant_at(tick) }, tick)
}

pub spec fn is_above_ground(balloon: Balloon, ground: Land) -> Bool {
  balloon.basket.y >= ground.height_at(balloon.basket.x)
}

// The basket is at most 520 m up, and is climbing slowly enough to stay so.
pub spec fn is_under_ceiling(balloon: Balloon) -> Bool {
  balloon.basket.y + 150 * max(balloon.climb, 0) <= 520 * meter
}

pub spec fn has_landed(was: Balloon, balloon: Balloon, ground: Land) -> Bool {
  balloon.basket.y < was.basket.y and balloon.basket.y == ground.height_at(balloon.basket.x)
}

pub fn Balloon.step(edit self, world: World, tick: Tick, is_holding: Bool) {
  claim if @warmth > old @warmth { sees_sun(old self, world, tick) }
  claim if @basket.y > old @basket.y { sees_sun(old self, world, tick) }
  claim if is_fairly_anchored(old self, world.land) { is_fairly_anchored(self, world.land) }
  claim if is_above_ground(old self, world.land) { is_above_ground(self, world.land) }
  claim if is_above_ground(old self, world.land) and is_under_ceiling(old self) {
    is_under_ceiling(self)
  }

  claim if not is_holding { @grip is none }
  claim if is_holding and old @grip is not none { @grip == old @grip }
  claim if is_holding and 0 <= old (@basket.y - world.land.height_at(@basket.x)) <= @rope {
    @grip is not none
  }

  is_warming = @collapsed_for == 0 and world.is_sunlit(@envelope(), tick)
  @collapsed_for = max(@collapsed_for - 1, 0)
  @warmth = if is_warming { warmed(@warmth) } else { cooled(@warmth) }
  @work_rope(world.land, is_holding)
  @gather_speed(is_warming, is_holding)
  if @grip is some(grip) { @ride_at_anchor(world.land, grip) } else { @fly(world.land) }
}

fn warmed(warmth: Warmth) -> Warmth { warmth + (full_warmth - warmth) / 190 }

fn cooled(warmth: Warmth) -> Warmth { warmth - warmth / 300 }

fn Balloon.work_rope(edit self, ground: Land, is_holding: Bool) {
  // This spares Day.step's proof the squares in `is_within`.
  claim if old @grip is none and @grip is not none {
    @basket.y - ground.height_at(@basket.x) <= min(old @rope + rope_speed, rope_length)
  }

  if not is_holding {
    // The slack was winched in at anchor, so only the taut part is left to haul up.
    if @grip is some(grip) { @rope = (@basket.y - grip.y).clamp(0, @rope) }
    @grip = none
    @rope = max(@rope - rope_speed, 0)
    return
  }

  @rope = min(@rope + rope_speed, rope_length)
  below = Point { x: @basket.x, y: ground.height_at(@basket.x) }
  if @grip is not none or not is_within(@rope, @basket, below) { return }

  // After a near miss the villagers take the anchor to their flag, if the whole rope would reach.
  flag = ground.flag_missed(below.x)
  grip = if flag is some(foot) and is_within(rope_length, @basket, foot) { foot } else { below }
  if not is_within(@rope, @basket, grip) { @rope = rope_length }
  @grip = grip
}

// A trailing anchor slows the balloon and drags it lower, which is all the steering that there is.
fn Balloon.gather_speed(edit self, is_warming: Bool, is_holding: Bool) {
  var drift = wind_at(@basket.y)
  var climb = (@warmth - warmth_to_float(@basket.y)) / 260
  if @grip is some(grip) {
    drift = (grip.x + mooring.x - @basket.x) / 16
    climb = min(climb, max((grip.y + mooring.y - @basket.y) / 16, -winch_speed))
  } else if is_holding {
    drift = drift * 3 / 5
    climb -= anchor_drag
  }

  @drift += (drift - @drift).clamp(-7, 5)
  @climb += (climb - @climb).clamp(-4, 3)
  if not is_warming { @climb = min(@climb, 0) }
}

fn Balloon.ride_at_anchor(edit self, ground: Land, grip: Point) {
  next = @next_point(ground)
  if is_within(@rope, next, grip) { @move_to(next) } else { @drift = 0 }
}

fn Balloon.fly(edit self, ground: Land) {
  // A landing is hard from 8.8 m a second. A softer one costs neither warmth nor time.
  claim if has_landed(old self, self, ground) and -old @climb * ticks_per_second >= 880 {
    @warmth == 0 and @collapsed_for == 5 * ticks_per_second
  } else {
    @warmth == old @warmth and @collapsed_for == old @collapsed_for
  }

  next = @next_point(ground)
  touches_down = next.y < @basket.y and next.y == ground.height_at(next.x)
  if touches_down and @climb <= -hard_landing {
    @warmth = 0
    @collapsed_for = collapse_ticks
  }

  @move_to(next)
}

// The ground stops a basket that rests on it or is blown against it, and never pushes it up.
fn Balloon.next_point(self, ground: Land) -> Point {
  y = @basket.y + @climb
  floor = ground.height_at(@basket.x)
  if y <= floor { return Point { x: @basket.x, y: min(floor, @basket.y) } }
  x = @basket.x + @drift
  Point { x: if y >= ground.height_at(x) { x } else { @basket.x }, y }
}

fn Balloon.move_to(edit self, next: Point) {
  (@drift, @climb) = (next.x - @basket.x, next.y - @basket.y)
  @basket = next
}
