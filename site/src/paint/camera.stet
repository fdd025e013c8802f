// The part of the world that's in view. All painting is in meters, with height h at y = -h.
import ../rules/land { lap_length, meter }

// However the window is shaped, it shows the highest clouds, the balloon and the next hilltop.
const least_height = 950.0
const least_width = 1070.0

// Signs are drawn as if only this much had to fit.
const width_for_signs = 860.0

// Moored on a hilltop, the balloon is at most this far past its summit.
const summit_behind = 100.0

// At anchor, the next summit is furthest after a near miss, when it can be 940 m off.
const summit_ahead = 950.0

// Signs have their own unit, and none reaches more than this many to either side of its middle.
pub const sign_reach = 85.0

pub data Camera {
  left: F64,
  right: F64,
  top: F64,
  pixels_per_meter: F64,
  // These two are for the signs, which the postcard's map doesn't have. The unit is in meters.
  balloon_x: F64 = 0.0,
  sign_unit: F64 = 1.0,
}

pub fn meters(centimeters: Int) -> F64 { F64(centimeters) / F64(meter) }

// The claims are about a sky of these sizes in pixels, and a flight of up to 100 km.
spec fn is_covered(x: F64, width: F64, height: F64) -> Bool {
  0.0 <= x <= 100_000.0 and 320.0 <= width <= 20_000.0 and 180.0 <= height <= 20_000.0
}

pub fn Camera.following(x: F64, width: F64, height: F64) -> Camera {
  // The view is as wide as the window, and runs from behind the balloon to past the next summit.
  claim if is_covered(x, width, height) {
    result.left <= x - 100.0
      and result.right >= x + 955.0
      and ((result.right - result.left) * result.pixels_per_meter - width).abs() <= 0.01
  }

  // The scene is at most a fifth smaller than its full size, and the signs keep theirs.
  spec full_size = min(width / 860.0, height / 950.0)
  claim if is_covered(x, width, height) {
    result.pixels_per_meter >= 0.8 * full_size
      and (result.sign_unit * result.pixels_per_meter - max(full_size, 0.62)).abs() <= 0.001
  }

  pixels_per_meter = min(width / least_width, height / least_height)
  span = width / pixels_per_meter

  // A sign stops shrinking on a small screen, so that it stays readable.
  sign_unit = max(min(width / width_for_signs, height / least_height), 0.62) / pixels_per_meter

  // The middle of the view is 280 m downwind, or further if the next village's sign needs the room.
  // It stops halfway between the two summits, and `sign_middle` does the rest.
  wanted = summit_ahead + sign_reach * sign_unit - span / 2.0
  left = x + wanted.clamp(280.0, (summit_ahead - summit_behind) / 2.0) - span / 2.0
  top = height / pixels_per_meter
  Camera { left, right: left + span, top, pixels_per_meter, balloon_x: x, sign_unit }
}

// A sign stands under its summit, but the two that matter at anchor move in from the view's edges.
// One that's further off keeps the shift that it would have at that limit, so that it slides into
// view and never jumps.
pub fn Camera.sign_middle(self, summit: F64) -> F64 {
  reach = sign_reach * @sign_unit
  nearby = @balloon_x + (summit - @balloon_x).clamp(-summit_behind, summit_ahead)
  summit + max(@left + reach - nearby, 0.0) - max(nearby + reach - @right, 0.0)
}

// The sign of any summit from 100 m behind the balloon to 950 m ahead is within the view's sides.
pub proof fn sign_is_in_view(x: F64, width: F64, height: F64, summit: F64) {
  require is_covered(x, width, height), x - 100.0 <= summit <= x + 950.0

  spec camera = Camera.following(x, width, height)
  claim camera.sign_middle(summit) - 85.0 * camera.sign_unit >= camera.left - 0.01
  claim camera.sign_middle(summit) + 85.0 * camera.sign_unit <= camera.right + 0.01

  proof sign_fits(camera, summit)
}

// A sign fits in any view that's much wider than it is.
proof fn sign_fits(camera: Camera, summit: F64) {
  require 0.0 <= camera.sign_unit <= 4.0, 0.0 <= camera.balloon_x <= 100_000.0
  require camera.left >= -100_000.0, camera.right <= 200_000.0, camera.right - camera.left >= 1000.0
  require camera.balloon_x - 100.0 <= summit <= camera.balloon_x + 950.0
  claim camera.sign_middle(summit) - 85.0 * camera.sign_unit >= camera.left - 0.01
  claim camera.sign_middle(summit) + 85.0 * camera.sign_unit <= camera.right + 0.01
}

// The world repeats on every lap. This finds each repeat of x that's within `margin` of the view.
pub fn Camera.sightings(self, x: F64, margin: F64) -> List<F64> {
  lap = meters(lap_length)
  var found = List<F64>()
  var next = @left - margin + (x - @left + margin).floor_mod(lap)
  while next <= @right + margin {
    found.push(next)
    next += lap
  }

  found
}

// The first and last multiples of `gap` that are needed to cover the view, counted in gaps.
pub fn Camera.steps(self, gap: F64, margin: F64 = 0.0) -> (Int, Int) {
  (
    ((@left - margin) / gap).floor().to_int_clamped(),
    ((@right + margin) / gap).ceil().to_int_clamped(),
  )
}

test "something is seen once for each lap that's in view" {
  camera = Camera { left: -500.0, right: 4000.0, top: 950.0, pixels_per_meter: 1.0 }
  expect camera.sightings(3900.0, 0.0) == [-300.0, 3900.0]
  expect camera.sightings(-8300.0, 0.0) == [100.0]
  expect camera.sightings(100.0, 300.0) == [100.0, 4300.0]
}
