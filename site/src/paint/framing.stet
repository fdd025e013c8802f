// How the sky frames a flight: the camera that follows the balloon, and the villages' signs in it.
import ./camera { Camera }

// However the window is shaped, it shows the highest clouds, the balloon and the next hilltop.
const least_height = 950.0
const least_width = 1070.0

// Signs are sized for a view this wide: 150 m behind the balloon, and 710 m ahead, which is just
// past a summit at the usual 700 m. The scene shrinks by up to a fifth more to fit the longest
// crossings, but the signs would then be hard to read.
const width_for_signs = 860.0

// Moored on a hilltop, the balloon is at most this far past its summit.
const summit_behind = 100.0

// At anchor, the next summit is furthest after a near miss, when it can be 940 m off.
const summit_ahead = 950.0

// Signs have their own unit, and none reaches more than this many to either side of its middle.
pub const sign_reach = 85.0

// `sign_unit` is how many meters one of a sign's units is.
pub data Framing { camera: Camera, balloon_x: F64, sign_unit: F64 }

// The claims are about a sky of these sizes in pixels, and a flight of up to 100 km.
spec fn is_covered(x: F64, width: F64, height: F64) -> Bool {
  0.0 <= x <= 100_000.0 and 320.0 <= width <= 20_000.0 and 180.0 <= height <= 20_000.0
}

pub fn Framing.following(x: F64, width: F64, height: F64) -> Framing {
  // The view is as wide as the window, and runs from behind the balloon to past the next summit.
  claim if is_covered(x, width, height) {
    result.camera.left <= x - 100.0
      and result.camera.right >= x + 955.0
      and (
        (result.camera.right - result.camera.left) * result.camera.pixels_per_meter - width
      ).abs() <= 0.01
  }

  // The scene is at most a fifth smaller than its full size, and the signs keep theirs.
  spec full_size = min(width / 860.0, height / 950.0)
  claim if is_covered(x, width, height) {
    result.camera.pixels_per_meter >= 0.8 * full_size
      and (result.sign_unit * result.camera.pixels_per_meter - max(full_size, 0.62)).abs() <= 0.001
  }

  pixels_per_meter = min(width / least_width, height / least_height)
  span = width / pixels_per_meter

  // A sign stops shrinking on a small screen, so that it stays readable.
  sign_unit = max(min(width / width_for_signs, height / least_height), 0.62) / pixels_per_meter

  // The middle of the view is 280 m downwind, or further if the next village's sign needs the room.
  // It stops halfway between the two summits, and `sign_middle` does the rest.
  wanted = summit_ahead + sign_reach * sign_unit - span / 2.0
  left = x + wanted.clamp(280.0, (summit_ahead - summit_behind) / 2.0) - span / 2.0
  top = height / pixels_per_meter
  camera = Camera { left, right: left + span, top, pixels_per_meter }
  Framing { camera, balloon_x: x, sign_unit }
}

// A sign stands under its summit, but the two that matter at anchor move in from the view's edges.
// One that's further off keeps the shift that it would have at that limit, so that it slides into
// view and never jumps.
pub fn Framing.sign_middle(self, summit: F64) -> F64 {
  reach = sign_reach * @sign_unit
  nearby = @balloon_x + (summit - @balloon_x).clamp(-summit_behind, summit_ahead)
  summit + max(@camera.left + reach - nearby, 0.0) - max(nearby + reach - @camera.right, 0.0)
}

// The sign of any summit from 100 m behind the balloon to 950 m ahead is within the view's sides.
pub proof fn sign_is_in_view(x: F64, width: F64, height: F64, summit: F64) {
  require is_covered(x, width, height), x - 100.0 <= summit <= x + 950.0

  spec framing = Framing.following(x, width, height)
  claim framing.sign_middle(summit) - 85.0 * framing.sign_unit >= framing.camera.left - 0.01
  claim framing.sign_middle(summit) + 85.0 * framing.sign_unit <= framing.camera.right + 0.01

  proof sign_fits(framing, summit)
}

// A sign fits in any view that's much wider than it is.
proof fn sign_fits(framing: Framing, summit: F64) {
  require 0.0 <= framing.sign_unit <= 4.0, 0.0 <= framing.balloon_x <= 100_000.0
  require framing.camera.left >= -100_000.0, framing.camera.right <= 200_000.0
  require framing.camera.right - framing.camera.left >= 1000.0
  require framing.balloon_x - 100.0 <= summit <= framing.balloon_x + 950.0
  claim framing.sign_middle(summit) - 85.0 * framing.sign_unit >= framing.camera.left - 0.01
  claim framing.sign_middle(summit) + 85.0 * framing.sign_unit <= framing.camera.right + 0.01
}
