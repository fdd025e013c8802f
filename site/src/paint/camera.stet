// The part of the world that's in view. All painting is in meters, with height h at y = -h.
import ../rules/land { lap_length, meter }

// However the window is shaped, it shows the highest clouds and 710 m downwind. That covers the
// forecast, but not always the next hilltop.
const least_height = 950.0
const least_width = 860.0

pub data Camera { left: F64, right: F64, top: F64, pixels_per_meter: F64 }

pub fn meters(centimeters: Int) -> F64 { F64(centimeters) / F64(meter) }

// The claims are about a sky of these sizes in pixels, and a flight of up to 100 km.
spec fn is_covered(x: F64, width: F64, height: F64) -> Bool {
  0.0 <= x <= 100_000.0 and 320.0 <= width <= 20_000.0 and 180.0 <= height <= 20_000.0
}

pub fn Camera.following(x: F64, width: F64, height: F64) -> Camera {
  // The view is as wide as the window, and runs from behind the balloon to past the next summit.
  claim if is_covered(x, width, height) {
    result.left <= x - 100.0
      and result.right >= x + 920.0
      and ((result.right - result.left) * result.pixels_per_meter - width).abs() <= 0.01
  }

  pixels_per_meter = min(width / least_width, height / least_height)
  span = width / pixels_per_meter

  // Half of any spare width goes upwind, where the fastest shadows come from.
  left = x - 150.0 - (span - least_width) / 2.0
  Camera { left, right: left + span, top: height / pixels_per_meter, pixels_per_meter }
}

// The world repeats on every lap. This finds each repeat of x that's within `margin` of the view.
pub fn Camera.sightings(self, x: F64, margin: F64) -> List<F64> {
  lap = meters(lap_length)
  var found = List<F64>()
  var next = @left - margin + (x - @left + margin).floor_mod(lap)
  while next <= @right + margin {
    found.push(next)
    next += lap
  }

  found
}

// The first and last multiples of `gap` that are needed to cover the view, counted in gaps.
pub fn Camera.steps(self, gap: F64, margin: F64 = 0.0) -> (Int, Int) {
  (
    ((@left - margin) / gap).floor().to_int_clamped(),
    ((@right + margin) / gap).ceil().to_int_clamped(),
  )
}

test "something is seen once for each lap that's in view" {
  camera = Camera { left: -500.0, right: 4000.0, top: 950.0, pixels_per_meter: 1.0 }
  expect camera.sightings(3900.0, 0.0) == [-300.0, 3900.0]
  expect camera.sightings(-8300.0, 0.0) == [100.0]
  expect camera.sightings(100.0, 300.0) == [100.0, 4300.0]
}
