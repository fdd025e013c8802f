// The part of the world that's in view. All painting is in meters, with height h at y = -h.
import ../rules/land { lap_length, meter }

pub data Camera { left: F64, right: F64, top: F64, pixels_per_meter: F64 }

pub fn meters(centimeters: Int) -> F64 { F64(centimeters) / F64(meter) }

// The world repeats on every lap. This finds each repeat of x that's within `margin` of the view.
pub fn Camera.sightings(self, x: F64, margin: F64) -> List<F64> {
  lap = meters(lap_length)
  var found = List<F64>()
  var next = @left - margin + (x - @left + margin).floor_mod(lap)
  while next <= @right + margin {
    found.push(next)
    next += lap
  }

  found
}

// The first and last multiples of `gap` that are needed to cover the view, counted in gaps.
pub fn Camera.steps(self, gap: F64, margin: F64 = 0.0) -> (Int, Int) {
  (
    ((@left - margin) / gap).floor().to_int_clamped(),
    ((@right + margin) / gap).ceil().to_int_clamped(),
  )
}

test "something is seen once for each lap that's in view" {
  camera = Camera { left: -500.0, right: 4000.0, top: 950.0, pixels_per_meter: 1.0 }
  expect camera.sightings(3900.0, 0.0) == [-300.0, 3900.0]
  expect camera.sightings(-8300.0, 0.0) == [100.0]
  expect camera.sightings(100.0, 300.0) == [100.0, 4300.0]
}
