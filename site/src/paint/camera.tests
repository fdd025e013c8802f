import ../rules/day { Day }
import ../rules/pilots { Masher, Pilot }

type Width = Int where 320 <= it <= 2000
type Height = Int where 180 <= it <= 1400

// The size of the sky in pixels. Its height is what the dock leaves of the window's.
type Sky { width: Width, height: Height }

fn Sky.camera(self, x: F64) -> Camera { Camera.following(x, F64(@width), F64(@height)) }

test "whenever the anchor holds on a hilltop, the balloon and the next hilltop are in view" (
  seed: u16,
  sky: Sky,
  is_random: Bool,
) {
  var day = Day.generate(seed), masher = Masher(seed)
  while not day.is_over() {
    if day.anchored_at() is some(here) {
      basket = day.balloon.basket
      first = day.world.land.summit(here.downwind(1))
      summit = meters(basket.x + (first.x - basket.x).floor_mod(lap_length))
      camera = sky.camera(meters(basket.x))
      expect camera.left < summit - 80.0 and summit + 10.0 < camera.right

      // The envelope reaches 45 m to each side of the basket, and 110 m above it.
      expect camera.left < meters(basket.x) - 45.0 and meters(basket.y) + 110.0 < camera.top
    }

    day.step(if is_random { masher.holds() } else { Pilot.hasty.holds(day) })
  }
}
