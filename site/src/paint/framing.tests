import ../rules/day { Day }
import ../rules/land { Land, lap_length }
import ../rules/pilots { Masher, Pilot }
import ../rules/village { Village }
import ../rules/world { World }
import ./camera { meters }

type Width = Int where 320 <= it <= 2000
type Height = Int where 180 <= it <= 1400

// The size of the sky in pixels. Its height is what the dock leaves of the window's.
type Sky { width: Width, height: Height }

fn Sky.framing(self, x: F64) -> Framing { Framing.following(x, F64(@width), F64(@height)) }

test "whenever the anchor holds on a hilltop, the balloon and the next hilltop are in view" (
  seed: u16,
  sky: Sky,
  is_random: Bool,
) {
  var day = Day.generate(seed), masher = Masher(seed)
  while not day.is_over() {
    if day.anchored_at() is some(here) {
      basket = day.balloon.basket
      first = day.world.land.summit(here.downwind(1))
      summit = meters(basket.x + (first.x - basket.x).floor_mod(lap_length))
      framing = sky.framing(meters(basket.x))
      camera = framing.camera
      expect camera.left < summit - 80.0 and summit + 10.0 < camera.right

      // A sign is up to 170 units wide, and its envelopes end 62 units below its top.
      for end in [-85.0, 85.0] {
        edge = framing.sign_middle(summit) + end * framing.sign_unit
        expect camera.left - 0.001 < edge < camera.right + 0.001
      }

      expect meters(first.y) - 17.0 - 62.0 * framing.sign_unit > 0.0

      // The envelope reaches 45 m to each side of the basket, and 110 m above it.
      expect camera.left < meters(basket.x) - 45.0 and meters(basket.y) + 110.0 < camera.top
    }

    day.step(if is_random { masher.holds() } else { Pilot.hasty.holds(day) })
  }
}

// Each sign that a day's hills have near x, from upwind to downwind, as its left and right ends.
fn sign_ends(framing: Framing, ground: Land) -> List<(F64, F64)> {
  camera = framing.camera
  summits = Village.all.flat_map(it => camera.sightings(meters(ground.summit(it).x), 1000.0))
  reach = 85.0 * framing.sign_unit
  summits.sorted().map(x => (framing.sign_middle(x) - reach, framing.sign_middle(x) + reach))
}

test "all round the ring, signs never cover each other, and nothing jumps" (seed: u16, sky: Sky) {
  ground = World.generate(seed).land
  for place in 0..4200 by 7 {
    (framing, later) = (sky.framing(F64(place)), sky.framing(F64(place) + 1.0))
    ends = sign_ends(framing, ground)
    for index in 1..ends.size { expect ends[index - 1].1 < ends[index].0 }

    // When the balloon moves a meter, so does the view, and no sign moves further.
    expect (later.camera.left - framing.camera.left - 1.0).abs() < 0.001
    for village in Village.all {
      summit = meters(ground.summit(village).x)
      expect (later.sign_middle(summit) - framing.sign_middle(summit)).abs() < 1.001
    }
  }
}

test "a wide window has its signs right under their summits" (summit: u16) {
  framing = Framing.following(3000.0, 1280.0, 698.0)
  expect framing.sign_middle(F64(summit)) == F64(summit) and framing.sign_unit == 1.0
}
