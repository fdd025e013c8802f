// The ground that the balloon flies over.
import browser
import math { tau }
import ../rules/land { Land, lap_length, post_gap }
import ./brush { Frame, box, disc, oval, polygon, scatter }
import ./camera { meters }

// The first of these is the true ground. The rest are the fields on its near side.
const field_colors = [0xb9d46a, 0xa0c65c, 0x86b856, 0x69a653, 0x4d8f52, 0x37754d]
const field_heights = [1.0, 0.93, 0.76, 0.57, 0.38, 0.19]

pub fn paint(frame: Frame, ground: Land) {
  gap = meters(post_gap)
  (first, last) = frame.camera.steps(gap, margin: 30.0)
  for field, color in field_colors {
    var points: List<(F64, F64)> = [(F64(last) * gap, 1.0), (F64(first) * gap, 1.0)]
    for post in first..=last {
      points.push((F64(post) * gap, -field_edge(ground, field, post)))
    }

    polygon(frame.pen, frame.light.on(color), points)
    for post in first..=last { paint_growth(frame, ground, field, post) }
  }
}

// Trees gather in the valleys, and sheep on the higher fields.
fn paint_growth(frame: Frame, ground: Land, field: Int, post: Int) {
  place = post.floor_mod(lap_length / post_gap)
  luck = scatter(place, field)
  height = meters(ground.post_height(post))
  is_tree = luck < (215.0 - height) / 520.0
  is_sheep = luck > 0.965 and 3 <= field <= 4 and height > 150.0
  if not is_tree and not is_sheep { return }

  (x, y) = (meters(post * post_gap), 6.0 - field_edge(ground, field, post))
  size = 6.5 + 1.3 * F64(field) + 4.0 * scatter(place, field + 10)
  if is_sheep {
    paint_sheep(frame, x, y + 8.0)
  } else {
    paint_tree(frame, x, y, size, (place + field) % 3)
  }
}

fn paint_tree(frame: Frame, x: F64, y: F64, size: F64, kind: Int) {
  Frame { pen, light, .. } = frame
  leaves = light.on([0x25634a, 0x3c8448, 0x2f7549][kind])
  box(pen, light.on(0x5b4229), x - size * 0.14, y - size, size * 0.28, size)
  if kind == 0 {
    skirt = y - size * 0.5
    polygon(pen, leaves, [(x - size * 0.85, skirt), (x, y - size * 3.2), (x + size * 0.85, skirt)])
  } else {
    oval(pen, leaves, x, y - size * 1.6, size * 0.9, size * 1.1)
  }
}

fn paint_sheep(frame: Frame, x: F64, y: F64) {
  grazing = 1.5 * (frame.seconds() + x).sin()
  for leg in [-4.0, 2.5] { box(frame.pen, "#39323a", x + leg, y, 1.5, 7.0) }
  oval(frame.pen, frame.light.on(0xfffaf0), x, y, 7.0, 4.8)
  disc(frame.pen, "#39323a", x + 7.0, y + grazing, 2.6)
}

fn field_edge(ground: Land, field: Int, post: Int) -> F64 {
  height = meters(ground.post_height(post))
  turn = tau * F64(post * post_gap) / F64(lap_length)
  waviness = F64(min(field, 2)) * 0.04
  height * (field_heights[field] + waviness * (turn * F64(7 + 2 * field) + F64(field * 5)).sin())
}
