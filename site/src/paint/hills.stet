// The ground that the balloon flies over.
import browser
import math { tau }
import ../rules/land { Land, lap_length, post_gap }
import ./brush { Frame, polygon }
import ./camera { meters }

// The first of these is the true ground. The rest are the fields on its near side.
const field_colors = [0xb9d46a, 0xa0c65c, 0x86b856, 0x69a653, 0x4d8f52, 0x37754d]
const field_heights = [1.0, 0.93, 0.76, 0.57, 0.38, 0.19]

pub fn paint(frame: Frame, ground: Land) {
  gap = meters(post_gap)
  (first, last) = frame.camera.steps(gap)
  for field, color in field_colors {
    var points: List<(F64, F64)> = [(F64(last) * gap, 1.0), (F64(first) * gap, 1.0)]
    for post in first..=last {
      points.push((F64(post) * gap, -field_edge(ground, field, post)))
    }

    polygon(frame.pen, frame.light.on(color), points)
  }
}

fn field_edge(ground: Land, field: Int, post: Int) -> F64 {
  height = meters(ground.post_height(post))
  turn = tau * F64(post * post_gap) / F64(lap_length)
  waviness = F64(min(field, 2)) * 0.04
  height * (field_heights[field] + waviness * (turn * F64(7 + 2 * field) + F64(field * 5)).sin())
}
