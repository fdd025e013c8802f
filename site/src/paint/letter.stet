// A letter's envelope, as it's shown at a village, during a delivery and on the map.
import ./brush { Pen, line, polygon }
import ./color { ink }

// The page has the same gold, as --express-gold in style.css.
const express_gold = "#ffd84d"
const bolt = [(0.3, -1.0), (-0.55, 0.1), (-0.1, 0.1), (-0.3, 0.65), (0.55, -0.3), (0.12, -0.3)]

// An envelope with a bolt of lightning is gold, and has no flap. In the scene that marks any
// express letter, and on the map only one that came on time.
pub fn paint_letter(pen: Pen, color: Str, x: F64, y: F64, half_width: F64, has_bolt: Bool) {
  (left, right) = (x - half_width, x + half_width)
  (top, bottom) = (y - 0.68 * half_width, y + 0.68 * half_width)
  corners = [(left, top), (left, bottom), (right, bottom), (right, top), (left, top)]
  polygon(pen, if has_bolt { express_gold } else { "#fffcf2" }, corners)
  line(pen, color, half_width / 7.0, corners)
  if has_bolt {
    points = bolt.map(((across, down)) => (x + across * half_width, y + down * half_width))
    line(pen, express_gold, half_width / 5.0, points + [points[0]])
    polygon(pen, ink, points)
  } else {
    line(pen, color, half_width / 7.0, [(left, top), (x, y + 0.15 * half_width), (right, top)])
  }
}
