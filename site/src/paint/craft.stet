// The balloon, its basket and its anchor.
import browser
import math { pi }
import ../rules/balloon { Balloon, collapse_ticks, envelope_height, full_warmth }
import ../rules/land { Land }
import ./brush { Frame, Pen, box, disc, line, oval, polygon }
import ./camera { meters }

const radius = 38.0

// `x` and `height` are where the basket is on this frame.
pub fn paint(frame: Frame, craft: Balloon, ground: Land, x: F64, height: F64, is_sunlit: Bool) {
  pen = frame.pen
  paint_rope(frame, craft, ground, x, height)
  pen.save()
  pen.translate(x, -height)
  paint_envelope(frame, craft, is_sunlit)
  paint_basket(pen)
  pen.restore()
}

fn paint_rope(frame: Frame, craft: Balloon, ground: Land, x: F64, height: F64) {
  length = meters(craft.rope)
  swing = length * (0.03 * (frame.seconds() * 2.6).sin() - 0.04)
  floor = meters(ground.height_at(craft.basket.x))
  (end_x, end_y) = if craft.grip is some(grip) {
    (meters(grip.x), 3.0 - meters(grip.y))
  } else {
    (x + swing, -max(height - max(length, 15.0), floor))
  }

  pen = frame.pen
  pen.stroke_style = "#5a3b22"
  pen.line_width = 2
  pen.begin_path()
  pen.move_to(x, -height - 2.0)
  pen.quadratic_curve_to(x, (end_y - 14.0 - height) / 2.0, end_x, end_y - 14.0)
  pen.stroke()
  paint_anchor(pen, end_x, end_y)
}

fn paint_anchor(pen: Pen, x: F64, y: F64) {
  line(pen, "#272a36", 2.6, [(x, y - 14.0), (x, y)])
  line(pen, "#272a36", 2.6, [(x - 4.0, y - 11.0), (x + 4.0, y - 11.0)])
  pen.begin_path()
  pen.arc(x, y - 8.0, 8, 0.1 * pi, 0.9 * pi)
  pen.stroke()
}

fn paint_envelope(frame: Frame, craft: Balloon, is_sunlit: Bool) {
  pen = frame.pen
  warmth = F64(craft.warmth) / F64(full_warmth)

  // A collapsed envelope keels over quickly, and is stood up again more slowly.
  fallen = F64(min(4 * (collapse_ticks - craft.collapsed_for), craft.collapsed_for)) / 60.0
  slump = min(fallen, 1.0)
  pen.save()
  pen.translate(0, -10)
  pen.rotate(0.035 * (frame.seconds() * 1.3).sin() + 1.45 * slump)
  pen.scale((0.66 + 0.4 * warmth.sqrt()) * (1.0 - 0.5 * slump), 1)
  pen.translate(0, 10)
  for side in [-1.0, 1.0] {
    line(pen, "#4a3424", 1.2, [(side * 9.0, -12.0), (side * 9.0, -26.0)])
  }

  pen.translate(0, -meters(envelope_height) - 6.0)
  trace_envelope(pen, 1.0)
  pen.fill_style = "#15141c"
  pen.fill()
  pen.clip()
  paint_glow(pen, warmth)
  if is_sunlit { paint_shine(frame) }
  pen.stroke_style = "rgb(255 255 255 / 0.16)"
  pen.line_width = 1
  for seam in [0.25, 0.68] {
    trace_envelope(pen, seam)
    pen.stroke()
  }

  box(pen, "#c9452f", -radius, 40.0, 2.0 * radius, 5.0)
  pen.restore()
}

// With a `width` of less than 1, this is a seam.
fn trace_envelope(pen: Pen, width: F64) {
  (side, mouth) = (radius * width, 9.0 * width)
  pen.begin_path()
  pen.ellipse(0, 0, side, radius, 0, pi, 0)
  pen.bezier_curve_to(side, 20, 2.0 * mouth, 30, mouth, 44)
  pen.line_to(-mouth, 44)
  pen.bezier_curve_to(-2.0 * mouth, 30, -side, 20, -side, 0)
}

// The warm air shows through the cloth, so that nobody has to look away at the gauge.
fn paint_glow(pen: Pen, warmth: F64) {
  glow = pen.create_radial_gradient(0, 26, 2, 0, 20, 44)
  glow.add_color_stop(0, "rgb(255 150 50 / {(0.95 * warmth * warmth).to_fixed(3)})")
  glow.add_color_stop(1, "rgb(220 50 20 / 0)")
  pen.fill_style = glow
  pen.fill()
}

fn paint_shine(frame: Frame) {
  pen = frame.pen
  pen.save()
  pen.rotate(frame.lean().atan())
  oval(pen, "rgb(255 240 200 / 0.2)", 0.0, -25.0, 19.0, 8.0)
  pen.stroke_style = "#ffd877"
  pen.line_width = 6
  pen.begin_path()
  pen.arc(0, 2, radius + 2.0, -0.85 * pi, -0.15 * pi)
  pen.stroke()
  pen.restore()
}

fn paint_basket(pen: Pen) {
  disc(pen, "#f0c19a", 0.0, -16.0, 3.8)
  box(pen, "#27407c", -4.0, -21.5, 10.0, 3.6, rounding: 1.5)
  polygon(pen, "#b9803f", [(-11.0, -12.0), (11.0, -12.0), (9.0, 0.0), (-9.0, 0.0)])
  box(pen, "#7d4f24", -12.0, -13.5, 24.0, 3.4, rounding: 1.5)
  box(pen, "#fff7e4", -4.5, -8.2, 9.0, 6.0, rounding: 1.0)
}
