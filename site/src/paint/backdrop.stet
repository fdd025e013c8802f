// The sky, the sun and the far mountains. The mountains are only scenery, and cast no shadows.
import browser
import ./brush { Frame, disc, fade, outline }
import ./color { Color }

const sun_radius = 34.0
const highest_sun = 896.0

pub fn paint(frame: Frame, balloon_x: F64, balloon_height: F64) {
  Frame { pen, camera, light, .. } = frame
  pen.fill_style = fade(pen, -camera.top, light.zenith.css(), -330.0, light.horizon.css())
  pen.fill_rect(camera.left, -camera.top, camera.right - camera.left, camera.top)
  paint_sun(frame, balloon_x, balloon_height)
  for range in 0..3 { paint_mountains(frame, F64(range)) }
}

// The sun is endlessly far off, so it's put where the balloon's line to it leaves the view.
pub fn sun_position(frame: Frame, from_x: F64, from_height: F64) -> (F64, F64) {
  lean = frame.lean()
  var climb = highest_sun - from_height
  if lean < 0.0 {
    climb = min(climb, max(from_x - frame.camera.left - 90.0, 320.0) / -lean)
  }

  (from_x + lean * climb, -from_height - climb)
}

fn paint_sun(frame: Frame, from_x: F64, from_height: F64) {
  Frame { pen, light, .. } = frame
  (x, y) = sun_position(frame, from_x, from_height)
  reach = 330.0 + 260.0 * light.dusk
  glow = pen.create_radial_gradient(x, y, sun_radius, x, y, reach)
  glow.add_color_stop(0, light.sun.css(opacity: 0.85))
  glow.add_color_stop(0.3, light.sun.css(opacity: 0.3))
  glow.add_color_stop(1, light.sun.css(opacity: 0.0))
  pen.fill_style = glow
  pen.fill_rect(x - reach, y - reach, 2.0 * reach, 2.0 * reach)
  disc(pen, "rgb(255 214 92 / 0.55)", x, y, sun_radius + 7.0)
  disc(pen, light.sun.mix(Color(0xffffff), 0.45).css(), x, y, sun_radius)
}

// Each range is nearer than the last, so it's lower, darker and slides by faster.
fn paint_mountains(frame: Frame, nearness: F64) {
  Frame { pen, camera, light, .. } = frame
  slide = camera.left * (0.88 - 0.17 * nearness)
  gap = 14.0
  var points: List<(F64, F64)> = [(camera.right, 0.0), (camera.left, 0.0)]
  var along = ((camera.left - slide) / gap).floor() * gap
  while along + slide < camera.right + gap {
    points.push((along + slide, -skyline(along + 2600.0 * nearness, nearness)))
    along += gap
  }

  color = light.horizon.mix(light.mountains, 0.3 + 0.2 * nearness)
  peak = 430.0 - 95.0 * nearness
  pen.fill_style = fade(pen, -peak, color.css(), 230.0 - peak, color.mix(light.horizon, 0.55).css())
  outline(pen, points)
  pen.fill()
}

fn skyline(x: F64, nearness: F64) -> F64 {
  crags = 1.0 - (x / 170.0).sin().abs() + 0.35 * (1.0 - (x / 61.0 + 1.0).sin().abs())
  swell = 34.0 * (x / 260.0).sin() + 13.0 * (x / 97.0).sin()
  335.0 - 72.0 * nearness + swell + crags * (68.0 - 34.0 * nearness)
}
