// The clouds, and the shadows that they and the hills cast.
import browser
import math { pi }
import ../rules/clouds { Cloud }
import ../rules/land { Land, highest_ground, post_gap }
import ../rules/sun { slant_at, slant_scale }
import ../rules/world { World }
import ./brush { Frame, Pen, fade, polygon, scatter }
import ./camera { meters }

fn shade(frame: Frame) -> Text { frame.light.shade.css(opacity: 0.25) }

fn middles(frame: Frame, cloud: Cloud, margin: F64) -> List<F64> {
  middle = meters(cloud.middle(frame.tick)) - frame.lag * meters(cloud.layer.speed)
  frame.camera.sightings(middle, meters(cloud.half_width) + margin)
}

pub fn paint_shadows(frame: Frame, world: World) {
  for cloud in world.clouds { paint_cloud_shadow(frame, cloud) }
  paint_hill_shadows(frame, world.land)
}

// The edges come from the function that the rules use, so what looks shaded is shaded.
fn paint_cloud_shadow(frame: Frame, cloud: Cloud) {
  shadow = cloud.shadow_at(0, slant_at(frame.tick))
  (left, right) = (meters(shadow.left / slant_scale), meters(shadow.right / slant_scale))
  lean = frame.lean()

  // When the sun is low, the far edge is cast by a top corner of the cloud.
  (base, top) = (meters(cloud.layer.base), meters(cloud.layer.base + cloud.layer.thickness))
  far_height = base + (top - base) * (2.0 * (lean.abs() - 1.0)).clamp(0.0, 1.0)
  (left_height, right_height) = if lean > 0.0 { (far_height, base) } else { (base, far_height) }
  for x in middles(frame, cloud, lean.abs() * top) {
    polygon(frame.pen, shade(frame), [
      (x + left, 0.0),
      (x + left + lean * left_height, -left_height),
      (x + right + lean * right_height, -right_height),
      (x + right, 0.0),
    ])
  }
}

// Walks away from the sun, following the ray that grazed the last crest.
fn paint_hill_shadows(frame: Frame, ground: Land) {
  lean = frame.lean()
  if lean == 0.0 { return }
  gap = meters(post_gap)
  (first, last) = frame.camera.steps(gap, margin: lean.abs() * meters(highest_ground))
  var upper = List<(F64, F64)>(), lower = List<(F64, F64)>(), ray = 0.0
  for step in 0..=last - first {
    post = if lean < 0.0 { first + step } else { last - step }
    height = meters(ground.post_height(post))
    ray = max(ray - gap / lean.abs(), height)
    upper.push((F64(post) * gap, -ray))
    lower.push((F64(post) * gap, 0.6 * (ray - height) - height))
  }

  polygon(frame.pen, shade(frame), upper + lower.reversed())
}

pub fn paint_clouds(frame: Frame, all: [Cloud]) {
  Frame { pen, light, .. } = frame
  for cloud in all {
    (base, thickness) = (meters(cloud.layer.base), meters(cloud.layer.thickness))
    for x in middles(frame, cloud, 0.0) {
      pen.fill_style =
        fade(pen, -base - thickness * 0.6, light.cloud_top.css(), -base, light.cloud_base.css())
      paint_puffs(pen, x, base, meters(cloud.half_width), thickness, cloud.start_x % 1000)
      pen.fill_style =
        fade(pen, -base - thickness * 0.5, light.cloud_top.css(), -base, light.cloud_base.css())
      paint_puffs(
        pen,
        x,
        base,
        meters(cloud.half_width) * 0.7,
        thickness * 0.5,
        cloud.half_width % 1000,
      )
    }
  }
}

// A row of domes on a flat base, which roughly fills the outline that the rules give a cloud.
fn paint_puffs(pen: Pen, x: F64, base: F64, half_width: F64, thickness: F64, salt: Int) {
  rim = thickness * 0.16
  count = (2.7 * half_width / thickness).to_int_clamped(3, 40) + 1
  pen.begin_path()
  pen.round_rect(x - half_width, -base - 2.0 * rim, 2.0 * half_width, 2.0 * rim, rim)
  for puff in 0..count {
    offset = (half_width - thickness * 0.42) * (2.0 * F64(puff) / F64(count - 1) - 1.0)
    radius =
      min(0.78 * (half_width - offset.abs()), thickness * (0.74 + 0.24 * scatter(puff, salt)))
    pen.move_to(x + offset, -base - rim)
    pen.arc(x + offset, -base - rim, radius, pi, 0)
  }

  pen.fill()
}
