// Paints the whole view, from the back to the front.
import browser
import ../rules/balloon { envelope_height }
import ../rules/day { Day }
import ./backdrop
import ./brush { Frame }
import ./camera { meters }
import ./color { Light }
import ./craft
import ./delivery
import ./framing { Framing }
import ./guides
import ./hills
import ./villages
import ./weather

pub fn paint(canvas: HTMLCanvasElement, day: Day, lag: F64) {
  pen = brush.prepare(canvas) else return
  x = meters(day.balloon.basket.x) - lag * meters(day.balloon.drift)
  height = meters(day.balloon.basket.y) - lag * meters(day.balloon.climb)
  framing = Framing.following(x, F64(canvas.client_width), F64(canvas.client_height))
  camera = framing.camera
  brush.aim(pen, camera)

  frame = Frame { pen, camera, light: Light.at(day.tick), tick: day.tick, lag }
  backdrop.paint(frame, x, height + meters(envelope_height))
  hills.paint(frame, day.world.land)
  villages.paint(frame, day.world.land)
  weather.paint_shadows(frame, day.world)
  weather.paint_clouds(frame, day.world.clouds)
  villages.paint_signs(frame, framing, day)
  if not day.is_over() { guides.paint(frame, day, x, height) }
  craft.paint(frame, day.balloon, day.world.land, x, height, day.is_sunlit())
  delivery.paint(frame, day)
}
