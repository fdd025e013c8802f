// Letters flutter from the basket to the village, just after the anchor has caught its hilltop.
import browser
import math { pi }
import ../rules/day { Day }
import ../rules/sun { ticks_per_second }
import ./brush { Frame }
import ./camera { meters }
import ./color { color_of }
import ./letter { paint_letter }
import ./villages { landmark_offset }

const flight_seconds = 1.3

pub fn paint(frame: Frame, day: Day) {
  hop = day.logbook.finished.last() else return
  arrival = hop.arrival else return
  (start, summit) = (hop.end(), day.world.land.summit_on_lap(arrival.village, hop.end().x))
  across = meters(summit.x - start.x) + landmark_offset
  elapsed = frame.seconds() - F64(arrival.tick) / F64(ticks_per_second)
  pen = frame.pen
  for index, letter in day.mail.delivered_at(arrival.village, arrival.tick) {
    progress = (elapsed - 0.15 * F64(index)) / flight_seconds
    if not (0.0 < progress < 1.0) { continue }
    arc = (progress * pi).sin()
    height = meters(start.y) + meters(summit.y - start.y) * progress + 110.0 * arc
    pen.save()
    pen.translate(meters(start.x) + across * progress + 50.0 * arc, -height)
    pen.rotate(0.5 * (progress * 9.0 + F64(index)).sin())
    half_width = 6.0 + 11.0 * arc
    paint_letter(pen, color_of(arrival.village), 0.0, 0.0, half_width, has_bolt: letter.is_express)
    pen.restore()
  }
}
