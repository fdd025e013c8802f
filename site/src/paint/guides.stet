// What helps a player to choose the moment: the line to the sun, the rope's reach and the forecast.
import browser
import ../rules/balloon { envelope_height, rope_length }
import ../rules/day { Day }
import ../rules/forecast
import ./backdrop { sun_position }
import ./brush { Frame, Pen, disc, line }
import ./camera { meters }

pub fn paint(frame: Frame, day: Day, x: F64, height: F64) {
  if day.balloon.collapsed_for > 0 { return }
  if day.is_sunlit() { paint_sunbeam(frame, x, height + meters(envelope_height)) }
  if day.mail.is_all_delivered() { return }
  if day.balloon.rope == 0 {
    paint_reach(frame.pen, x, height, meters(day.world.land.height_at(day.balloon.basket.x)))
  }

  paint_forecast(frame, day)
}

fn paint_sunbeam(frame: Frame, x: F64, height: F64) {
  pen = frame.pen
  beam = [(x, -height), sun_position(frame, x, height)]
  line(pen, "rgb(255 240 170 / 0.3)", 13.0, beam)
  pen.save()
  pen.set_line_dash([16, 22])
  pen.line_dash_offset = frame.seconds() * 70.0
  line(pen, "rgb(255 252 225 / 0.9)", 2.5, beam)
  pen.restore()
}

// A ring shows how far down the anchor would go, and is filled when that's far enough.
fn paint_reach(pen: Pen, x: F64, height: F64, floor: F64) {
  end = max(height - meters(rope_length), floor)
  pen.save()
  pen.set_line_dash([2, 7])
  line(pen, "rgb(60 45 35 / 0.55)", 1.8, [(x, -end), (x, -height)])
  pen.restore()
  disc(pen, "rgb(60 45 35 / 0.7)", x, -end, 5.5)
  if end > floor { disc(pen, "white", x, -end, 3.6) }
}

fn paint_forecast(frame: Frame, day: Day) {
  pen = frame.pen
  for index, mark in forecast.marks(day) {
    x = meters(mark.at.x) - frame.lag * meters(day.balloon.drift)
    y = -meters(mark.at.y)
    radius = 5.2 - 0.075 * F64(index)
    match mark.outlook {
      :sun => paint_dot(pen, "#ffcf3f", "#b4650f", x, y, radius)
      :shade => paint_dot(pen, "#2f4f9e", "#e9f0ff", x, y, radius)
      :collapse => paint_cross(pen, x, y, 9.0)
    }
  }
}

fn paint_dot(pen: Pen, color: Str, rim: Str, x: F64, y: F64, radius: F64) {
  disc(pen, rim, x, y, radius + 1.2)
  disc(pen, color, x, y, radius)
}

pub fn paint_cross(pen: Pen, x: F64, y: F64, size: F64) {
  for (color, width) in [("white", size), ("#c62f24", size / 2.0)] {
    line(pen, color, width, [(x - size, y - size), (x + size, y + size)])
    line(pen, color, width, [(x - size, y + size), (x + size, y - size)])
  }
}
