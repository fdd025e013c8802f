// The hilltops: where the anchor has to land, and who lives there.
import browser
import ../rules/day { Day }
import ../rules/land { Land, hilltop_reach }
import ../rules/mail { Letter }
import ../rules/village { Village }
import ./brush { Frame, Pen, box, line, polygon, set_centered_font }
import ./buildings { paint_cottage, paint_landmark }
import ./camera { meters }
import ./color { color_of }
import ./framing { Framing, sign_reach }
import ./letter { paint_letter }

// A landmark stands downwind of its summit, since the balloon usually moors at the other end.
pub const landmark_offset = 48.0

// The waiting letters are shown this far above a summit, which clears the tallest landmark.
pub const rooftops = 104.0
const board_color = "#85603a"

pub fn paint(frame: Frame, ground: Land) {
  at_each_summit(frame, ground, 200.0, (village, _) => {
    paint_buildings(frame, village)
    paint_green(frame, village)
  })
}

pub fn paint_signs(frame: Frame, framing: Framing, day: Day) {
  // A sign may have moved by as much as it reaches.
  at_each_summit(frame, day.world.land, 2.0 * sign_reach * framing.sign_unit, (village, x) => {
    (pen, unit, shift) = (frame.pen, framing.sign_unit, framing.sign_middle(x) - x)
    pen.translate(shift, 17)
    pen.scale(unit, unit)
    paint_sign(pen, village, day.mail.carried_for(village))
    pen.translate(0, -(17.0 + rooftops) / unit)
    paint_waiting(pen, day.mail.waiting_at(village), -shift / unit)
  })
}

fn at_each_summit(frame: Frame, ground: Land, margin: F64, paint_there: fn(Village, F64)) {
  for village in Village.all {
    summit = ground.summit(village)
    for x in frame.camera.sightings(meters(summit.x), margin) {
      frame.pen.save()
      frame.pen.translate(x, -meters(summit.y))
      paint_there(village, x)
      frame.pen.restore()
    }
  }
}

fn paint_buildings(frame: Frame, village: Village) {
  paint_cottage(frame, -32.0, 23.0, color_of(village))
  paint_cottage(frame, -59.0, 17.0, color_of(village))
  frame.pen.save()
  frame.pen.translate(landmark_offset, 0)
  paint_landmark(frame, village)
  frame.pen.restore()
}

// The anchor is on the hilltop if it's between the two flags.
fn paint_green(frame: Frame, village: Village) {
  reach = meters(hilltop_reach)
  line(frame.pen, color_of(village), 5.0, [(-reach, 2.0), (reach, 2.0)])
  for x in [-reach, reach] {
    flutter = 2.5 * (frame.seconds() * 7.0 + x).sin()
    polygon(frame.pen, color_of(village), [(x, -58.0), (x + 25.0, flutter - 50.0), (x, -43.0)])
    line(frame.pen, "#4a3a30", 2.2, [(x, 2.0), (x, -59.0)])
  }
}

// Under a village's name is an envelope for each letter that the balloon is bringing it.
fn paint_sign(pen: Pen, village: Village, letters: [Letter]) {
  set_centered_font(pen, "italic bold 22px")

  // If a device has only a very wide font, the name takes some of the room at the sign's ends.
  width = min(pen.measure_text(village.title).width + 30.0, 2.0 * sign_reach)
  box(pen, color_of(village), -width / 2.0, 0.0, width, 34.0, rounding: 17.0)
  pen.fill_style = "white"
  pen.fill_text(village.title, 0, 17)
  paint_row(pen, letters, 52.0)
}

// The letters that wait in a village are on a board over its roofs, which points down at them.
fn paint_waiting(pen: Pen, letters: [Letter], village_x: F64) {
  if letters.is_empty() { return }
  foot = village_x.clamp(-36.0, 36.0)
  polygon(pen, board_color, [(foot - 8.0, -6.0), (foot, 3.0), (foot + 8.0, -6.0)])
  box(pen, board_color, -51.0, -50.0, 102.0, 46.0, rounding: 6.0)
  set_centered_font(pen, "italic bold 17px")
  pen.fill_style = "white"
  pen.fill_text("To collect", 0, -40, 94)
  paint_row(pen, letters, -17.0)
}

fn paint_row(pen: Pen, letters: [Letter], y: F64) {
  for index, letter in letters {
    x = 31.0 * (F64(index) - F64(letters.size - 1) / 2.0)
    paint_letter(pen, color_of(letter.to), x, y, 13.0, has_bolt: letter.is_express)
  }
}
