// Each village has a landmark to know it by. These are all painted with the ground at (0, 0).
import browser
import math { pi }
import ../rules/village { Village }
import ./brush { Frame, box, disc, line, polygon, scatter }

const plaster = 0xfbf0d9
const stone = 0xc5b9a8
const tile = 0xc0553b
const slate = 0x50607e
const timber = 0x6b482c

pub fn paint_landmark(frame: Frame, village: Village) {
  match village {
    :applegarth => paint_apple_tree(frame)
    :bellcombe => paint_belfry(frame)
    :castle_crag => paint_keep(frame)
    :dovecote => paint_dovecote(frame)
    :evenstar => paint_observatory(frame)
    :four_sails => paint_windmill(frame)
  }
}

pub fn paint_cottage(frame: Frame, x: F64, height: F64, roof: Str) {
  Frame { pen, light, .. } = frame
  for puff in 0..3 {
    age = (frame.seconds() * 0.4 + F64(puff) / 3.0 + x).floor_mod(1.0)
    smoke = "rgb(255 255 255 / {(0.7 - 0.7 * age).to_fixed(2)})"
    disc(pen, smoke, x + 8.0 + 30.0 * age * age, -height - 17.0 - 22.0 * age, 2.0 + 4.0 * age)
  }

  box(pen, light.on(timber), x + 5.5, -height - 15.0, 5.0, 12.0)
  box(pen, light.on(plaster), x - 14.0, -height, 28.0, height + 1.0)
  polygon(pen, roof, [(x - 18.0, -height), (x, -height - 16.0), (x + 18.0, -height)])
  box(pen, light.on(timber), x + 2.0, -11.0, 7.0, 12.0)
  paint_window(frame, x - 6.0, 4.0 - height)
}

// The lamps are lit in the evening.
fn paint_window(frame: Frame, x: F64, y: F64) {
  color = if frame.light.dusk > 0.25 { "#ffd469" } else { "#46506b" }
  box(frame.pen, color, x - 3.0, y, 6.0, 8.0, rounding: 2.0)
}

fn paint_apple_tree(frame: Frame) {
  Frame { pen, light, .. } = frame
  polygon(pen, light.on(timber), [(-6.0, 1.0), (-2.0, -40.0), (2.0, -40.0), (6.0, 1.0)])
  for (x, y) in [(-17.0, -42.0), (17.0, -43.0)] { disc(pen, light.on(0x3f8747), x, y, 19.0) }
  disc(pen, light.on(0x4f9a4c), 0.0, -58.0, 22.0)
  for apple in 0..9 {
    x = -26.0 + 6.5 * F64(apple)
    disc(pen, light.on(0xe5483a), x, -33.0 - (40.0 - x.abs()) * scatter(apple, 4), 2.8)
  }
}

fn paint_belfry(frame: Frame) {
  Frame { pen, light, .. } = frame
  box(pen, light.on(plaster), -14.0, -62.0, 28.0, 63.0)
  polygon(pen, light.on(slate), [(-18.0, -62.0), (0.0, -102.0), (18.0, -62.0)])
  box(pen, "#3a3c52", -8.0, -57.0, 16.0, 20.0, rounding: 6.0)
  swing = 1.5 * (frame.seconds() * 3.0).sin()
  polygon(pen, "#f2c14e", [(swing - 5.5, -42.0), (-2.5, -53.0), (2.5, -53.0), (swing + 5.5, -42.0)])
  paint_window(frame, 0.0, -25.0)
}

fn paint_keep(frame: Frame) {
  Frame { pen, light, .. } = frame
  for (x, height, color) in [(-28.0, 44.0, 0xa59a8c), (-4.0, 70.0, stone)] {
    box(pen, light.on(color), x, -height, 30.0, height + 1.0)
    for merlon in 0..3 {
      box(pen, light.on(color), x + 11.5 * F64(merlon), -height - 7.0, 7.0, 8.0)
    }

    paint_window(frame, x + 15.0, 12.0 - height)
  }

  box(pen, light.on(timber), 5.0, -17.0, 12.0, 18.0, rounding: 3.0)
}

fn paint_dovecote(frame: Frame) {
  Frame { pen, light, .. } = frame
  box(pen, light.on(plaster), -20.0, -46.0, 40.0, 47.0)
  polygon(pen, light.on(tile), [(-26.0, -46.0), (0.0, -74.0), (26.0, -46.0)])
  for x in [-11.0, 0.0, 11.0] { paint_window(frame, x, -39.0) }
  for dove in 0..5 {
    turn = frame.seconds() * 0.9 + 1.3 * F64(dove)
    (x, y) = (38.0 * turn.cos(), -88.0 + 10.0 * turn.sin())
    tips = y - 2.0 - 3.0 * (turn * 11.0).sin()
    line(pen, "white", 2.2, [(x - 6.0, tips), (x, y), (x + 6.0, tips)])
  }
}

fn paint_observatory(frame: Frame) {
  Frame { pen, light, .. } = frame
  line(pen, light.on(0xd9a441), 7.0, [(0.0, -44.0), (27.0, -74.0)])
  disc(pen, light.on(0x58a99b), 0.0, -38.0, 23.0)
  box(pen, light.on(plaster), -23.0, -38.0, 46.0, 39.0)
  box(pen, light.on(slate), -26.0, -40.0, 52.0, 4.0)
  for x in [-10.0, 10.0] { paint_window(frame, x, -25.0) }
}

fn paint_windmill(frame: Frame) {
  Frame { pen, light, .. } = frame
  polygon(pen, light.on(tile), [(-18.0, 1.0), (-11.0, -56.0), (11.0, -56.0), (18.0, 1.0)])
  disc(pen, light.on(slate), 0.0, -57.0, 12.0)
  paint_window(frame, 0.0, -20.0)
  pen.save()
  pen.translate(0, -58)
  pen.rotate(frame.seconds() * 0.9)
  for _ in 0..4 {
    pen.rotate(pi / 2.0)
    box(pen, light.on(0xffffff), 9.0, 0.0, 33.0, 10.0)
    line(pen, light.on(timber), 2.2, [(0.0, 0.0), (43.0, 0.0)])
  }

  pen.restore()
}
