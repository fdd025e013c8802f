// The evening's map. It's painted in panels that join up, so a narrow page can have fewer to a row.
import browser
import ../rules/day { Day }
import ../rules/land { Land, Point, hilltop_reach, lap_length, post_gap }
import ../rules/logbook { Hop }
import ../rules/sun { clock_time }
import ../rules/village { Village }
import ./brush { Pen, box, disc, fade, line, outline, set_centered_font }
import ./camera { Camera, meters }
import ./color { color_of, ink, warmth_color }
import ./guides { paint_cross }
import ./letter { paint_letter }

pub const panels_per_lap = 3
pub const panel_length = lap_length / panels_per_lap

pub fn paint_panel(canvas: HTMLCanvasElement, day: Day, panel: Int) {
  pen = brush.prepare(canvas) else return
  pixels_per_meter = F64(canvas.client_width) / meters(panel_length)
  camera = Camera {
    left: meters(panel * panel_length),
    right: meters((panel + 1) * panel_length),
    top: F64(canvas.client_height) / pixels_per_meter,
    pixels_per_meter,
  }

  brush.aim(pen, camera)

  paint_country(pen, camera, day.world.land)
  hops = day.logbook.hops()
  for hop in hops { paint_track(pen, hop) }
  for index, hop in hops {
    (x, y) = number_place(hop, day.balloon.basket)
    write(pen, "{index + 1}", ink, "bold 50px", x, -y)
    for point in hop.collapses { paint_cross(pen, meters(point.x), -meters(point.y), 19.0) }
    paint_arrival(pen, hop, day)
  }

  paint_balloon(pen, meters(day.balloon.basket.x), -meters(day.balloon.basket.y))
}

fn paint_country(pen: Pen, camera: Camera, ground: Land) {
  (first, last) = camera.steps(meters(post_gap), margin: 20.0)
  var skyline = List<(F64, F64)>()
  for post in first..=last {
    skyline.push((meters(post * post_gap), -meters(ground.post_height(post))))
  }

  pen.fill_style = fade(pen, -300.0, "#cfdc9c", 0.0, "#ecebc6")
  outline(pen, skyline + [(camera.right + 20.0, 0.0), (camera.left - 20.0, 0.0)])
  pen.fill()
  line(pen, "#7f9455", 5.0, skyline)

  for village in Village.all {
    for x in camera.sightings(meters(ground.summit(village).x), 0.0) {
      write(pen, village.title, color_of(village), "italic bold 54px", x, -48.0)
    }
  }
}

fn paint_track(pen: Pen, hop: Hop) {
  for i in 1..hop.track.size {
    ends = hop.track[i - 1..i + 1].map(sample => (meters(sample.at.x), -meters(sample.at.y)))
    line(pen, warmth_color(hop.track[i].warmth).css(), 21.0, ends)
  }
}

// Where the middle of a hop's number goes, on a map that has the balloon at `basket`.
fn number_place(hop: Hop, basket: Point) -> (F64, F64) {
  halfway = (hop.start().x + hop.end().x) / 2
  middle = hop.track.first_where(sample => sample.at.x >= halfway)?.at else hop.start()

  // A number that lay across two panels might be split between rows.
  panel_left = meters(middle.x.floor_div(panel_length) * panel_length)
  x = meters(middle.x).clamp(panel_left + 40.0, panel_left + meters(panel_length) - 40.0)
  y = meters(middle.y) + 58.0

  // The number goes above the balloon, which is 100 m tall here, if it would be behind it.
  is_hidden = (x - meters(basket.x)).abs() < 70.0 and -35.0 < y - meters(basket.y) < 130.0
  (x, if is_hidden { meters(basket.y) + 130.0 } else { y })
}

// The letters that a hop delivered, and the time, are shown inside the hill where it ended. An
// express letter keeps its bolt only if it came on time.
fn paint_arrival(pen: Pen, hop: Hop, day: Day) {
  arrival = hop.arrival else return
  summit = day.world.land.summit_on_lap(arrival.village, hop.end().x)
  x = meters(summit.x)
  color = color_of(arrival.village)

  // A hop that ends outside the flags was a near miss, so its anchor is at the nearer one.
  anchor_x = hop.end().x.clamp(summit.x - hilltop_reach, summit.x + hilltop_reach)
  disc(pen, color, meters(anchor_x), -meters(summit.y), 13.0)
  rope = [hop.end(), Point { ..summit, x: anchor_x }]
  line(pen, color, 5.0, rope.map(end => (meters(end.x), -meters(end.y))))
  write(pen, clock_time(arrival.tick), ink, "46px", x, -106.0)
  for index, letter in day.mail.delivered_at(arrival.village, arrival.tick) {
    offset = F64(index) - F64(arrival.delivered - 1) / 2.0
    paint_letter(pen, color, x + 66.0 * offset, -168.0, 28.0, has_bolt: letter.came_on_time())
  }
}

fn paint_balloon(pen: Pen, x: F64, y: F64) {
  disc(pen, ink, x, y - 66.0, 34.0)
  brush.polygon(pen, ink, [(x - 27.0, y - 45.0), (x, y - 14.0), (x + 27.0, y - 45.0)])
  box(pen, "#a06a2c", x - 10.0, y - 12.0, 20.0, 17.0)
}

fn write(pen: Pen, text: Str, color: Str, font: Str, x: F64, y: F64) {
  set_centered_font(pen, font)
  pen.fill_style = color
  pen.fill_text(text, x, y)
}
