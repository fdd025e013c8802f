import test_tabs { BrowserTab, TestColor, css }
import ../playing { Session }
import ../rules/land { Point, lap_length, meter }
import ./camera { Camera }
import ./color { Color }

with test_tabs

// The sky as it's painted in one window. The camera says only where to look for things.
type Picture { tab: BrowserTab, camera: Camera, width: F64, height: F64 }

fn Picture.new(edit session: Session, width: Int, height: Int) -> Picture {
  session.resize(width, height)
  sky = session.tab.bounding_box(css("#sky"))
  x = meters(session.day.balloon.basket.x)
  camera = Framing.following(x, sky.width, sky.height.round()).camera
  Picture { tab: session.tab, camera, width: sky.width, height: sky.height.round() }
}

fn Picture.pixel_of(self, point: Point) -> (F64, F64) {
  scale = @camera.pixels_per_meter
  ((meters(point.x) - @camera.left) * scale, (@camera.top - meters(point.y)) * scale)
}

fn Picture.has_color(self, pixel: (F64, F64), wanted: Color, within: F64) -> Bool {
  if not (0.0 <= pixel.0 < @width and 0.0 <= pixel.1 < @height) { return false }
  TestColor { r, g, b, .. } = @tab.color_at(css("#sky"), pixel.0, pixel.1)
  [F64(r) - wanted.red, F64(g) - wanted.green, F64(b) - wanted.blue].all(gap => gap.abs() <= within)
}

// The pixels to a sign's unit, worked out here so that a sign of the wrong size is noticed.
fn Picture.sign_scale(self) -> F64 { max(0.62, min(@width / 860.0, @height / 950.0)) }

// The columns that have a color, in the row that's `down` units below the top of a summit's sign.
fn Picture.sign_columns(self, summit: Point, down: F64, wanted: Color) -> List<Int> {
  (x, top) = @pixel_of(Point { ..summit, y: summit.y - 17 * meter })
  scale = @sign_scale()
  var found = List<Int>()
  for column in (x - 160.0 * scale).to_int_clamped()..(x + 90.0 * scale).to_int_clamped() {
    if @has_color((F64(column), top + down * scale), wanted, 4.0) { found.push(column) }
  }

  found
}

fn paint_of(village: Village) -> Color {
  Color(color_of(village)[1..].parse_digits(16) else panic("a village's color is in hex"))
}

// How many units wide the painted part of a village's name is.
fn Picture.name_width(self, village: Village, summit: Point) -> F64 {
  columns = @sign_columns(summit, 17.0, paint_of(village))
  [first, .., last] = columns else return 0.0
  F64(last - first) / @sign_scale()
}

type Envelope = plain | express

// The envelopes in the row whose middle is `down` units below the top of a summit's sign. Only a
// whole one has this much paper from side to side, and an express one needs its dark bolt too.
fn Picture.row(self, summit: Point, down: F64) -> List<Envelope> {
  (top, scale) = (@pixel_of(Point { ..summit, y: summit.y - 17 * meter }).1, @sign_scale())
  width = (20.0 * scale).to_int_clamped()
  paper = @sign_columns(summit, down + 5.5, Color(0xfffcf2))
  gold = @sign_columns(summit, down + 5.5, Color(0xffd84d))
  var found = List<Envelope>(), next = 0
  for left in (paper + gold).sorted() {
    if left < next { continue }
    middle = (F64(left) + 12.0 * scale, top + (down - 1.0) * scale)
    if paper.count(column => left <= column < left + width) == width {
      found.push(:plain)
    } else if gold.has(left + width - 1) and @has_color(middle, Color(0x2b2838), 40.0) {
      found.push(:express)
    } else {
      continue
    }

    next = left + (27.0 * scale).to_int_clamped()
  }

  found
}

fn Picture.brought(self, summit: Point) -> List<Envelope> { @row(summit, 52.0) }

// The board stands 104 m above the summit.
fn Picture.waiting(self, summit: Point) -> List<Envelope> {
  @row(Point { ..summit, y: summit.y + 121 * meter }, -17.0)
}

// A cloud's shadow may lie over the hilltop, so its color can be some way off.
fn expect_shown(
  edit session: Session,
  size: (Int, Int),
  next: Village,
  summit: Point,
  envelopes: Int,
) {
  whole_name = Picture(edit session, 1280, 800).name_width(next, summit)
  picture = Picture(edit session, size.0, size.1)
  near_flag = Point { x: summit.x - 74 * meter, y: summit.y + 50 * meter }
  for point in [near_flag, Point { ..summit, y: summit.y - 2 * meter }] {
    expect picture.has_color(picture.pixel_of(point), paint_of(next), 60.0)
  }

  expect whole_name > 100.0 and (picture.name_width(next, summit) - whole_name).abs() < 4.0
  expect picture.brought(summit).size == envelopes
  envelope = session.day.balloon.envelope()
  for side in [-26, 26] {
    cloth = Point { x: envelope.x + side * meter, y: envelope.y + 6 * meter }
    expect picture.has_color(picture.pixel_of(cloth), Color(0x15141c), 60.0)
  }
}

// The balloon has settled at its mooring by 7:12.
test "on day 239, a phone and a tablet show Bellcombe from the start, 820 m away" {
  set_time_limit(5m)
  var session = Session(239, until: "7:12")
  summit = session.day.world.land.summit(:bellcombe)
  expect session.day.balloon.grip?.x == summit.x - 820 * meter
  expect_shown(edit session, each((390, 800), (320, 480), (768, 1024)), :bellcombe, summit, 1)
}

// How far inside a village's near flag the anchor holds.
fn past_near_flag(day: Day, village: Village) -> Int? {
  (try day.balloon.grip).x - (day.world.land.summit(village).x - 80 * meter)
}

test "on day 52, the smallest phone shows Castle Crag from Bellcombe’s near flag, 900 m away" {
  set_time_limit(5m)
  var session = Session(52, "7:14 7:50", until: "8:05")
  summit = session.day.world.land.summit(:castle_crag)
  expect past_near_flag(session.day, :bellcombe) == 79
  expect session.day.balloon.grip?.x == summit.x - 900 * meter + 79
  expect_shown(edit session, (320, 480), :castle_crag, summit, 2)
}

test "on day 87, a phone shows the next lap’s Applegarth from the near flag of Four Sails" {
  set_time_limit(5m)
  var session = Session(87)
  session.play_until(:patient, day => day.anchored_at() == :evenstar)
  session.follow("12:34 13:08", until: "13:27")
  summit = session.day.world.land.summit_on_lap(:applegarth, lap_length)
  expect past_near_flag(session.day, :four_sails) == 86
  expect session.day.balloon.grip?.x == summit.x - 900 * meter + 86
  expect_shown(edit session, (390, 800), :applegarth, summit, 3)
}

test "on day 52, the smallest phone shows Castle Crag just after a near miss at Bellcombe" {
  set_time_limit(5m)
  var session = Session(52, "7:14 7:48", until: "7:50")
  session.pause()
  summit = session.day.world.land.summit(:castle_crag)
  expect past_near_flag(session.day, :bellcombe) == 0
  expect (summit.x - session.day.balloon.basket.x) / meter == 918
  expect_shown(edit session, (320, 480), :castle_crag, summit, 2)
}

// The dock leaves 698 pixels for the sky.
test "on day 239, a window of 1280 by 800 has the balloon and both hilltops at these pixels" {
  set_time_limit(5m)
  var session = Session(239, until: "7:12")
  (picture, ground) = (Picture(edit session, 1280, 800), session.day.world.land)
  places = [session.day.balloon.envelope(), ground.summit(:applegarth), ground.summit(:bellcombe)]
  pixels = places.map(place => picture.pixel_of(place))
  expect pixels.map(((x, y)) => (x.round(), y.round()))
    == [(434.0, 456.0), (423.0, 527.0), (1025.0, 503.0)]
  expect_shown(edit session, (1280, 800), :bellcombe, ground.summit(:bellcombe), 1)
}

// On day 87, Four Sails has three letters, and the toast that lists them is up for five seconds.
test "a short window keeps the next hilltop in sight, between the toast and the dock" {
  set_time_limit(5m)
  var session = Session(87)
  session.play_until(:patient, day => day.anchored_at() == :four_sails)
  summit = session.day.world.land.summit_on_lap(:applegarth, lap_length)
  for (width, height) in [(320, 320), (360, 360), (320, 420), (320, 480), (568, 240), (900, 200)] {
    picture = Picture(edit session, width, height)
    expect picture.brought(summit).size == 3 and picture.height <= F64(height)
    basket = session.day.balloon.basket
    crown = picture.pixel_of(Point { ..basket, y: basket.y + 106 * meter })
    for cover in session.tab.bounding_boxes(css(".toast, .tally")) {
      expect cover.y + cover.height < crown.1
    }
  }
}

// On day 8, Bellcombe's near letter is express, and Applegarth has written nothing to Castle Crag.
test "the letters that wait are over a village until they’re collected, and express ones differ" {
  set_time_limit(5m)
  (width, height) = each((1280, 800), (320, 320))
  var session = Session(8)
  bellcombe = session.day.world.land.summit(:bellcombe)
  castle_crag = session.day.world.land.summit(:castle_crag)
  before = Picture(edit session, width, height)
  expect before.waiting(bellcombe) == [:express, :plain, :plain]
  expect before.brought(bellcombe) == [:plain]

  session.follow("7:01 7:37", until: "7:50")
  after = Picture(edit session, width, height)
  expect after.waiting(bellcombe) == [] and after.brought(bellcombe) == []
  expect after.waiting(castle_crag) == [:plain, :plain, :plain]
  expect after.brought(castle_crag) == [:express]
}

test "with three express letters aboard on day 7, a phone shows the balloon and all of Four Sails" {
  set_time_limit(5m)
  var session = Session(7, "7:38 11:09 11:10 11:31 11:49 11:52 12:16 13:02", until: "13:25")
  summit = session.day.world.land.summit(:four_sails)
  for size in [(320, 480), (390, 800), (568, 320)] {
    expect_shown(edit session, size, :four_sails, summit, 2)
    picture = Picture(edit session, size.0, size.1)
    expect picture.brought(summit) == [:express, :plain]
    expect picture.waiting(summit) == [:plain, :plain, :plain]
  }
}
