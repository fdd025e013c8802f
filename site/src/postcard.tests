import test_tabs { BrowserTab, TestColor, css, wait }
import ./playing { Session, clock }
import ./rules/land { Point, lap_length, meter }
import ./rules/sun { clock_time }

with test_tabs

// A panel is 1,400 m wide, and has the sea's level along its bottom.
fn map_color(tab: BrowserTab, point: Point) -> TestColor {
  panel = css(".panels canvas:nth-child({point.x / 140_000 + 1})")
  size = tab.bounding_box(panel)
  scale = size.width / 140_000.0
  tab.color_at(panel, F64(point.x % 140_000) * scale, size.height - F64(point.y) * scale)
}

// A cold track has as little green as a cross does, so this looks for the red too.
fn has_cross(tab: BrowserTab, point: Point) -> Bool {
  color = map_color(tab, point)
  color.r > 180 and color.g < 80
}

// Saves a day's best, whose letters scored 1 point each and were all delivered by 8:30.
fn store_best(tab: BrowserTab, day: Int, letters: Int) {
  score = "\{\"delivered\":{letters},\"last_delivery\":900}"
  tab.store(:local, "scores", "\{\"best_by_day\":[[{day},{score}]]}")
}

test "the map shows where the balloon went, how warm it was, and what it delivered" {
  set_time_limit(5m)
  var session = Session(1)
  session.play_until(:hasty, day => day.is_over())
  session.resize(1280, 800)
  (tab, day) = (copy session.tab, copy session.day)
  expect tab.texts(css(".stamp")) == ["{day.mail.delivered_count()} of 18 delivered"]

  hops = day.logbook.finished
  expect hops.size > 3 and hops.any(hop => not hop.collapses.is_empty())

  // The first hop starts warm, and cools until it comes down.
  track = hops[0].track
  warm = track.first_where(sample => sample.warmth < 75_000) else panic("it never cooled")
  cold = track.first_where(sample => sample.warmth < 45_000) else panic("it never got cold")
  expect map_color(tab, warm.at).r > 2 * map_color(tab, warm.at).b
  expect map_color(tab, cold.at).b > 2 * map_color(tab, cold.at).r
  for hop in hops {
    for point in hop.collapses { expect has_cross(tab, point) }

    // An envelope is white, or gold if it came on time, and the hill beyond the last one is green.
    arrival = hop.arrival else panic("a finished hop has an arrival")
    middle = hop.end().x / lap_length * lap_length + day.world.land.summit(arrival.village).x
    letters = day.mail.delivered_at(arrival.village, arrival.tick)
    for place in 0..=arrival.delivered {
      x = middle + ((2 * place + 1 - arrival.delivered) * 33 + 12) * meter
      color = map_color(tab, Point { x, y: 157 * meter })
      is_gold = letters.get(place)?.came_on_time() else false
      expect (color.b > 200) == (place < arrival.delivered and not is_gold)
      expect (color.r > 240 and color.b < 100) == is_gold
    }
  }

  expect tab.texts(css("tbody tr > :nth-child(4)"))
    == day.logbook.hops().map(hop => "{hop.collapses.size}")
  expect tab.has_text(css("tbody tr:last-child"), "9. Castle Crag into the dusk")

  // Someone who's still working the anchor doesn't dismiss the postcard.
  session.let_go()
  tab.press("space")
  tab.click("Fly this day again")
  expect clock(tab) == "7:00" and tab.texts(css(".delivered")) == ["0 of 18"]
}

test "a fall on the first hilltop has its row and its cross, though the anchor catches there" {
  set_time_limit(5m)
  var session = Session(1, "8:08", until: "8:16")
  tab = copy session.tab
  expect tab.is_visible("You came down cold. Shaking out the balloon…")
  session.hold_until("19:00")
  session.resize(1280, 800)

  expect tab.texts(css("tbody tr")) == ["1. Applegarth into the dusk 8:08 to sunset 0–97% 1 0"]
  summit = session.day.world.land.summit(:applegarth)
  expect has_cross(tab, Point { ..summit, x: summit.x + 41 * meter })

  // The hop's number is above the balloon, where there would otherwise be nothing.
  basket = session.day.balloon.basket
  var inked = 0
  for offset in -70..70 by 3 {
    color = map_color(tab, Point { x: basket.x + offset * meter, y: basket.y + 130 * meter })
    if color.a > 200 and color.r < 90 { inked += 1 }
  }

  expect 0 < inked < 6
}

test "after a near miss, the map has the anchor at the flag, and not over the slope" {
  set_time_limit(5m)
  var session = Session(8, "7:01 7:30", until: "19:00")
  session.resize(1280, 800)
  summit = session.day.world.land.summit(:bellcombe)
  at_flag = map_color(session.tab, Point { x: summit.x - 83 * meter, y: summit.y - 6 * meter })
  below_basket =
    map_color(session.tab, Point { x: summit.x - 119 * meter, y: summit.y + 6 * meter })
  expect at_flag.r > 150 and at_flag.b < 40 and below_basket.a == 0
}

// On day 1, Applegarth writes to B, C and E, and Bellcombe to C, E and F.
test "after a single hop, the postcard accounts for every letter, and fits a small phone" {
  set_time_limit(5m)
  var session = Session(1)
  store_best(session.tab, day: 1, letters: 4)
  session.play_until(:patient, day => day.anchored_at() == :bellcombe)
  session.hold_until("19:00")
  tab = session.tab
  expect tab.texts(css("h1")) == ["One happy doorstep"]
  expect tab.texts(css(".stamp")) == ["1 of 18 delivered"]
  expect tab.texts(css(".points")) == ["3 points"]

  // That hop left at tick 60 and arrived at 475, and its warmth ranged from 41,264 to 78,390.
  expect tab.texts(css("tbody tr")) == ["1. Applegarth to Bellcombe 7:06 to 7:47 41–78% 0 1"]
  expect tab.texts(css(".pigeonhole:nth-child(2) :is(h3, li)")) == [
    "For Bellcombe",
    "Advice about bees Express, due at 8:00 Delivered on time at 7:47",
    "A lost mitten Left at Four Sails",
  ]
  expect tab.count(css("li"), showing: "Still in the bag") == 5
  expect tab.count(css("li"), showing: "Left at") == 12
  expect not tab.overflows_horizontally(css(".evening"))

  expect tab.texts(css(".best")) == ["Your best on this day: 4 points with 4 letters by 8:30"]
  tab.click("Copy my result")
  copied = tab.copied() else ""
  expect copied.starts_with(
    "I scored 3 points with 1 letter by 7:47 on day 1 of Mail by Sunshine. http"
  )
  expect copied.ends_with("/?day=1")
}

test "whatever is delivered, the heading says nothing untrue of how many" {
  for delivered in 0..=18 {
    heading = verdict(delivered)
    if heading.contains("few") or heading.contains("doorsteps") { expect delivered > 1 }
    expect heading.contains("can wait") == (delivered == 0)
    expect heading.starts_with("One ") == (delivered == 1)
    expect heading.contains("Not a letter left") == (delivered == 18)
  }
}

test "the heading is “One happy doorstep” for one letter, and “A few” for two" {
  set_time_limit(5m)
  (times, heading, stamp) = each(
    ("7:01 7:30", "One happy doorstep", "1 of 18 delivered"),
    ("7:01 7:37 7:45 7:46 7:50 8:30", "A few happy doorsteps", "2 of 18 delivered"),
  )
  expect Session(8, times, until: "19:00").tab.texts(css("h1, .stamp")) == [heading, stamp]
}

test "the heading grows warmer at 6 letters and at 12" {
  set_time_limit(5m)
  (later_presses, heading, points, letters) = each(
    ("", "A few happy doorsteps", 7, 5),
    ("9:44 10:54", "A fair day’s round", 8, 6),
    ("9:44 10:54 10:56 11:19 11:46 12:31", "The talk of the hilltops", 16, 12),
  )
  tab = Session(18, "7:08 7:59 8:00 8:53 8:54 9:39 {later_presses}", until: "19:00").tab
  expect tab.texts(css("h1, .points, .stamp"))
    == [heading, "{points} points", "{letters} of 18 delivered"]
}

test "a whole lap back to Applegarth is a hop, and a day with no letters has a best to copy" {
  set_time_limit(3m)
  tab = Session(8, "7:01 12:16", until: "19:00").tab
  expect tab.texts(css("tbody tr")) == ["1. Applegarth to Applegarth 7:01 to 12:18 0–96% 1 0"]
  expect not tab.is_visible("You never left Applegarth.")
  expect tab.texts(css(".best")) == ["Your best on this day: 0 points with no letters"]
  tab.click("Copy my result")
  copied = tab.copied() else ""
  expect copied.starts_with("I scored 0 points with no letters on day 8 of Mail by Sunshine. http")
  expect copied.ends_with("/?day=8")
  expect tab.texts(css(".toast")) == ["Copied, with a link to the same sky."]
}

test "day 1 comes after the last day" {
  set_time_limit(3m)
  tab = Session(999_999, until: "19:00").tab
  tab.click("Fly the next day")
  expect tab.address() == "/?day=1" and tab.is_visible("Day 1")
  expect tab.texts(css(".routes li"))[0] == "Applegarth to Bellcombe 1 hour"
}

// The villagers take the anchor back from 22 m past Applegarth's far flag.
test "after only a shuffle, the postcard says that you never left" {
  set_time_limit(3m)
  tab = Session(8, "7:01 7:07", until: "19:00").tab
  expect tab.is_visible("You never left Applegarth.")
  expect tab.texts(css("h1")) == ["The post can wait until tomorrow"]
}

test "an empty bag hurries the sunset, sets a new best, and leads on to the next day" {
  set_time_limit(5m)
  var session = Session(1)
  store_best(session.tab, day: 1, letters: 2)
  session.play_until(:patient, day => day.mail.is_all_delivered())
  tab = copy session.tab
  session.let_go()
  expect tab.is_visible("Every letter is delivered. Enjoy the sunset.")
  wait(8s)
  expect tab.texts(css("h1")) == ["Not a letter left in the bag"]
  hops = session.day.logbook.finished
  finish = clock_time(hops.last()?.arrival?.tick else panic("nothing was delivered"))
  expect tab.texts(css(".best")) == ["Your best on this day: 22 points with 18 letters by {finish}"]
  expect tab.count(css("tbody tr")) == hops.size

  tab.click("Fly the next day")
  expect tab.is_visible("Day 2") and tab.address() == "/?day=2"
  session.start_afresh(2)
  session.hold_until("7:04")
  expect clock(tab) == "7:04" and tab.texts(css(".delivered")) == ["0 of 18"]
}

test "a best is kept for its own day, after a reload, and beside the other days’" {
  set_time_limit(5m)
  var session = Session(1)
  store_best(session.tab, day: 2, letters: 9)
  session.play_until(:patient, day => day.anchored_at() == :bellcombe)
  session.hold_until("19:00")
  tab = copy session.tab
  expect tab.texts(css(".best")) == ["Your best on this day: 3 points with 1 letter by 7:47"]

  tab.reload()
  for (number, best) in [
    (1, "3 points with 1 letter by 7:47"),
    (2, "9 points with 9 letters by 8:30"),
  ] {
    session.start_afresh(number)
    session.hold_until("19:00")
    expect tab.texts(css(".stamp")) == ["0 of 18 delivered"]
    expect tab.texts(css(".points")) == ["0 points"]
    expect tab.is_visible("You never left Applegarth.")
    expect tab.texts(css("h1")) == ["The post can wait until tomorrow"]
    expect tab.texts(css(".best")) == ["Your best on this day: {best}"]
    tab.click("Fly the next day")
  }
}

fn express_letters(tab: BrowserTab) -> List<Text> { tab.texts(css("li:has(.express)")) }

test "a delivery’s message and the postcard say whether an express letter was on time" {
  set_time_limit(5m)
  (times, verdict, time, points) =
    each(("7:12 7:38", "on time", "8:00", "3 points"), ("7:12 7:35", "late", "8:01", "1 point"))
  var session = Session(1, times, until: "8:02")
  tab = copy session.tab
  expect tab.texts(css(".toast"))
    == ["Delivered to Bellcombe: advice about bees (express, {verdict})."]
  expect tab.texts(css(".delivered, .points")) == ["1 of 18", points]

  session.hold_until("19:00")
  expect tab.texts(css(".points, .stamp")) == [points, "1 of 18 delivered"]

  // The map's envelope is gold, with a dark bolt across it, only if it came on time.
  session.resize(1280, 800)
  x = session.day.world.land.summit(:bellcombe).x
  paper = map_color(tab, Point { x: x + 16 * meter, y: 158 * meter })
  bolt = map_color(tab, Point { x, y: 171 * meter })
  expect paper.r > 240
    and (paper.b < 100, bolt.r < 90) == (verdict == "on time", verdict == "on time")
  expect express_letters(tab) == [
    "Advice about bees Express, due at 8:00 Delivered {verdict} at {time}",
    "A library reminder Express Left at Evenstar",
    "A drawing of a horse Express Left at Castle Crag",
  ]
}

test "an express letter that’s still in the bag at sunset has its due time, and scores nothing" {
  set_time_limit(5m)
  var session = Session(1)
  session.play_until(:patient, day => day.anchored_at() == :evenstar)
  expect session.day.logbook.finished.last()?.arrival.map(it => clock_time(it.tick)) == "10:28"
  session.hold_until("19:00")
  tab = session.tab
  expect express_letters(tab)[1] == "A library reminder Express, due at 15:28 Still in the bag"

  // The other two came on time.
  expect tab.texts(css(".points, .stamp")) == ["12 points", "8 of 18 delivered"]
}
