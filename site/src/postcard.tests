import test_tabs { BrowserTab, TestColor, css, wait }
import ./playing { clock, play_whole_day }
import ./rules/land { Point, lap_length, meter }

with test_tabs

// A panel is 1,400 m wide, and has the sea's level along its bottom.
fn map_color(tab: BrowserTab, point: Point) -> TestColor {
  panel = css(".panels canvas:nth-child({point.x / 140_000 + 1})")
  size = tab.bounding_box(panel)
  scale = size.width / 140_000.0
  tab.color_at(panel, F64(point.x % 140_000) * scale, size.height - F64(point.y) * scale)
}

test "the map shows where the balloon went, how warm it was, and what it delivered" {
  set_time_limit(5m)
  session = play_whole_day(1, :hasty)
  (tab, day) = (session.tab, session.day)
  expect tab.texts(css(".stamp")) == ["{day.mail.delivered_count()} of 18 delivered"]

  hops = day.logbook.finished
  expect hops.size > 3 and hops.any(hop => not hop.collapses.is_empty())

  // The first hop starts warm, and cools until it comes down.
  track = hops[0].track
  warm = track.first_where(sample => sample.warmth < 75_000) else panic("it never cooled")
  cold = track.first_where(sample => sample.warmth < 45_000) else panic("it never got cold")
  expect map_color(tab, warm.at).r > 2 * map_color(tab, warm.at).b
  expect map_color(tab, cold.at).b > 2 * map_color(tab, cold.at).r
  for hop in hops {
    for point in hop.collapses { expect map_color(tab, point).g < 80 }

    // An envelope is white, and the hill beyond the last one is green.
    arrival = hop.arrival else panic("a finished hop has an arrival")
    middle = hop.end().x / lap_length * lap_length + day.world.land.summit(arrival.village).x
    for place in 0..=arrival.delivered {
      x = middle + (2 * place + 1 - arrival.delivered) * 33 * meter
      expect (map_color(tab, Point { x, y: 157 * meter }).b > 200) == (place < arrival.delivered)
    }
  }

  if session.is_holding { tab.key_up("space") }
  tab.press("space")
  tab.click("Fly this day again")
  expect clock(tab) == "7:00" and tab.texts(css(".delivered")) == ["0 of 18"]
}
