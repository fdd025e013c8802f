import ./rules/day { Day }
import ./rules/land { meter }
import ./rules/pilots { fly_by_clock }

fn rows(day: Day) -> List<Text> {
  hops = day.logbook.hops()
  List
    .filled_by(hops.size, index => HopRow(index + 1, hops[index]))
    .map(row => "{row.route} | {row.time} | {row.warmth} | {row.cold_landings} | {row.delivered}")
}

// How far each cross is downwind of the middle of Applegarth's hilltop, to the nearest meter.
fn crosses(day: Day) -> List<Int> {
  middle = day.world.land.summit(:applegarth).x
  day.logbook.hops().flat_map(hop => hop.collapses.map(at => (at.x - middle + meter / 2) / meter))
}

test "a fall on the hilltop that's being left starts a hop, which can last into the dusk" {
  day = fly_by_clock(1, "8:08 8:16")
  expect rows(day) == ["1. Applegarth into the dusk | 8:08 to sunset | 0–97% | 1 | 0"]
  expect crosses(day) == [41]
}

test "anchoring again after such a fall is only a stop along the hop" {
  day = fly_by_clock(1, "8:08 8:16 9:36 10:18")
  expect rows(day) == ["1. Applegarth to Bellcombe | 8:08 to 10:18 | 0–77% | 1 | 1"]
  expect crosses(day) == [41]
}

test "two falls with no stop between them are in one row" {
  day = fly_by_clock(1, "8:08 10:55")
  expect rows(day) == ["1. Applegarth to Bellcombe | 8:08 to 10:55 | 0–76% | 2 | 1"]
}

test "a shuffle with no fall has no row and no cross" {
  day = fly_by_clock(1, "7:01 7:03")
  expect day.anchored_at() == :applegarth and rows(day) == [] and crosses(day) == []
}
