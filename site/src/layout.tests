// Where the cards, the controls and the messages are, in windows of many sizes.
import test_tabs { BrowserTab, css, role, wait }
import ./paint/framing { Framing }
import ./paint/villages { rooftops }
import ./playing { Session, open_game }

with test_tabs

// Each part that `selector` finds is inside a window of this size, and none overlaps another.
fn expect_room_for(tab: BrowserTab, selector: Str, width: Int, height: Int) {
  tab.resize(width, height)
  parts = tab.bounding_boxes(css(selector))
  for index, part in parts {
    expect part.x >= 0.0 and part.x + part.width <= F64(width)
    expect part.y + part.height <= F64(height)
    expect not parts[..index].any(other => other.overlaps(part))
  }
}

test "the welcome fits a phone either way up, and half of its screen" {
  set_time_limit(3m)
  tab = open_game(address: "/?day=999999")
  for (width, height) in [(320, 320), (320, 480), (390, 800), (568, 320), (568, 270), (667, 375)] {
    tab.resize(width, height)
    card = tab.bounding_box(css(".welcome"))
    expect card.x >= 0.0 and card.x + card.width <= F64(width)
    expect card.y + card.height <= F64(height) and not tab.overflows_horizontally(css(".welcome"))
  }
}

test "on a tall phone, a tablet or a laptop, the welcome ends above the highest waiting letters" {
  set_time_limit(3m)
  tab = open_game()
  for (width, height) in [(390, 800), (768, 1024), (1024, 768), (1280, 800), (1366, 680)] {
    tab.resize(width, height)
    (sky, card) = (tab.bounding_box(css("#sky")), tab.bounding_box(css(".welcome")))
    Framing { camera, sign_unit, .. } = Framing.following(0.0, sky.width, sky.height)
    board = 295.0 + rooftops + 50.0 * sign_unit
    expect card.y + card.height < (camera.top - board) * camera.pixels_per_meter
  }
}

test "no tooltip covers the anchor’s button" {
  set_time_limit(3m)
  tab = open_game()
  tab.key_down("space")
  for (width, height) in [(320, 320), (390, 800), (768, 1024), (568, 320), (1280, 720)] {
    tab.resize(width, height)
    for place in 1..=6 {
      tab.hover(css(".mailbag li:nth-child({place})"))
      wait(500ms)
      expect not tab.bounding_box(role(:tooltip)).overlaps(tab.bounding_box(css(".anchor")))
    }
  }
}

test "the controls fit a phone either way up, half of its screen, and a tablet" {
  set_time_limit(3m)
  (width, height) = each(
    (320, 568),
    (667, 375),
    (320, 320),
    (320, 417),
    (768, 1024),
    (568, 320),
    (480, 320),
    (330, 320),
  )
  tab = open_game()
  tab.key_down("space")
  expect_room_for(tab, ".tally, .tools, .gauge, .advice, .anchor, .mailbag", width, height)
  pouches = tab.bounding_boxes(css(".mailbag li"))
  expect pouches.count(it => it.width >= 28.0 and it.x + it.width <= F64(width)) == 6
}

test "three express letters’ countdowns can be read in any window" {
  set_time_limit(5m)
  tab = Session(7, "7:38 11:09 11:10 11:31 11:49 11:52 12:16 13:02", until: "13:03").tab
  parts = ".tally, .tools, .dock li, .gauge, .advice, .anchor"
  for (width, height) in [
    (320, 480), (390, 800), (568, 320), (320, 320), (320, 568), (448, 320), (560, 270), (736, 414),
    (768, 1024), (1152, 700),
  ] {
    expect_room_for(tab, parts, width, height)
    expect tab.bounding_boxes(css(parts)).size == 5 + 3 + 6
    for place in 1..=3 {
      expect not tab.overflows_horizontally(css(".express-aboard li:nth-child({place})"))
    }
  }
}

// The framing's claims and tests are about such a sky.
test "every window shows all of a sky that’s as wide as it is, and at least 180 pixels high" {
  set_time_limit(3m)
  tab = open_game()
  for width in [320, 400, 700, 1100] {
    for height in 180..=500 by 20 {
      tab.resize(width, height)
      sky = tab.bounding_box(css("#sky"))
      expect (sky.x, sky.y, sky.width) == (0.0, 0.0, F64(width))
      expect 180.0 <= sky.height <= F64(height)
    }
  }
}

// On day 34, Applegarth has five letters, and one is express. No message is much longer than
// theirs.
test "in any window, the longest message ends above the highest balloon and waiting letters" {
  set_time_limit(5m)
  var session = Session(34)
  session.play_until(:patient, day => day.logbook.finished.size == 6)
  tab = session.tab
  expect tab.texts(css(".toast")).join("").size > 160

  var covered = List<(Int, Int)>()
  for width in [320, 360, 390, 480, 559, 560, 700, 1151, 1152] {
    for height in [180, 270, 319, 320, 360, 383, 384, 480, 543, 544, 607, 608, 703, 704, 800] {
      tab.resize(width, height)
      sky = tab.bounding_box(css("#sky"))
      Framing { camera, sign_unit, .. } = Framing.following(0.0, sky.width, sky.height)

      // A summit is up to 295 m high, and the anchor can catch it with all 125 m of rope out.
      highest = 295.0 + max(125.0 + 106.0, rooftops + 50.0 * sign_unit)
      top = (camera.top - highest) * camera.pixels_per_meter
      covers = tab.bounding_boxes(css(".toast, .tally, .tools, .express-aboard"))
      if covers.any(it => it.y < sky.height - 1.0 and it.y + it.height > top) {
        covered.push((width, height))
      }
    }
  }

  expect covered == []
}
