import test_tabs { TestColor, css }
import ../playing { Session }
import ../rules/forecast
import ../rules/land { Point, meter }
import ../rules/sun { SunLine, slant_at }
import ../rules/world { World }

with test_tabs

// Stops the day, and has it painted in a wide window.
fn stand_still(edit session: Session) {
  session.pause()
  session.resize(1280, 800)
}

// That window shows 950 m of height, and has the balloon 280 m upwind of its middle.
fn colors_at(session: Session, points: [Point]) -> List<TestColor> {
  (tab, day) = (session.tab, session.day)
  sky = tab.bounding_box(css("#sky"))
  scale = sky.height / 950.0
  points.map(point => {
    x = sky.width / 2.0 + (meters(point.x - day.balloon.basket.x) - 280.0) * scale
    tab.color_at(css("#sky"), x, sky.height - meters(point.y) * scale)
  })
}

test "the sky is painted darker on the shaded side of each edge that the rules find" {
  set_time_limit(5m)
  var session = Session(1, until: each("7:20", "17:10"))
  stand_still(edit session)
  day = session.day
  var edges = 0
  for offset in -500..1000 by 2 {
    point = Point { x: day.balloon.basket.x + offset * meter, y: 590 * meter }
    near = [-12, -7, -3, 0, 2, 5, 9, 14].map(step => Point { ..point, x: point.x + step * meter })
    lit = near.map(place => day.world.is_sunlit(place, day.tick))
    if lit[..4].has(lit[4]) or lit[4..].has(lit[3]) { continue }
    colors = colors_at(session, [near[1], near[6]])
    darkening = colors[0].r - colors[1].r
    expect if lit[0] { darkening > 15 } else { darkening < -15 }
    edges += 1
  }

  expect edges >= 4
}

test "the balloon, its forecast and a village's letters are painted where they belong" {
  var session = Session(1, until: "7:20")
  stand_still(edit session)
  day = session.day
  envelope = day.balloon.envelope()
  bellcombe = day.world.land.summit(:bellcombe)
  [cloth, bolt, letter, beside] = colors_at(session, [
    Point { x: envelope.x - 18 * meter, y: envelope.y + 15 * meter },
    Point { x: bellcombe.x, y: bellcombe.y - 65 * meter },
    Point { x: bellcombe.x - 8 * meter, y: bellcombe.y - 64 * meter },
    Point { x: bellcombe.x + 22 * meter, y: bellcombe.y - 65 * meter },
  ]) else panic("each point has a color")
  expect max(cloth.r, cloth.b) < 80

  // That letter is express, so it's gold with a dark bolt.
  expect max(bolt.r, bolt.b) < 80 and letter.r > 240 and letter.b < 100
  expect beside.r < 200 and beside.b < 150

  marks = forecast.marks(day)[4..]
  for index, color in colors_at(session, marks.map(mark => mark.at)) {
    expect if marks[index].outlook == :sun { color.r > 230 and color.b < 90 } else { color.r < 90 }
  }
}

test "in the evening, a hill’s shadow is painted below the ray that grazes its crest" {
  set_time_limit(5m)
  var session = Session(1, until: "18:00")
  stand_still(edit session)
  day = session.day
  (ground, cloudless) = (day.world.land, World { ..day.world, clouds: [] })
  var edges = 0
  for offset in -500..1000 by 20 {
    x = day.balloon.basket.x + offset * meter
    var edge = Point { x, y: ground.height_at(x) }
    while not cloudless.is_sunlit(edge, day.tick) { edge.y += meter }
    near = [-8, -4, 4, 8].map(step => Point { x, y: edge.y + step * meter })

    // Trees stand on the ground, and a cloud's shadow may have an edge here too.
    if edge.y < ground.height_at(x) + 45 * meter { continue }
    is_clouded = near.map(point => {
      day.world.clouds.any(
        cloud => cloud.blocks(SunLine { from: point, slant: slant_at(day.tick) }, day.tick)
      )
    })

    if is_clouded.has(not is_clouded[0]) { continue }
    colors = colors_at(session, near[1..3])
    expect colors[1].r - colors[0].r > 5
    edges += 1
  }

  expect edges >= 3
}

test "a village’s flags are painted at the ends of the hilltop that the rules give it" {
  var session = Session(1, until: "7:20")
  stand_still(edit session)
  day = session.day
  summit = day.world.land.summit(:bellcombe)
  side = each(-1, 1)
  pole = Point { x: summit.x + side * 80 * meter, y: summit.y + 35 * meter }
  colors = colors_at(session, [-3, 0, 3].map(step => Point { ..pole, x: pole.x + step * meter }))
  expect colors[1].g + 40 < min(colors[0].g, colors[2].g)
}

test "after a near miss, the anchor is painted at the foot of the flag" {
  set_time_limit(5m)
  (number, times, side) = each((8, "7:01 7:30", -1), (1, "7:06 7:57", 1))
  var session = Session(number, times, until: "8:00")
  stand_still(edit session)

  // Its flukes curve up on each side of the pole.
  summit = session.day.world.land.summit(:bellcombe)
  flukes =
    [-7, 7].map(across => Point { x: summit.x + (side * 80 + across) * meter, y: summit.y + meter })

  expect colors_at(session, flukes).all(it => max(it.r, max(it.g, it.b)) < 90)
}
