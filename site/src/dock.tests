import test_tabs { css, role, wait }
import ./playing { Session, clock, open_game }

with test_tabs

// On day 1, Applegarth writes to B, C and E, and Bellcombe to C, E and F.
test "the instruments follow a hop from Applegarth to Bellcombe" {
  var session = Session(1)
  tab = copy session.tab
  expect tab.texts(css(".advice"))
    == ["Anchored at Applegarth. Let go when the dots cross the valley."]
  expect tab.texts(css(".mailbag li")) == ["A 0", "B 1", "C 1", "D 0", "E 1", "F 0"]
  expect tab.texts(css(".mailbag .next")) == ["B 1"] and tab.count(css(".waiting")) == 5
  expect tab.texts(css(".delivered")) == ["0 of 18"]
  expect tab.texts(css(".points")) == ["0 points"]

  session.play_until(:patient, day => day.anchored_at() == :bellcombe)
  expect tab.has_text(css(".advice"), "Anchored at Bellcombe.")
  expect tab.texts(css(".toast"))
    == ["Delivered to Bellcombe: advice about bees (express, on time)."]
  expect tab.texts(css(".mailbag li")) == ["A 0", "B 0", "C 2", "D 0", "E 2", "F 1"]
  expect tab.texts(css(".mailbag .next")) == ["C 2"] and tab.count(css(".waiting")) == 4
  expect tab.texts(css(".delivered")) == ["1 of 18"]

  // Catching the same hilltop again delivers nothing more.
  session.follow("7:48 7:49", until: "7:53")
  expect tab.has_text(css(".advice"), "Anchored at Bellcombe.")
  expect tab.texts(css(".delivered")) == ["1 of 18"] and tab.count(css(".toast")) == 1
  expect tab.texts(css(".points")) == ["3 points"]
}

test "the gauge shows the warmth, what it takes to float, and whether the sun is out" {
  var session = Session(1)
  session.resize(1280, 800)
  tab = copy session.tab
  for (is_sunlit, words) in [(true, "In sunshine"), (false, "In shadow")] {
    earliest = session.time_in(11)
    session.play_until(:hasty, day => clock_time(day.tick) == earliest)
    session.play_until(:hasty, day => day.is_sunlit() == is_sunlit)
    craft = session.day.balloon
    expect tab.texts(css(".sunshine")) == [words]
    expect tab.texts(css(".warmth")) == ["{craft.warmth / 1000}% warm"]
    (scale, mark) = (tab.bounding_box(css(".scale")), tab.bounding_box(css(".float-mark")))
    shown = 100.0 * (mark.x + mark.width / 2.0 - scale.x) / scale.width
    expect shown.round() == F64(warmth_to_float(craft.basket.y) / 1000)
    filled = tab.bounding_box(css(".unfilled")).x - scale.x
    expect (100.0 * filled / scale.width).round() == F64(craft.warmth / 1000)
  }
}

test "“Hold now!” stands out, and a player who obeys it gets the letter delivered" {
  var session = Session(1)
  tab = copy session.tab
  expect tab.count(css(".advice.urgent")) == 0
  while tab.texts(css(".advice.urgent")) != ["Over Bellcombe. Hold now!"] {
    expect clock(tab) != "9:00"
    session.follow("7:00", until: session.time_in(1))
  }

  session.hold_until(session.time_in(4))
  expect tab.texts(css(".delivered")) == ["1 of 18"] and tab.count(css(".advice.urgent")) == 0
}

test "the keyboard can find out what a village’s pouch means" {
  tab = open_game()
  tab.focus(css(".anchor"))
  for _ in 0..3 { tab.press("tab") }
  wait(1s)
  expect tab.texts(role(:tooltip)) == ["Castle Crag: 1 to deliver, 3 to collect"]
}

test "at anchor in shadow, the gauge says when the sun will be back" {
  set_time_limit(5m)
  var session = Session(8)
  for (time, words) in [
    ("7:30", "In shadow until 7:49"),
    ("7:48", "In shadow until 7:49"),
    ("7:50", "In sunshine"),
    ("8:30", "In shadow until 8:52"),
    ("18:40", "In shadow until sunset"),
  ] {
    session.hold_until(time)
    expect session.tab.texts(css(".sunshine")) == [words]
  }

  // That's the longest that it gets.
  for (width, height) in [(320, 480), (320, 568), (568, 320), (600, 560), (1152, 800)] {
    session.tab.resize(width, height)
    expect not session.tab.overflows_horizontally(css(".gauge p"))
  }

  session.follow("18:40", until: "18:41")
  expect session.tab.texts(css(".sunshine")) == ["In shadow"]
}

test "a day that starts in shadow says until when, each time that it’s started" {
  var session = Session(1)
  tab = copy session.tab
  expect tab.texts(css(".sunshine")) == ["In shadow until 7:12"]
  session.hold_until("7:32")
  session.pause()
  tab.click("Start the day again")
  expect tab.texts(css(".sunshine")) == ["In shadow until 7:12"]
}

test "at anchor, a cold balloon is told to warm up only once the sun is on it" {
  set_time_limit(3m)
  var session = Session(1)
  for (time, light, plan) in [
    ("8:00", "In shadow", "Let go when the dots cross the valley."),
    ("8:15", "In shadow", "Too cold to float. Hold on."),
    ("8:19", "In sunshine", "Hold on and warm up."),
  ] {
    session.hold_until(time)
    expect session.tab.has_text(css(".sunshine"), light)
    expect session.tab.texts(css(".advice")) == ["Anchored at Applegarth. {plan}"]
  }
}
