// What the page shows after a near miss.
import test_tabs { css }
import ./playing { Session }

with test_tabs

// Holds until sunset, and gives each hop on the postcard, with its times.
fn hops_at_sunset(edit session: Session) -> List<Text> {
  session.hold_until("19:00")
  session.tab.texts(css("tbody tr > :nth-child(-n + 2)"))
}

test "an anchor that’s 20 or 39 m short delivers, collects and ends the hop" {
  set_time_limit(5m)
  times = each("7:01 7:33", "7:01 7:30")
  var session = Session(8, times, until: "7:36")
  tab = copy session.tab
  expect tab.texts(css(".delivered")) == ["0 of 18"]
  session.follow(times, until: "7:37")
  expect tab.has_text(css(".advice"), "Anchored at Bellcombe.")
  expect tab.texts(css(".toast")) == ["Delivered to Bellcombe: a lost mitten."]
  expect tab.texts(css(".delivered, .points")) == ["1 of 18", "1 point"]
  expect tab.texts(css(".express-aboard li")) == ["Castle Crag due 8:36 · 59 min left"]
  expect hops_at_sunset(edit session) == ["1. Applegarth to Bellcombe", "7:01 to 7:36"]
}

test "an anchor that’s 44 m short stays there, and no letter changes hands" {
  set_time_limit(3m)
  tab = Session(8, "7:01 7:29", until: "8:00").tab
  expect tab.has_text(css(".advice"), "Anchored short of Bellcombe.")
  expect tab.texts(css(".delivered")) == ["0 of 18"] and tab.count(css(".waiting")) == 5
}

test "an anchor that’s 3 m short, with little rope out, delivers on time and collects" {
  set_time_limit(3m)
  tab = Session(11, "7:35 8:52", until: "8:53").tab
  expect tab.has_text(css(".advice"), "Anchored at Castle Crag.")
  expect tab.texts(css(".toast"))
    == ["Delivered to Castle Crag: a thank-you note (express, on time)."]
  expect tab.texts(css(".delivered, .points")) == ["1 of 18", "3 points"]
  expect tab.texts(css(".express-aboard li")) == ["Applegarth due 12:52 · 239 min left"]
}

test "an express letter is on time or late by when the villagers take the anchor, and scores once" {
  set_time_limit(5m)
  (times, verdict, time, until, points) = each(
    ("7:06 7:57", "on time", "7:58", "8:10", "3 points"),
    ("7:20 7:35", "late", "8:09", "8:10", "1 point"),
    ("7:06 7:44", "on time", "7:44", "7:45", "3 points"),
    ("7:34 8:21", "late", "8:21", "8:22", "1 point"),
  )
  var session = Session(1, times, until: until)
  tab = copy session.tab
  expect tab.texts(css(".toast"))
    == ["Delivered to Bellcombe: advice about bees (express, {verdict})."]
  expect tab.texts(css(".delivered, .points")) == ["1 of 18", points]
  expect hops_at_sunset(edit session) == ["1. Applegarth to Bellcombe", "{times[..4]} to {time}"]
  expect tab.texts(css(".best")) == ["Your best on this day: {points} with 1 letter by {time}"]
}

test "22 m past the village that’s being left is a shuffle, and 41 m past is a hop" {
  set_time_limit(5m)
  var at_flag = Session(8, "7:01 7:07", until: "7:10")
  expect at_flag.tab.has_text(css(".advice"), "Anchored at Applegarth.")
  expect hops_at_sunset(edit at_flag) == []
  at_flag.tab.close()

  var on_slope = Session(8, "7:01 7:08", until: "7:10")
  expect on_slope.tab.has_text(css(".advice"), "Anchored short of Bellcombe.")
  expect hops_at_sunset(edit on_slope) == ["1. Applegarth into the dusk", "7:01 to sunset"]
}
