import test_tabs { BrowserTab, css }
import ./playing { Session, open_game }
import ./rules/sun { clock_time }

with test_tabs

fn countdowns(tab: BrowserTab) -> List<Text> { tab.texts(css(".express-aboard li")) }

test "the welcome gives the day’s three routes and their allowances" {
  tab = open_game()
  expect tab.texts(css(".routes li")) == [
    "Applegarth to Bellcombe 1 hour",
    "Castle Crag to Evenstar 2 hours",
    "Evenstar to Dovecote 5 hours",
  ]
  tab.visit("/?day=8")
  expect tab.texts(css(".routes li")) == [
    "Bellcombe to Castle Crag 1 hour",
    "Dovecote to Four Sails 2 hours",
    "Four Sails to Dovecote 4 hours",
  ]
}

test "a letter is urgent from 15 minutes left, and leaves the list when it’s delivered" {
  set_time_limit(3m)
  var session = Session(1)
  tab = copy session.tab
  expect countdowns(tab) == ["Bellcombe due 8:00 · 60 min left"]
  session.follow("7:12 7:38", until: "7:44")
  expect countdowns(tab) == ["Bellcombe due 8:00 · 16 min left"]
  expect tab.count(css(".express-aboard .urgent")) == 0
  session.follow("7:12 7:38", until: "7:45")
  expect tab.texts(css(".express-aboard .urgent")) == ["Bellcombe due 8:00 · 15 min left"]
  session.follow("7:12 7:38", until: "8:01")
  expect countdowns(tab) == [] and tab.is_visible("No express letters aboard")
}

test "a letter is listed once it’s collected, and is late only after its due minute" {
  set_time_limit(3m)
  var session = Session(8)
  sky = session.tab.bounding_box(css("#sky"))
  for (time, shown) in [
    ("7:39", ""),
    ("7:41", "Castle Crag due 8:40 · 59 min left"),
    ("8:40", "Castle Crag due 8:40 · 0 min left"),
    ("8:41", "Castle Crag due 8:40 · late"),
    ("8:54", ""),
  ] {
    session.follow("7:01 7:37 7:45 7:46 8:08 8:46", until: time)
    expect countdowns(session.tab).join("") == shown
    expect session.tab.bounding_box(css("#sky")) == sky
  }

  expect session.tab.texts(css(".delivered, .points")) == ["2 of 18", "2 points"]
}

// Four Sails' express letter is allowed four hours, and is collected at 17:58.
test "a letter that’s collected late in the day is due at 19:00" {
  set_time_limit(3m)
  var session = Session(8, "11:00 17:58", until: "18:00")
  tab = copy session.tab
  expect session.day.logbook.finished.last()?.arrival.map(it => clock_time(it.tick)) == "17:58"
  expect tab.has_text(css(".advice"), "Anchored at Four Sails.")
  expect countdowns(tab) == ["Dovecote due 19:00 · 60 min left"]
  session.hold_until("18:45")
  expect tab.texts(css(".express-aboard .urgent")) == ["Dovecote due 19:00 · 15 min left"]
  session.hold_until("19:00")
  expect tab.texts(css("li:has(.express)"))
    .has("A thank-you note Express, due at 19:00 Still in the bag")
}

// The first letter is from Applegarth to Bellcombe, which this flight passes.
test "three letters are listed soonest first" {
  set_time_limit(5m)
  tab = Session(7, "7:38 11:09 11:10 11:31 11:49 11:52 12:16 13:02", until: "13:03").tab
  expect countdowns(tab) == [
    "Bellcombe due 8:00 · late",
    "Four Sails due 14:09 · 66 min left",
    "Castle Crag due 17:02 · 239 min left",
  ]
}
