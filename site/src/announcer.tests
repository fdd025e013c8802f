import test_tabs { css }
import ./playing { Session }

with test_tabs

test "two letters for one village have one message, and the top bar counts them" {
  set_time_limit(3m)
  tab = Session(18, "7:08 7:59 8:00 8:53", until: "8:56").tab
  expect tab.texts(css(".toast"))
    == ["Delivered to Castle Crag: half of a treasure map, a spare key."]
  expect tab.texts(css(".delivered, .points")) == ["3 of 18", "3 points"]
}

test "a village with nothing in the bag for it has no message, but its letters are collected" {
  set_time_limit(3m)
  var session = Session(8, "7:01 8:16", until: "8:18")
  tab = copy session.tab
  expect tab.has_text(css(".advice"), "Anchored at Castle Crag.") and tab.count(css(".toast")) == 0
  expect tab.texts(css(".mailbag li")) == ["A 0", "B 2", "C 0", "D 2", "E 1", "F 1"]
  session.hold_until("19:00")
  expect tab.texts(css("tbody tr")) == ["1. Applegarth to Castle Crag 7:01 to 8:17 57–96% 0 0"]
}
