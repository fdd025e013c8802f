// README.md's example, as a person would play it.
import test_tabs { css }
import ./playing { Session }

with test_tabs

// A minute on the clock is a quarter of a second, so these are a quick tap and a slow one, and then
// a prompt hold and one that's a second late.
test "on day 5, a tap and then a hold on the advice deliver Bellcombe’s letter" {
  set_time_limit(3m)
  (let_go_at, told_at, minutes_late) = each(("7:00", "7:45", 0), ("7:02", "7:46", 4))
  var session = Session(5, let_go_at, until: "7:10")
  tab = copy session.tab
  expect tab.texts(css(".advice")) == ["Drifting toward Bellcombe."]
  session.follow(let_go_at, until: told_at)
  expect tab.texts(css(".advice.urgent")) == ["Over Bellcombe. Hold now!"]

  session.follow("{let_go_at} {session.time_in(minutes_late)}", until: "7:55")
  expect tab.texts(css(".toast")) == ["Delivered to Bellcombe: a recipe for plum jam."]
  expect tab.texts(css(".delivered, .points")) == ["1 of 18", "1 point"]
  expect tab.attribute(css(".mailbag li:nth-child(2)"), "aria-label")
    == "Bellcombe: 0 to deliver, 0 to collect"
}
