import json
import test_tabs { BrowserTab, css }
import ./playing { Session, clock }
import ./rules/sun { clock_time }

with test_tabs

// The patient pilot is late with the library reminder, which is due at 15:26.
test "a perfect round is the day’s best, though the player leaves before the sun is down" {
  set_time_limit(5m)
  var session = Session(1)
  session.play_until(:patient, day => day.mail.is_all_delivered())
  tab = copy session.tab
  expect tab.texts(css(".delivered")) == ["18 of 18"]
  finish = clock_time(Score(session.day.mail).last_delivery)

  tab.reload()
  session.start_afresh(1)
  session.hold_until("19:00")
  expect tab.texts(css(".best")) == ["Your best on this day: 22 points with 18 letters by {finish}"]
}

fn saved_best(tab: BrowserTab) -> Score? {
  json.decode<Scores>(try tab.stored(:local, "scores")).best_by_day.get(1)
}

// A player can leave at any moment, and in ways that the page never hears of. So this looks at
// what's saved every four minutes. The patient pilot has 1 letter at 7:47, and 3 at about 8:40.
test "all through a day, what’s saved is the better of the old best and the score so far" {
  set_time_limit(5m)
  old_best = each(
    none,
    some(Score { delivered: 1, last_delivery: 100 }),
    some(Score { delivered: 3, last_delivery: 7000 }),
  )
  var session = Session(1)
  if old_best is some(score) {
    session.tab.store(:local, "scores", json.encode(Scores {
      best_by_day: Map.of([1], n => (n, score)),
    }))
  }

  while clock(session.tab) != "9:24" {
    next_look = session.time_in(4)
    session.play_until(:patient, day => clock_time(day.tick) == next_look)
    so_far = Score(session.day.mail)
    is_better = so_far.beats(old_best else Score { delivered: 0, last_delivery: 0 })
    expect saved_best(session.tab) == if is_better { some(so_far) } else { old_best }
  }

  expect session.day.mail.delivered_count() == 4
}

test "a failed save leaves the game clear, and is mentioned at sunset unless a later one works" {
  set_time_limit(5m)
  stays_full = each(true, false)
  var session = Session(1)
  tab = copy session.tab
  tab.set_storage_full(true)
  session.play_until(:patient, day => day.anchored_at() == :bellcombe)
  expect saved_best(tab) is none and not tab.screen().contains("save")

  tab.set_storage_full(stays_full)
  session.hold_until("19:00")
  expect tab.is_visible("Your best on this day: 3 points with 1 letter by 7:47")
  expect tab.is_visible("This browser wouldn’t save it.") == stays_full
  expect (saved_best(tab) is none) == stays_full
}

// On day 8, these presses deliver 2 letters for 4 points by 8:30.
test "a best from before express letters stays until it’s beaten, and other days’ are left alone" {
  set_time_limit(5m)
  (old_letters, is_beaten) = each((4, false), (3, true))
  var session = Session(8)
  others = `[7,{"delivered":18,"last_delivery":5700}]`
  saved =
    `{"best_by_day":[` + others + `,[8,{"last_delivery":7000,"delivered":` + "{old_letters}}]]}"
  session.tab.store(:local, "scores", saved)
  session.follow("7:01 7:37 7:45 7:46 7:50 8:30", until: "8:32")

  bests = json.decode<Scores>(session.tab.stored(:local, "scores") else "").best_by_day
  expect bests.map((day, best) => "{day}: {best.points()} for {best.delivered}")
    == ["7: 18 for 18", if is_beaten { "8: 4 for 2" } else { "8: 4 for 4" }]
  expect bests.get(7)?.last_delivery == 5700
}
