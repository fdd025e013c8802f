import json
import test_tabs { BrowserTab, css, wait }
import ./playing { Session }
import ./rules/sun { clock_time }

with test_tabs

test "a perfect round is the day’s best, though the player leaves before the sun is down" {
  set_time_limit(5m)
  var session = Session(1)
  session.shrink()
  session.play_until(:patient, day => day.mail.is_all_delivered())
  tab = session.tab
  expect tab.texts(css(".delivered")) == ["18 of 18"]

  tab.key_up("space")
  tab.reload()
  tab.key_down("space")
  wait(181s)
  finish = clock_time(Score(session.day.mail).last_delivery)
  expect tab.texts(css(".best")) == ["Your best on this day: 18 letters by {finish}"]
}

fn saved_best(tab: BrowserTab) -> Score? {
  json.decode<Scores>(try tab.stored(:local, "scores")).best_by_day.get(1)
}

// A player can leave at any moment, and in ways that the page never hears of. So this looks at
// what's saved once a second. The patient pilot has 1 letter at tick 475, and 3 at about 1,000.
test "all through a day, what’s saved is the better of the old best and the score so far" {
  set_time_limit(5m)
  old_best = each(
    none,
    some(Score { delivered: 1, last_delivery: 100 }),
    some(Score { delivered: 3, last_delivery: 7000 }),
  )
  var session = Session(1)
  session.shrink()
  if old_best is some(score) {
    session.tab.store(:local, "scores", json.encode(Scores {
      best_by_day: Map.of([1], n => (n, score)),
    }))
  }

  for second in 1..=36 {
    session.play_until(:patient, day => day.tick >= second * ticks_per_second)
    so_far = Score(session.day.mail)
    is_better = so_far.beats(old_best else Score { delivered: 0, last_delivery: 0 })
    expect saved_best(session.tab) == if is_better { some(so_far) } else { old_best }
  }

  expect session.day.mail.delivered_count() == 4
}

test "a failed save leaves the game clear, and is mentioned at sunset unless a later one works" {
  set_time_limit(5m)
  stays_full = each(true, false)
  var session = Session(1)
  session.shrink()
  tab = copy session.tab
  tab.set_storage_full(true)
  session.play_until(:patient, day => day.anchored_at() == :bellcombe)
  expect saved_best(tab) is none and not tab.screen().contains("save")

  tab.set_storage_full(stays_full)
  wait(3m)
  expect tab.is_visible("Your best on this day: 1 letter by 7:47")
  expect tab.is_visible("This browser wouldn’t save it.") == stays_full
  expect (saved_best(tab) is none) == stays_full
}
