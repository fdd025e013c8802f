import test_tabs { css, wait }
import ./playing { Session }
import ./rules/sun { clock_time }

with test_tabs

test "a perfect round is the day’s best, though the player leaves before the sun is down" {
  set_time_limit(5m)
  var session = Session(1)
  session.shrink()
  session.play_until(:patient, day => day.mail.is_all_delivered())
  tab = session.tab
  expect tab.texts(css(".delivered")) == ["18 of 18"]

  tab.key_up("space")
  tab.reload()
  tab.key_down("space")
  wait(181s)
  finish = clock_time(Score(session.day.mail).last_delivery)
  expect tab.texts(css(".best")) == ["Your best on this day: 18 letters by {finish}"]
}
