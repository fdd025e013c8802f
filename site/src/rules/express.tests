// Express letters, through whole flights.
import ./day { Day }
import ./mail { Letter }
import ./pilots { fly_by_clock }
import ./sun { clock_time, minute_text }

fn express(day: Day) -> List<Letter> { day.mail.letters.filter(letter => letter.is_express) }

fn routes(day: Day) -> List<Text> {
  express(day).map(it => "{it.contents}: {it.from.title}, {it.to.title}, {it.hours_allowed()}")
}

fn due_times(day: Day) -> List<Text> {
  express(day).map(letter => letter.due.map(due => minute_text(due)) else "none")
}

test "days 1 and 8 have these express letters, and only one that starts aboard has a due time" {
  expect routes(Day.generate(1)) == [
    "Advice about bees: Applegarth, Bellcombe, 1",
    "A drawing of a horse: Castle Crag, Evenstar, 2",
    "A library reminder: Evenstar, Dovecote, 5",
  ]
  expect express(Day.generate(1)).map(letter => letter.stage) == [:carried, :waiting, :waiting]
  expect due_times(Day.generate(1)) == ["8:00", "none", "none"]
  expect routes(Day.generate(8)) == [
    "A postcard of the sea: Bellcombe, Castle Crag, 1",
    "Advice about bees: Dovecote, Four Sails, 2",
    "A thank-you note: Four Sails, Dovecote, 4",
  ]
  expect due_times(Day.generate(8)) == ["none", "none", "none"]
}

test "catching the sender’s hilltop again doesn’t put off the due time" {
  day = fly_by_clock(8, "7:01 7:37 7:45 7:46", until: each("7:41", "7:50"))
  expect day.anchored_at() == :bellcombe and due_times(day) == ["8:40", "none", "none"]
}
