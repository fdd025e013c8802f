// Express letters, through whole flights.
import ./score { Score }
import ./day { Day }
import ./mail { Letter }
import ./pilots { Masher, Pilot, fly_by_clock }
import ./sun { clock_time, minute_text }

fn express(day: Day) -> List<Letter> { day.mail.letters.filter(letter => letter.is_express) }

fn routes(day: Day) -> List<Text> {
  express(day).map(it => "{it.contents}: {it.from.title}, {it.to.title}, {it.hours_allowed()}")
}

fn due_times(day: Day) -> List<Text> {
  express(day).map(letter => letter.due.map(due => minute_text(due)) else "none")
}

test "days 1 and 8 have these express letters, and only one that starts aboard has a due time" {
  expect routes(Day.generate(1)) == [
    "Advice about bees: Applegarth, Bellcombe, 1",
    "A drawing of a horse: Castle Crag, Evenstar, 2",
    "A library reminder: Evenstar, Dovecote, 5",
  ]
  expect express(Day.generate(1)).map(letter => letter.stage) == [:carried, :waiting, :waiting]
  expect due_times(Day.generate(1)) == ["8:00", "none", "none"]
  expect routes(Day.generate(8)) == [
    "A postcard of the sea: Bellcombe, Castle Crag, 1",
    "Advice about bees: Dovecote, Four Sails, 2",
    "A thank-you note: Four Sails, Dovecote, 4",
  ]
  expect due_times(Day.generate(8)) == ["none", "none", "none"]
}

test "catching the sender’s hilltop again doesn’t put off the due time" {
  day = fly_by_clock(8, "7:01 7:37 7:45 7:46", until: each("7:41", "7:50"))
  expect day.anchored_at() == :bellcombe and due_times(day) == ["8:40", "none", "none"]
}

fn tally(day: Day) -> Text {
  score = Score(day.mail)
  "{score.delivered} for {score.points()} by {clock_time(score.last_delivery)}"
}

test "partway through the due minute is on time, and the next minute is late" {
  on_time = fly_by_clock(1, "7:12 7:38")
  expect tally(on_time) == "1 for 3 by 8:00" and Score(on_time.mail).last_delivery > 600
  expect tally(fly_by_clock(1, "7:12 7:35")) == "1 for 1 by 8:01"
}

test "a letter that’s collected on the way earns its extra points once, or is delivered late" {
  expect tally(fly_by_clock(8, "7:01 7:37")) == "1 for 1 by 7:40"
  expect tally(fly_by_clock(8, "7:01 7:37 7:45 7:46 7:50 8:30")) == "2 for 4 by 8:30"
  again = fly_by_clock(8, "7:01 7:37 7:45 7:46 7:50 8:30 8:35 8:36")
  expect again.anchored_at() == :castle_crag and tally(again) == "2 for 4 by 8:30"
  expect tally(fly_by_clock(8, "7:01 7:37 7:45 7:46 8:08 8:46")) == "2 for 2 by 8:53"
}

// The clock, in minutes after midnight.
fn read_clock(time: Str) -> Int {
  [some(hours), some(minutes)] = time.split(':').list().map(part => part.to_int()) else {
    panic("a time has hours and minutes")
  }

  60 * hours + minutes
}

// Plays a day while keeping the due times and the points by README.md's rules.
fn expect_true_score(number: Int, holds: fn(Day) -> Bool) {
  var day = Day.generate(number), points = 0
  var due_by_letter = Map<Int, Int>(), delivered = Set<Int>()
  loop {
    if day.anchored_at() is some(here) {
      now = read_clock(clock_time(day.tick))
      for index, letter in day.mail.letters {
        if letter.to == here
            and due_by_letter.get(index) is some(due)
            and not delivered.has(index) {
          delivered.add(index)
          points += if letter.is_express and now <= due { 3 } else { 1 }
        }

        if letter.from == here and not due_by_letter.has(index) {
          hills = (Int(letter.to) + 6 - Int(here)) % 6
          due_by_letter[index] = min(now + 60 * hills, 19 * 60)
        }
      }
    }

    if day.tick % 100 == 0 { expect Score(day.mail).points() == points }
    if day.is_over() { break }
    day.step(holds(day))
  }

  for index, letter in day.mail.letters {
    expect letter.due.map(due => read_clock(minute_text(due)))
      == if letter.is_express { due_by_letter.get(index) } else { none }
  }
}

test "the due times and the points agree with someone who watched the clock" (
  number: u16,
  pilot: Pilot?,
) {
  var masher = Masher(number)
  expect_true_score(number, day => if pilot is some(it) { it.holds(day) } else { masher.holds() })
}
