// Days are numbered, and a number stands for the same hills, weather and letters for everyone.
import json { Json }
import time
import ./mail { Letter, Mail }
import ./sun { Tick }

const last_number = 999_999
pub type DayNumber = Int where 1 <= it <= last_number

// Day 1 was the first of January 2027, which is this many days after that of 1970.
const first_day = 20_819

pub fn number_of(date: time.Date) -> DayNumber {
  (date.day_number() - first_day).floor_mod(last_number) + 1
}

pub fn after(number: DayNumber) -> DayNumber { number % last_number + 1 }

pub fn parse(text: Str?) -> DayNumber? { DayNumber.of(try (try text).to_int()) }

pub data Score { delivered: Int, last_delivery: Tick }
pub Score is Json

spec fn is_last_delivery(last: Tick, letters: [Letter]) -> Bool {
  (every letter in letters {
    if letter.stage is :delivered(_, tick) { tick <= last }
  }) and (last == 0 or any letter in letters { letter.stage == :delivered(letter.to, last) })
}

pub fn Score.new(post: Mail) -> Score {
  // It counts the delivered letters, and has the time of the latest, or 0 if there are none.
  claim result.delivered == post.letters.count(letter => letter.stage is :delivered(_, _))
  claim is_last_delivery(result.last_delivery, post.letters)

  var last_delivery: Tick = 0
  for letter in post.letters {
    if letter.stage is :delivered(_, tick) { last_delivery = max(last_delivery, tick) }
  }

  Score { delivered: post.delivered_count(), last_delivery }
}

// More letters win, and then an earlier finish.
pub fn Score.beats(self, other: Score) -> Bool {
  claim if @delivered != other.delivered { result == (@delivered > other.delivered) }
  claim if @delivered == other.delivered { result == (@last_delivery < other.last_delivery) }

  (@delivered, other.last_delivery) > (other.delivered, @last_delivery)
}

expect time.Date.of(2027, 1, 8).map(date => number_of(date)) == 8
expect after(8) == 9 and after(last_number) == 1

test "more letters beat fewer, and only then does the time count" {
  score = Score { delivered: 9, last_delivery: 500 }
  expect score.beats(Score { delivered: 8, last_delivery: 100 })
  expect score.beats(Score { delivered: 9, last_delivery: 501 })
  expect not score.beats(score) and not score.beats(Score { delivered: 10, last_delivery: 900 })
}
