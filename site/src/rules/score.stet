// What a day's deliveries are worth, and which of two days is the better.
import json { Json }
import ./mail { Letter, Mail, worth }
import ./sun { Tick }

// A score that was saved before there were express letters has none on time.
pub data Score { delivered: Int, last_delivery: Tick, on_time: Int = 0 }
pub Score is Json

// An express letter that's on time scores two more than any other.
pub fn Score.points(self) -> Int { @delivered + 2 * @on_time }

spec fn is_last_delivery(last: Tick, letters: [Letter]) -> Bool {
  (every letter in letters {
    if letter.stage is :delivered(_, tick) { tick <= last }
  }) and (last == 0 or any letter in letters { letter.stage == :delivered(letter.to, last) })
}

pub fn Score.new(post: Mail) -> Score {
  // It counts the delivered letters, and has the time of the latest, or 0 if there are none.
  claim result.delivered == post.letters.count(letter => letter.stage is :delivered(_, _))
  claim is_last_delivery(result.last_delivery, post.letters)

  // Its points are 3 for each express letter that came on time, and 1 for each other delivery.
  claim result.points() == post.letters.sum(worth)

  var last_delivery: Tick = 0
  for letter in post.letters {
    if letter.stage is :delivered(_, tick) { last_delivery = max(last_delivery, tick) }
  }

  on_time = post.letters.count(letter => letter.came_on_time())
  Score { delivered: post.delivered_count(), last_delivery, on_time }
}

// More points win, then more letters, and then an earlier finish.
pub fn Score.beats(self, other: Score) -> Bool {
  claim result
    == if @points() != other.points() {
      @points() > other.points()
    } else if @delivered != other.delivered {
      @delivered > other.delivered
    } else {
      @last_delivery < other.last_delivery
    }

  (@points(), @delivered, other.last_delivery) > (other.points(), other.delivered, @last_delivery)
}

test "with no express letter on time, more letters win, and then the earlier finish" {
  score = Score { delivered: 9, last_delivery: 500 }
  expect score.beats(Score { delivered: 8, last_delivery: 100 })
  expect score.beats(Score { delivered: 9, last_delivery: 501 })
  expect not score.beats(score) and not score.beats(Score { delivered: 10, last_delivery: 900 })
}

test "an old best reads as a point a letter, and points count before letters" {
  old_best = json.decode_saved<Score>(`{"delivered":18,"last_delivery":5700}`)
  sixteen = Score { delivered: 16, on_time: 1, last_delivery: 3000 }
  fifteen = Score { delivered: 15, on_time: 2, last_delivery: 6000 }
  seventeen = Score { delivered: 17, on_time: 1, last_delivery: 7200 }
  expect [old_best, sixteen, fifteen, seventeen].map(score => score.points()) == [18, 18, 19, 19]
  expect not sixteen.beats(old_best) and fifteen.beats(old_best)
  expect seventeen.beats(fifteen) and not fifteen.beats(seventeen)
}
