// The letters, and the only way in which they're collected and delivered.
import random { Rng }
import ./sun { Minute, Tick, last_minute, minute_at }
import ./village { Village, home }

pub type Stage = waiting | carried | delivered(village: Village, tick: Tick)

pub data Letter {
  contents: Text,
  from: Village,
  to: Village,
  is_express: Bool = false,
  stage: Stage = :waiting,
  due: Minute? = none,
}

pub fn Letter.is_delivered(self) -> Bool { @stage is :delivered(_, _) }

// How long an express letter may take, from when it's collected.
pub fn Letter.hours_allowed(self) -> Int { @from.hills_to(@to) }

// It's on time all through its due minute.
pub fn Letter.came_on_time(self) -> Bool {
  @stage is :delivered(_, tick) and @due is some(due) and minute_at(tick) <= due
}

// This is what a letter scores in every claim.
pub spec fn worth(letter: Letter) -> Int {
  :delivered(_, tick) = letter.stage else return 0
  if letter.is_express and letter.due is some(due) and tick < 10 * (due + 1) { 3 } else { 1 }
}

// This is what a letter's due time is in every claim. A minute is 10 ticks, and 720 is 19:00.
pub spec fn is_due_from(letter: Letter, collected: Tick) -> Bool {
  due = letter.due else return not letter.is_express
  letter.is_express and due == min(collected / 10 + 60 * letter.from.hills_to(letter.to), 720)
}

pub type Mail { pub readonly letters: List<Letter> }
  claim every letter in @letters {
    if letter.stage is :delivered(village, _) { village == letter.to }
  }
  // No village writes to itself.
  claim every letter in @letters { letter.from != letter.to }
  // Only an express letter has a due time, and it has one from when it's collected.
  claim every letter in @letters {
    (letter.due is not none) == (letter.is_express and letter.stage != :waiting)
  }

pub fn Mail.new(letters: [Letter]) -> Mail {
  proved require every letter in letters { letter.from != letter.to }
  claim every letter in result.letters { letter.stage == :waiting }
  claim result.letters.size == letters.size
  claim every i, letter in letters {
    result.letters[i] == Letter { ..letter, stage: :waiting, due: none }
  }

  Mail { letters: letters.map(letter => Letter { ..letter, stage: :waiting, due: none }) }
}

// Hands over the letters in the bag that are for this village, and takes on those that wait here.
pub fn Mail.call_at(edit self, village: Village, tick: Tick) {
  claim @letters.size == old @letters.size
  claim every i, was in old @letters {
    if was.stage == :carried and was.to == village {
      @letters[i] == Letter { ..was, stage: :delivered(village, tick) }
    } else if was.stage == :waiting and was.from == village {
      @letters[i] == Letter { ..was, stage: :carried, due: @letters[i].due }
        and is_due_from(@letters[i], tick)
    } else {
      @letters[i] == was
    }
  }

  for edit letter in @letters {
    match letter.stage {
      :waiting if letter.from == village => letter.collect(tick)
      :carried if letter.to == village => letter.stage = :delivered(village, tick)
      else => continue
    }
  }
}

fn Letter.collect(edit self, tick: Tick) {
  @stage = :carried
  if @is_express {
    @due = min(minute_at(tick) + 60 * @hours_allowed(), last_minute)
  }
}

pub fn Mail.carried_for(self, village: Village) -> List<Letter> {
  @letters.filter(letter => letter.stage == :carried and letter.to == village)
}

pub fn Mail.waiting_at(self, village: Village) -> List<Letter> {
  @letters.filter(letter => letter.stage == :waiting and letter.from == village)
}

pub data Deadline { to: Village, due: Minute }

// The express letters in the bag, soonest first.
pub fn Mail.deadlines(self) -> List<Deadline> {
  claim every i in 1..result.size { result[i - 1].due <= result[i].due }

  aboard = @letters.filter(letter => letter.stage == :carried)
  aboard.filter_map(it => it.due.map(due => Deadline { to: it.to, due })).sorted_by(it => it.due)
}

pub fn Mail.delivered_at(self, village: Village, tick: Tick) -> List<Letter> {
  @letters.filter(letter => letter.stage == :delivered(village, tick))
}

pub fn Mail.delivered_count(self) -> Int { @letters.count(letter => letter.is_delivered()) }

pub fn Mail.is_all_delivered(self) -> Bool { @letters.all(letter => letter.is_delivered()) }

const all_contents: List<Text> = [
  "A seed catalog", "A wedding invitation", "An overdue apology", "A recipe for plum jam",
  "The next move in a chess game", "A pressed violet", "A bill for one ladder", "A birthday card",
  "News of a new baby", "A complaint about goats", "An unsigned poem", "A knitting pattern",
  "Half of a treasure map", "A lost mitten", "A drawing of a horse", "A tune for the fiddle",
  "A long-awaited yes", "A library reminder", "The answer to a riddle", "A postcard of the sea",
  "A spare key", "Advice about bees", "A thank-you note", "Some excellent gossip",
]

// Each village writes to its neighbor, to one that's further on, and to one that's far away. So a
// pilot who misses no hilltop delivers everything in under two laps.
pub fn Mail.generate(edit rng: Rng, day_number: Int) -> Mail {
  var contents = copy all_contents
  rng.shuffle(edit contents)

  // These send the near, the middle and the far express letter. They move on by a hill each day.
  express_senders = [home, :castle_crag, :evenstar].map(first => first.downwind(day_number - 1))
  var letters = List<Letter>()
  for from in Village.all {
    for reach, hills in [1, rng.between(2, 3), rng.between(4, 5)] {
      (to, is_express) = (from.downwind(hills), from == express_senders[reach])
      letters.push(Letter { contents: contents[letters.size], from, to, is_express })
    }
  }

  Mail(letters)
}
