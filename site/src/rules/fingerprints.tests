// Pins the exact course of some flights, since a day's link and its saved best count on the same
// presses giving the same flight. A number here changes only if the hills, the weather, the letters
// or the way that the balloon flies do.
import ./day { Day }
import ./pilots { Masher, Pilot, holds_by_clock }
import ./sun { sunset }

// Boils a day down to one number: its letters, each tick of its flight, and each delivery.
fn fingerprint(number: Int, holds: fn(Day) -> Bool, until: Int = sunset) -> Int {
  var day = Day.generate(number), facts = List<Int>()
  while day.tick < until {
    day.step(holds(day))
    facts.extend([day.balloon.basket.x, day.balloon.basket.y, day.balloon.warmth])
  }

  for letter in day.mail.letters {
    facts.extend([letter.contents.bytes.sum(byte => Int(byte)), Int(letter.from), Int(letter.to)])
    facts.push(if letter.stage is :delivered(_, tick) { tick } else { -1 })
  }

  var hash = 0
  for fact in facts { hash = (hash * 31 + fact).floor_mod(1_000_000_007) }
  hash
}

test "a patient pilot’s whole day is pinned, and two flights up to their first near miss" {
  var masher = Masher(4)
  expect [
    fingerprint(1, day => Pilot.patient.holds(day)),
    fingerprint(8, day => Pilot.hasty.holds(day), until: 374),
    fingerprint(87, _ => masher.holds(), until: 213),
  ] == [967_363_757, 942_087_835, 726_145_250]
}

test "three hasty days and three of random presses are pinned, none with a near miss" {
  var mashers = [8, 44, 75].map(seed => Masher(seed))
  expect [1, 3, 6].map(number => fingerprint(number, day => Pilot.hasty.holds(day)))
    == [623_448_417, 82_980_754, 643_700_828]
  for index, pinned in [794_950_449, 952_068_614, 554_354_090] {
    expect fingerprint(87, _ => mashers[index].holds()) == pinned
  }
}

// The first two are helped with the rope that's out, and fly on. The third's flag is out of reach,
// and the last misses by more than 40 m.
test "four days that miss a hilltop are pinned, in which the villagers pull out no rope" {
  flights = [
    (8, "7:01 7:07 7:09 7:40"),
    (1, "7:06 7:57 7:59 8:40"),
    (10, "7:19 7:36"),
    (8, "7:01 7:29"),
  ]
  expect flights.map(((number, times)) => fingerprint(number, day => holds_by_clock(day, times)))
    == [352_055_604, 608_235_207, 608_418_077, 137_900_592]
}
