import ./balloon { Balloon }
import ./land { Land, Point }
import ./mail { Letter, Mail }
import ./pilots { Masher, Pilot }
import ./samples { overcast, plain }
import ./sun { ticks_per_second }
import ./world { World }

// The balloon of a player who holds from now on, once it has caught or fallen, or at sunset.
fn after_holding(today: Day) -> Balloon {
  var craft = copy today.balloon
  for tick in today.tick..sunset {
    if craft.grip is not none or craft.collapsed_for > 0 { break }
    craft.step(today.world, tick, true)
  }

  craft
}

// Where that player's anchor first catches, before any villager has moved it.
fn place_of_catch(today: Day) -> Int? {
  var craft = copy today.balloon
  for tick in today.tick..sunset {
    below = craft.basket.x
    craft.step(today.world, tick, true)
    if craft.grip is not none { return below }
  }

  none
}

// The balloon of one who lets go, after two seconds or a fall.
fn after_drifting(today: Day) -> Balloon {
  var craft = copy today.balloon
  for tick in today.tick..min(today.tick + 80, sunset) {
    if craft.collapsed_for == 0 { craft.step(today.world, tick, false) }
  }

  craft
}

// The first hilltop whose far flag is still ahead, leaving out the one that the hop started on.
fn hilltop_ahead(today: Day) -> (Village, Point) {
  (ground, hop) = (today.world.land, today.logbook.current)
  x = today.balloon.grip?.x else today.balloon.basket.x
  var village = hop.from, summit = ground.summit_on_lap(hop.from, hop.start().x)
  loop {
    village = village.downwind(1)
    summit = ground.summit_on_lap(village, summit.x + 700 * meter)
    if x <= summit.x + 80 * meter { return (village, summit) }
  }
}

// A plain model of the advice, which shares neither its limits nor its way of finding the flags.
fn fitting_line(today: Day) -> Text {
  (craft, ground) = (today.balloon, today.world.land)
  (next, summit) = hilltop_ahead(today)
  if today.mail.delivered_count() == 18 { return "Every letter is delivered. Enjoy the sunset." }
  if craft.collapsed_for > 0 { return "You came down cold. Shaking out the balloon…" }
  if craft.grip is some(grip) {
    place = ground.village_at(grip.x).map(here => "at {here.title}") else "short of {next.title}"
    if craft.warmth <= warmth_to_float(craft.basket.y) {
      if not today.is_sunlit() { return "Anchored {place}. Too cold to float. Hold on." }
      return "Anchored {place}. Hold on and warm up."
    }

    return "Anchored {place}. Let go when the dots cross the valley."
  }

  to_near_flag = summit.x - 80 * meter - craft.basket.x
  is_in_reach = craft.basket.y - summit.y <= 125 * meter
  if to_near_flag <= 0 and is_in_reach and place_of_catch(today) is some(x) {
    if (x - summit.x).abs() <= 80 * meter { return "Over {next.title}. Hold now!" }
  }

  drifted = after_drifting(today)
  if drifted.collapsed_for > 0 and 0 < to_near_flag <= drifted.basket.x - craft.basket.x {
    "Coming down on {next.title}. Get ready to hold."
  } else if drifted.collapsed_for > 0 {
    "Coming down cold! Hold to catch the ground."
  } else if to_near_flag < 300 * meter and not is_in_reach {
    "Too high for the rope at {next.title}. Hold to sink."
  } else if craft.basket.y == ground.height_at(craft.basket.x) {
    "On the ground, until the sun lifts you."
  } else {
    "Drifting {if to_near_flag <= 0 { "past" } else { "toward" }} {next.title}."
  }
}

fn expect_fitting_advice(today: Day) {
  Advice { text, is_urgent } = for_day(today)
  expect heading(today) == hilltop_ahead(today).0
  if today.anchored_at() is some(here) { expect heading(today) == here.downwind(1) }
  expect text == fitting_line(today)
  expect is_urgent == text.has('!')

  // Whatever it says, a player who is told to hold, and does, doesn't come down cold.
  if text.contains("Hold") { expect after_holding(today).collapsed_for == 0 }
}

test "the advice fits all day, for each pilot" (seed: u8, pilot: Pilot) {
  set_time_limit(2m)
  var today = Day.generate(seed)
  while not today.is_over() {
    expect_fitting_advice(today)
    today.step(pilot.holds(today))
  }
}

test "the advice fits all day, whatever is pressed" (seed: u16, presses_seed: u16) {
  set_time_limit(2m)
  var today = Day.generate(seed), masher = Masher(presses_seed)
  while not today.is_over() {
    expect_fitting_advice(today)
    today.step(masher.holds())
  }
}

test "“Hold now!” isn't said when the hilltop would be gone before the rope was down" {
  var today = Day.generate(1)
  while not today.is_over() {
    if for_day(today).text.ends_with("Hold now!") {
      var obeyed = copy today
      while obeyed.balloon.grip is none and not obeyed.is_over() { obeyed.step(true) }
      expect obeyed.anchored_at() == heading(today)
    }

    today.step(false)
  }
}

data Said { advice: Advice, hilltop: (Village, Point), x: Int }

// Judges the advice by what happened next, to a player who drifted on for two seconds or fell.
test "each fall has two seconds’ notice, and no warning is needless" (
  seed: u16,
  presses_seed: u16,
) {
  set_time_limit(2m)
  var today = Day.generate(seed), masher = Masher(presses_seed), heard = Deque<Said>()
  while not today.is_over() and not today.mail.is_all_delivered() {
    is_holding = masher.holds()
    if is_holding or today.balloon.grip is not none or today.balloon.collapsed_for > 0 {
      heard = Deque()
      today.step(is_holding)
      continue
    }

    heard.push_back(Said {
      advice: for_day(today),
      hilltop: hilltop_ahead(today),
      x: today.balloon.basket.x,
    })

    today.step(false)
    if today.balloon.collapsed_for > 0 {
      while heard.pop_front() is some(said) {
        // A player who's going to reach the next hilltop is better off waiting for its flags.
        (village, summit) = said.hilltop
        if said.x < summit.x - 80 * meter <= today.balloon.basket.x {
          expect said.advice.text.contains(village.title) and said.advice.text.ends_with("hold.")
          expect not said.advice.is_urgent
        } else {
          expect said.advice.is_urgent
        }
      }
    } else if heard.size == 2 * ticks_per_second and heard.pop_front() is some(said) {
      expect not said.advice.is_urgent or said.advice.text.ends_with("Hold now!")
    }
  }
}

fn hasty_day(number: Int, tick: Int) -> Day {
  var today = Day.generate(number)
  while today.tick < tick { today.step(Pilot.hasty.holds(today)) }
  today
}

test "a fall has its warning, though it only gathers speed at the last moment" {
  var today = hasty_day(154, 4600)
  expect for_day(today).is_urgent
  for _ in 0..27 { today.step(false) }
  expect today.balloon.collapsed_for > 0
}

test "a balloon that’s about to make its hilltop isn’t told to anchor short of it" {
  (number, tick) = each((2, 361), (2, 3990))
  var today = hasty_day(number, tick)
  expect not for_day(today).is_urgent

  next = heading(today)
  while today.balloon.grip is none {
    today.step(Pilot.hasty.holds(today))
    expect today.balloon.collapsed_for == 0
  }

  expect today.anchored_at() == next
}

fn day_in(world: World) -> Day {
  Day(world, Mail([Letter { contents: "A key", from: :applegarth, to: :evenstar }]))
}

// Each different thing that's said in the first `seconds` after letting go.
fn lines_heard(world: World, seconds: Int, obeys: Bool) -> List<Text> {
  var today = day_in(world), lines = List<Text>(), is_holding = false
  for _ in 0..seconds * ticks_per_second {
    today.step(is_holding)
    Advice { text, is_urgent } = for_day(today)
    if obeys and is_urgent { is_holding = true }
    if lines.last() != text { lines.push(text) }
  }

  lines
}

test "a cloudless crossing climbs too high" {
  expect lines_heard(plain(), 9, false)
    == ["Drifting toward Bellcombe.", "Too high for the rope at Bellcombe. Hold to sink."]
}

test "a cold crossing gets its warning in time to catch the ground" {
  var world = overcast()
  var summits = world.land.summits
  summits[1] += 300 * meter
  world.land = Land(world.land.heights, summits)
  expect lines_heard(world, 20, false) == [
    "Drifting toward Bellcombe.",
    "Coming down cold! Hold to catch the ground.",
    "You came down cold. Shaking out the balloon…",
    "On the ground, until the sun lifts you.",
  ]
  expect lines_heard(world, 20, true)[2..]
    == ["Anchored short of Bellcombe. Too cold to float. Hold on."]
}
