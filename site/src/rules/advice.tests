import ./balloon { Balloon }
import ./mail { Letter, Mail }
import ./pilots { Masher, Pilot }
import ./samples { overcast, plain }
import ./world { World }

// The balloon of a player who holds from now on, once the anchor has caught or the sun has set.
fn after_holding(today: Day) -> Balloon {
  var craft = copy today.balloon
  for tick in today.tick..sunset {
    if craft.grip is not none { break }
    craft.step(today.world, tick, true)
  }

  craft
}

fn is_on_next_hilltop(craft: Balloon, today: Day) -> Bool {
  summit = today.world.land.summit_on_lap(heading(today), today.balloon.basket.x)
  craft.grip is some(grip) and (grip.x - summit.x).abs() <= 80 * meter
}

fn expect_fitting_advice(today: Day) {
  if today.balloon.grip is none and today.balloon.collapsed_for == 0 {
    var trailing = Balloon { ..today.balloon, rope: rope_length }
    trailing.step(today.world, today.tick, true)
    catches =
      is_on_next_hilltop(trailing, today) and is_on_next_hilltop(after_holding(today), today)
    hold_now = Advice { text: "Over {heading(today).title}. Hold now!", is_urgent: true }
    expect (for_day(today) == hold_now) == catches
  }

  if today.anchored_at() is some(here) { expect heading(today) == here.downwind(1) }
}

test "“Hold now!” is said just when the next hilltop is in reach, and a hold would catch it" (
  seed: u8,
) {
  var today = Day.generate(seed)
  while today.tick < 2000 {
    expect_fitting_advice(today)
    today.step(Pilot.hasty.holds(today))
  }
}

test "the advice fits all day, whatever is pressed" (seed: u16, presses_seed: u16) {
  var today = Day.generate(seed), masher = Masher(presses_seed)
  while not today.is_over() and not today.mail.is_all_delivered() {
    expect_fitting_advice(today)
    today.step(masher.holds())
  }
}

test "“Hold now!” isn't said when the hilltop would be gone before the rope was down" {
  var today = Day.generate(1)
  while not today.is_over() {
    if for_day(today).text.ends_with("Hold now!") {
      var obeyed = copy today
      while obeyed.balloon.grip is none and not obeyed.is_over() { obeyed.step(true) }
      expect obeyed.anchored_at() == heading(today)
    }

    today.step(false)
  }
}

fn day_in(world: World) -> Day {
  Day(world, Mail([Letter { contents: "A key", from: :applegarth, to: :evenstar }]))
}

// Each different thing that's said in the first `seconds` after letting go.
fn lines_heard(world: World, seconds: Int, obeys: Bool) -> List<Text> {
  var today = day_in(world), lines = List<Text>(), is_holding = false
  for _ in 0..seconds * ticks_per_second {
    today.step(is_holding)
    Advice { text, is_urgent } = for_day(today)
    if obeys and is_urgent { is_holding = true }
    if lines.last() != text { lines.push(text) }
  }

  lines
}

test "a cloudless crossing climbs too high" {
  expect lines_heard(plain(), 9, false)
    == ["Drifting toward Bellcombe.", "Too high for the rope at Bellcombe. Hold to sink."]
}

test "a cold crossing gets its warning in time to catch the ground" {
  var world = overcast()
  world.land.summits[1] += 300 * meter
  expect lines_heard(world, 20, false) == [
    "Drifting toward Bellcombe.",
    "Sinking fast! Hold to catch the ground.",
    "You came down cold. Shaking out the balloon…",
    "On the ground, until the sun lifts you.",
  ]
  expect lines_heard(world, 20, true)[2..] == ["Anchored short of Bellcombe. Hold on and warm up."]
}
