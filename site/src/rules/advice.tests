import ./mail { Letter, Mail }
import ./pilots { Pilot }
import ./samples { overcast, plain }
import ./world { World }

test "“Hold now!” is said just when a trailing anchor would catch the next hilltop" (seed: u8) {
  var today = Day.generate(seed)
  while today.tick < 2000 {
    if today.balloon.grip is none and today.balloon.collapsed_for == 0 {
      var trailing = copy today.balloon
      trailing.rope = rope_length
      trailing.step(today.world, today.tick, true)
      catches =
        trailing.grip is some(grip) and today.world.land.village_at(grip.x) == heading(today)
      expect (for_day(today).text == "Over {heading(today).title}. Hold now!") == catches
    }

    if today.anchored_at() is some(here) { expect heading(today) == here.downwind(1) }
    today.step(Pilot.hasty.holds(today))
  }
}

fn day_in(world: World) -> Day {
  Day(world, Mail([Letter { contents: "A key", from: :applegarth, to: :evenstar }]))
}

// Each different thing that's said in the first `seconds` after letting go.
fn lines_heard(world: World, seconds: Int, obeys: Bool) -> List<Text> {
  var today = day_in(world), lines = List<Text>(), is_holding = false
  for _ in 0..seconds * ticks_per_second {
    today.step(is_holding)
    Advice { text, is_urgent } = for_day(today)
    if obeys and is_urgent { is_holding = true }
    if lines.last() != text { lines.push(text) }
  }

  lines
}

test "a cloudless crossing climbs too high" {
  expect lines_heard(plain(), 9, false)
    == ["Drifting toward Bellcombe.", "Too high for the rope at Bellcombe. Hold to sink."]
}

test "a cold crossing gets its warning in time to catch the ground" {
  var world = overcast()
  world.land.summits[1] += 300 * meter
  expect lines_heard(world, 20, false) == [
    "Drifting toward Bellcombe.",
    "Sinking fast! Hold to catch the ground.",
    "You came down cold. Shaking out the balloon…",
    "On the ground, until the sun lifts you.",
  ]
  expect lines_heard(world, 20, true)[2..] == ["Anchored short of Bellcombe. Hold on and warm up."]
}
