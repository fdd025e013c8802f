import ./pilots { Pilot }

test "“Hold now!” is said just when a trailing anchor would catch the next hilltop" (seed: u8) {
  var today = Day.generate(seed)
  while today.tick < 2000 {
    if today.balloon.grip is none and today.balloon.collapsed_for == 0 {
      var trailing = copy today.balloon
      trailing.rope = rope_length
      trailing.step(today.world, today.tick, true)
      catches =
        trailing.grip is some(grip) and today.world.land.village_at(grip.x) == heading(today)
      expect (for_day(today).text == "Over {heading(today).title}. Hold now!") == catches
    }

    if today.anchored_at() is some(here) { expect heading(today) == here.downwind(1) }
    today.step(Pilot.hasty.holds(today))
  }
}
