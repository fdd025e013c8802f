// One day's round. A Day can only change by `step`, so its claims hold whatever the page does.
import random
import ./balloon {
  Balloon, collapse_ticks, has_landed, is_above_ground, is_fairly_anchored, is_under_ceiling,
  sees_sun,
}
import ./clouds { Layer }
import ./land { is_between_flags, is_near_miss, meter }
import ./logbook { Logbook, cold_landings, deliveries }
import ./mail { Letter, Mail, is_due_from, worth }
import ./sun { Tick, sunset, ticks_per_second }
import ./village { Village, home }
import ./world { World }

pub type Day {
  pub readonly world: World,
  pub readonly tick: Tick,
  pub readonly balloon: Balloon,
  pub readonly mail: Mail,
  pub readonly logbook: Logbook,
}
  // The anchor holds only where its rope reaches the ground.
  claim is_fairly_anchored(@balloon, @world.land)
  // The basket never passes into a hill.
  claim is_above_ground(@balloon, @world.land)
  // The balloon stays below every cloud, so one that's on its line is between it and the sun.
  claim is_under_ceiling(@balloon)
  claim every layer: Layer { @balloon.envelope().y < layer.base }
  // A collapsed balloon lies cold on the ground, so it can't fall again until it's been shaken out.
  claim if @balloon.collapsed_for > 0 {
    @balloon.collapsed_for <= collapse_ticks
      and @balloon.warmth == 0
      and @balloon.basket.y == @world.land.height_at(@balloon.basket.x)
  }
  // The village that a hop left has had its letters, so a stop or a shuffle there delivers nothing.
  claim every letter in @mail.letters {
    if letter.stage == :carried { letter.to != @logbook.current.from }
  }
  // The hops' deliveries add up to the number on the stamp.
  claim deliveries(@logbook) == @mail.delivered_count()
  // The first hop leaves from home.
  claim if @logbook.finished.is_empty() { @logbook.current.from == home }

pub fn Day.new(take world: World, take mail: Mail) -> Day {
  proved require every letter in mail.letters { letter.stage == :waiting }

  // A day starts at anchor at home, with no hops, and only that village's letters in the bag.
  claim result.tick == 0 and is_anchored_on(result, home) and result.logbook.hops().is_empty()
  claim every letter in result.mail.letters {
    letter.stage == if letter.from == home { :carried } else { :waiting }
  }

  // It has all the letters that it was given, as they were written.
  claim result.mail.letters.size == old mail.letters.size
  claim every i, was in old mail.letters { is_same_letter(was, result.mail.letters[i]) }

  // An express letter from home is collected at 7:00.
  claim every letter in result.mail.letters {
    if letter.from == home { is_due_from(letter, 0) }
  }

  balloon = Balloon.moored_at(world.land.summit(home))
  mail.call_at(home, 0)
  Day { world, tick: 0, balloon, mail, logbook: Logbook(home, balloon) }
}

pub fn Day.generate(seed: Int) -> Day {
  var rng = random.stream(seed, 1)
  Day(World.generate(seed), Mail.generate(edit rng, seed))
}

pub fn Day.is_over(self) -> Bool { @tick == sunset }

pub fn Day.is_sunlit(self) -> Bool { @world.is_sunlit(@balloon.envelope(), @tick) }

// The village on whose hilltop the anchor is holding.
pub fn Day.anchored_at(self) -> Village? { @world.land.village_at((try @balloon.grip).x) }

spec fn is_anchored_on(day: Day, village: Village) -> Bool {
  day.balloon.grip is some(grip) and is_between_flags(day.world.land, village, grip.x)
}

// Whether this much rope reaches the ground at x from the basket.
spec fn reaches(rope: Int, day: Day, x: Int) -> Bool {
  (across, up) = (day.balloon.basket.x - x, day.balloon.basket.y - day.world.land.height_at(x))
  across * across + up * up <= rope * rope
}

spec fn is_same_letter(was: Letter, letter: Letter) -> Bool {
  letter == Letter { ..was, stage: letter.stage, due: letter.due }
}

spec fn has_fallen(was: Day, day: Day) -> Bool {
  was.balloon.collapsed_for == 0 and day.balloon.collapsed_for > 0
}

spec fn has_landed_adrift(was: Day, day: Day) -> Bool {
  day.balloon.grip is none and has_landed(was.balloon, day.balloon, day.world.land)
}

pub fn Day.step(edit self, is_holding: Bool) {
  // The day ends at sunset, and nothing changes after that.
  claim if old @tick == sunset { identical(self, old self) } else { @tick == old @tick + 1 }
  claim identical(@world, old @world)

  // The balloon warms, and rises, only when its line to the sun is clear.
  spec is_line_clear = sees_sun(old @balloon, old @world, old @tick)
  claim if @balloon.warmth > old @balloon.warmth { is_line_clear }
  claim if @balloon.basket.y > old @balloon.basket.y { is_line_clear }

  // A clear line does warm a balloon that's standing, up to 99.8%, and shade cools it, to 0.3%.
  spec is_daytime = old @tick < sunset
  claim if is_daytime and is_line_clear and old @balloon.warmth < 99_800 {
    if old @balloon.collapsed_for == 0 and @balloon.collapsed_for == 0 {
      @balloon.warmth > old @balloon.warmth
    }
  }

  claim if is_daytime and not is_line_clear and old @balloon.warmth > 300 {
    @balloon.warmth < old @balloon.warmth
  }

  // The anchor obeys the button: it comes free, stays put, or catches ground that it can reach.
  spec clearance = old (@balloon.basket.y - @world.land.height_at(@balloon.basket.x))
  spec paid_out = min(old @balloon.rope + 6 * meter, 125 * meter)
  claim if is_daytime and not is_holding { @balloon.grip is none }
  claim if is_holding and old @balloon.grip is not none { @balloon.grip == old @balloon.grip }
  claim if is_daytime and is_holding and clearance <= paid_out { @balloon.grip is not none }
  claim if old @balloon.grip is none and @balloon.grip is not none { clearance <= paid_out }

  // It catches straight below, except that a near miss holds at the flag if that's within 125 m.
  spec below = old @balloon.basket.x
  claim if old @balloon.grip is none and @balloon.grip is some(grip) {
    grip.x == below or is_near_miss(@world.land, below, grip.x)
  }

  claim if old @balloon.grip is none and @balloon.grip is some(grip) {
    every flag_x: Int {
      if is_near_miss(@world.land, below, flag_x) {
        grip.x == if reaches(125 * meter, old self, flag_x) { flag_x } else { below }
      }
    }
  }

  // The villagers never cost a player a hilltop, or move the anchor to anywhere but onto one.
  claim if old @balloon.grip is none and @balloon.grip is some(grip) and grip.x != below {
    (every village: Village { not is_between_flags(@world.land, village, below) })
      and (any village: Village { is_anchored_on(self, village) })
  }

  // A held rope pays out at 6 m a tick until all 125 m are out. The villagers pull out the rest at
  // once, but only as they take the anchor to a flag that it wouldn't otherwise reach.
  claim if is_daytime and is_holding {
    is_pulled_out = old @balloon.grip is none
      and @balloon.grip is some(grip)
      and is_near_miss(@world.land, below, grip.x)
      and not reaches(paid_out, old self, grip.x)
    @balloon.rope == if is_pulled_out { 125 * meter } else { paid_out }
  }

  // Let go, it comes in no slower than it pays out.
  claim if is_daytime and not is_holding { @balloon.rope <= max(old @balloon.rope - 6 * meter, 0) }

  // Only coming down hard with no anchor is a cold landing, and it costs five seconds. A tick can
  // change the speed by a few centimeters, so Balloon.fly has the exact threshold.
  spec sinking_speed = -old @balloon.climb
  claim if has_landed_adrift(old self, self) and sinking_speed >= 25 { has_fallen(old self, self) }
  claim if has_fallen(old self, self) { has_landed_adrift(old self, self) and sinking_speed >= 18 }
  claim if has_fallen(old self, self) { @balloon.collapsed_for == 5 * ticks_per_second }
  claim if is_daytime and old @balloon.collapsed_for > 0 {
    @balloon.collapsed_for == old @balloon.collapsed_for - 1
      and @balloon.basket == old @balloon.basket
  }

  // No letter is lost, copied or rewritten, and one that's been delivered never changes again.
  claim @mail.letters.size == old @mail.letters.size
  claim every i, was in old @mail.letters {
    is_same_letter(was, @mail.letters[i]) and (if was.is_delivered() { @mail.letters[i] == was })
  }

  // A letter leaves its sender only for the bag, and only with the anchor holding on that hilltop.
  claim every i, was in old @mail.letters {
    if was.stage == :waiting and @mail.letters[i].stage != :waiting {
      @mail.letters[i].stage == :carried and is_anchored_on(self, was.from)
    }
  }

  // An express letter's due time is set when it's collected, and never changes.
  claim every i, was in old @mail.letters {
    if was.stage == :waiting and @mail.letters[i].stage != :waiting {
      is_due_from(@mail.letters[i], @tick)
    } else {
      @mail.letters[i].due == was.due
    }
  }

  // A letter scores once, as it's delivered: 3 if it's express and the clock isn't past its due
  // minute, and otherwise 1. So no point that's been earned is ever taken away.
  claim every i, was in old @mail.letters {
    worth(@mail.letters[i])
      == if was.is_delivered() or not @mail.letters[i].is_delivered() {
        worth(was)
      } else if was.is_express and was.due is some(due) and @tick / 10 <= due {
        3
      } else {
        1
      }
  }

  // No letter is already late when it's collected, or due after the day has ended.
  claim every i, was in old @mail.letters {
    if was.due is none and @mail.letters[i].due is some(due) { @tick <= 10 * due <= sunset }
  }

  // A letter leaves the bag only by being delivered, and is marked with that village and time.
  claim every i, was in old @mail.letters {
    if was.stage == :carried and @mail.letters[i].stage != :carried {
      @mail.letters[i].stage == :delivered(was.to, @tick)
    }
  }

  // A letter is delivered only from the bag, and only with the anchor holding on its own hilltop.
  claim every i, was in old @mail.letters {
    if @mail.letters[i].is_delivered() and not was.is_delivered() {
      was.stage == :carried and is_anchored_on(self, was.to)
    }
  }

  // No letter is left waiting while the balloon is anchored at its sender's village.
  claim every i, was in old @mail.letters {
    if is_daytime and was.stage == :waiting and is_anchored_on(self, was.from) {
      @mail.letters[i].stage == :carried
    }
  }

  // No letter stays in the bag while the balloon is anchored at its village.
  claim every i, was in old @mail.letters {
    if is_daytime and was.stage == :carried and is_anchored_on(self, was.to) {
      @mail.letters[i].is_delivered()
    }
  }

  // Each cold landing goes into the hops once, at the place where it happened, and stays there.
  claim if has_fallen(old self, self) {
    cold_landings(@logbook) == cold_landings(old @logbook) + [@balloon.basket]
  } else {
    cold_landings(@logbook) == cold_landings(old @logbook)
  }

  // The postcard says that a player with no hops never left home. Anchoring on any other hilltop
  // leaves a hop for good, and a day with none ends at anchor at home.
  claim every village: Village {
    if is_daytime and village != home and is_anchored_on(self, village) {
      not @logbook.finished.is_empty()
    }
  }

  claim @logbook.finished.size >= old @logbook.finished.size
  claim if is_daytime and @tick == sunset and @logbook.hops().is_empty() {
    is_anchored_on(self, home)
  }

  if @is_over() { return }
  @balloon.step(@world, @tick, is_holding)
  @tick += 1

  village = @anchored_at()
  delivered_before = @mail.delivered_count()
  if village is some(here) { @mail.call_at(here, @tick) }
  @logbook.record(@tick, @balloon, village, @mail.delivered_count() - delivered_before)
}
