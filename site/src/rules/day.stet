// One day's round. A Day can only change by `step`, so its claims hold whatever the page does.
import random
import ./balloon { Balloon, collapse_ticks, is_above_ground, is_fairly_anchored, is_under_ceiling }
import ./clouds { Layer }
import ./logbook { Logbook, deliveries }
import ./mail { Letter, Mail, is_due_from }
import ./promises { Step, is_anchored_on, is_same_letter }
import ./sun { Tick, sunset }
import ./village { Village, home }
import ./world { World }

// These claims hold between ticks, from the day's start. The rules in promises.stet build on them.
pub type Day {
  pub readonly world: World,
  pub readonly tick: Tick,
  pub readonly balloon: Balloon,
  pub readonly mail: Mail,
  pub readonly logbook: Logbook,
}
  // The anchor holds only where its rope reaches the ground.
  claim is_fairly_anchored(@balloon, @world.land)
  // The basket never passes into a hill.
  claim is_above_ground(@balloon, @world.land)
  // The balloon stays below every cloud, so one that's on its line is between it and the sun.
  claim is_under_ceiling(@balloon)
  claim every layer: Layer { @balloon.envelope().y < layer.base }
  // A collapsed balloon lies cold on the ground, so it can't fall again until it's been shaken out.
  claim if @balloon.collapsed_for > 0 {
    @balloon.collapsed_for <= collapse_ticks
      and @balloon.warmth == 0
      and @balloon.basket.y == @world.land.height_at(@balloon.basket.x)
  }
  // The village that a hop left has had its letters, so a stop or a shuffle there delivers nothing.
  claim every letter in @mail.letters {
    if letter.stage == :carried { letter.to != @logbook.current.from }
  }
  // The hops' deliveries add up to the number on the stamp.
  claim deliveries(@logbook) == @mail.delivered_count()
  // The first hop leaves from home.
  claim if @logbook.finished.is_empty() { @logbook.current.from == home }

pub fn Day.new(take world: World, take mail: Mail) -> Day {
  proved require every letter in mail.letters { letter.stage == :waiting }

  // A day starts at anchor at home, with no hops, and only that village's letters in the bag.
  claim result.tick == 0 and is_anchored_on(result, home) and result.logbook.hops().is_empty()
  claim every letter in result.mail.letters {
    letter.stage == if letter.from == home { :carried } else { :waiting }
  }

  // It has all the letters that it was given, as they were written.
  claim result.mail.letters.size == old mail.letters.size
  claim every i, was in old mail.letters { is_same_letter(was, result.mail.letters[i]) }

  // An express letter from home is collected at 7:00.
  claim every letter in result.mail.letters {
    if letter.from == home { is_due_from(letter, 0) }
  }

  balloon = Balloon.moored_at(world.land.summit(home))
  mail.call_at(home, 0)
  Day { world, tick: 0, balloon, mail, logbook: Logbook(home, balloon) }
}

pub fn Day.generate(seed: Int) -> Day {
  var rng = random.stream(seed, 1)
  Day(World.generate(seed), Mail.generate(edit rng, seed))
}

pub fn Day.is_over(self) -> Bool { @tick == sunset }

pub fn Day.is_sunlit(self) -> Bool { @world.is_sunlit(@balloon.envelope(), @tick) }

// The village on whose hilltop the anchor is holding.
pub fn Day.anchored_at(self) -> Village? { @world.land.village_at((try @balloon.grip).x) }

pub fn Day.step(edit self, is_holding: Bool) {
  // These are README.md's rules, and promises.stet spells each one out. SPEC.md's three are first.
  claim Step(old self, self, is_holding).warms_only_in_sunshine()
  claim Step(old self, self, is_holding).anchors_only_within_reach()
  claim Step(old self, self, is_holding).delivers_each_letter_once()

  claim Step(old self, self, is_holding).takes_near_miss_to_flag()
  claim Step(old self, self, is_holding).sets_due_time_once()
  claim Step(old self, self, is_holding).scores_each_letter_once()
  claim Step(old self, self, is_holding).collapses_only_from_hard_fall()
  claim Step(old self, self, is_holding).logs_each_cold_landing_once()
  claim Step(old self, self, is_holding).logs_every_delivery()
  claim Step(old self, self, is_holding).logs_leaving_home()
  claim Step(old self, self, is_holding).stays_out_of_hills()
  claim Step(old self, self, is_holding).stops_at_sunset()

  if @is_over() { return }
  @balloon.step(@world, @tick, is_holding)
  @tick += 1

  village = @anchored_at()
  delivered_before = @mail.delivered_count()
  if village is some(here) { @mail.call_at(here, @tick) }
  @logbook.record(@tick, @balloon, village, @mail.delivered_count() - delivered_before)
}
