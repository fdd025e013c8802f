// What every tick keeps to. There's a function here for each rule that README.md calls proved of
// every tick, under the same name and in the same order, so SPEC.md's three come first. `Day.step`
// claims them all.
//
// The figures are bare on purpose. A rule that used the game's own `rope_length` or `minute_at`
// would change along with a slip in one, and still be proved. So here 125 m is the whole rope, 10
// ticks are a minute, and a warmth of 1000 is 1%. Speeds are in centimeters a tick, so 25 is 10 m a
// second.
import ./balloon { has_landed, is_above_ground, is_fairly_anchored, sees_sun }
import ./clouds { Layer }
import ./day { Day }
import ./land { Point, is_between_flags, is_near_miss, meter }
import ./logbook { cold_landings, deliveries }
import ./mail { Letter, Stage, is_due_from, worth }
import ./sun { sunset, ticks_per_second }
import ./village { Village, home }

// A day before and after one tick, and whether the button was down for it.
pub spec data Step { was: Day, now: Day, is_holding: Bool }

pub spec fn Step.new(was: Day, now: Day, is_holding: Bool) -> Step { Step { was, now, is_holding } }

// The balloon warms only when its line to the sun is clear.
pub spec fn Step.warms_only_in_sunshine(self) -> Bool {
  (was, now) = (@was.balloon, @now.balloon)
  is_line_clear = sees_sun(was, @was.world, @was.tick)
  is_standing = was.collapsed_for == 0 and now.collapsed_for == 0

  needs_sun = if now.warmth > was.warmth or now.basket.y > was.basket.y { is_line_clear }
  sun_warms = if @is_daytime() and is_line_clear and is_standing and was.warmth < 99_800 {
    now.warmth > was.warmth
  }

  shade_cools = if @is_daytime() and not is_line_clear and was.warmth > 300 {
    now.warmth < was.warmth
  }

  stays_below_clouds = every layer: Layer { now.envelope().y < layer.base }

  needs_sun and sun_warms and shade_cools and stays_below_clouds
}

// The anchor holds only where its rope reaches the ground.
pub spec fn Step.anchors_only_within_reach(self) -> Bool {
  (was, now) = (@was.balloon, @now.balloon)
  is_in_reach = was.basket.y - @was.world.land.height_at(was.basket.x) <= @rope_paid_out()

  catches_no_sooner = if @place_caught() is not none { is_in_reach }
  never_slips = if @is_holding and was.grip is not none { now.grip == was.grip }
  obeys_button = if @is_holding {
    (if is_in_reach { now.grip is not none })
      and (if not @is_moved_by_villagers() { now.rope == @rope_paid_out() })
  } else {
    now.grip is none and now.rope <= max(was.rope - 6 * meter, 0)
  }

  is_fairly_anchored(now, @now.world.land)
    and catches_no_sooner
    and never_slips
    and (if @is_daytime() { obeys_button })
}

// Each letter is delivered once, and only at its own hilltop. It moves on as soon as the anchor
// holds at its sender's village, and then at its address, and in no other way.
pub spec fn Step.delivers_each_letter_once(self) -> Bool {
  @has_same_letter_count() and every i, was in @was.mail.letters {
    letter = @now.mail.letters[i]
    stage = if @is_daytime() and was.stage == :waiting and is_anchored_on(@now, was.from) {
      Stage.carried
    } else if @is_daytime() and was.stage == :carried and is_anchored_on(@now, was.to) {
      Stage.delivered(was.to, @now.tick)
    } else {
      was.stage
    }

    is_same_letter(was, letter) and letter.stage == stage
  }
}

// The villagers take a near miss to their flag.
pub spec fn Step.takes_near_miss_to_flag(self) -> Bool {
  grip = @place_caught() else return true
  (ground, below) = (@was.world.land, @was.balloon.basket.x)

  helps_within_reach = every flag_x: Int {
    if is_near_miss(ground, below, flag_x) {
      grip.x == if reaches(125 * meter, @was, flag_x) { flag_x } else { below }
    }
  }

  if not @is_moved_by_villagers() { return helps_within_reach }

  is_rope_enough = reaches(@rope_paid_out(), @was, grip.x)
  pulls_out_rope = @now.balloon.rope == if is_rope_enough { @rope_paid_out() } else { 125 * meter }

  // They never cost a player a hilltop, or move the anchor to anywhere but onto one.
  does_no_harm = (every village: Village { not is_between_flags(ground, village, below) })
    and (any village: Village { is_anchored_on(@now, village) })

  helps_within_reach and is_near_miss(ground, below, grip.x) and pulls_out_rope and does_no_harm
}

// An express letter's due time is set when it's collected, and never changes.
pub spec fn Step.sets_due_time_once(self) -> Bool {
  @has_same_letter_count() and every i, was in @was.mail.letters {
    letter = @now.mail.letters[i]
    is_collected = was.stage == :waiting and letter.stage != :waiting
    is_right = if is_collected { is_due_from(letter, @now.tick) } else { letter.due == was.due }

    // None is already late as it comes aboard, or due after the day has ended.
    is_fair = if was.due is none and letter.due is some(due) { @now.tick <= 10 * due <= sunset }

    is_right and is_fair
  }
}

// A letter scores once, as it's delivered. So no point that's been earned is ever taken away.
pub spec fn Step.scores_each_letter_once(self) -> Bool {
  @has_same_letter_count() and every i, was in @was.mail.letters {
    letter = @now.mail.letters[i]
    worth(letter)
      == if was.is_delivered() or not letter.is_delivered() {
        worth(was)
      } else if was.is_express and was.due is some(due) and @now.tick / 10 <= due {
        3
      } else {
        1
      }
  }
}

// A cold landing is a hard fall with no anchor holding. A tick can change the speed by a few
// centimeters, so the exact threshold is in Balloon.fly's claim.
pub spec fn Step.collapses_only_from_hard_fall(self) -> Bool {
  (was, now) = (@was.balloon, @now.balloon)
  has_landed_adrift = now.grip is none and has_landed(was, now, @now.world.land)
  sinking_speed = -was.climb

  is_always_hard = if has_landed_adrift and sinking_speed >= 25 { @has_fallen() }
  is_never_soft = if @has_fallen() { has_landed_adrift and sinking_speed >= 18 }
  costs_five_seconds = if @has_fallen() { now.collapsed_for == 5 * ticks_per_second }
  lies_still = if @is_daytime() and was.collapsed_for > 0 {
    now.collapsed_for == was.collapsed_for - 1 and now.basket == was.basket
  }

  lies_cold = if now.collapsed_for > 0 { now.warmth == 0 }

  is_always_hard and is_never_soft and costs_five_seconds and lies_still and lies_cold
}

// Every cold landing is in exactly one hop.
pub spec fn Step.logs_each_cold_landing_once(self) -> Bool {
  if @has_fallen() {
    cold_landings(@now.logbook) == cold_landings(@was.logbook) + [@now.balloon.basket]
  } else {
    cold_landings(@now.logbook) == cold_landings(@was.logbook)
  }
}

// The hops' deliveries add up to the number of letters delivered.
pub spec fn Step.logs_every_delivery(self) -> Bool {
  deliveries(@now.logbook) == @now.mail.delivered_count()
}

// A day with no hops never left Applegarth.
pub spec fn Step.logs_leaving_home(self) -> Bool {
  logs_other_hilltops = every village: Village {
    if @is_daytime() and village != home and is_anchored_on(@now, village) {
      not @now.logbook.finished.is_empty()
    }
  }

  keeps_its_hops = @now.logbook.finished.size >= @was.logbook.finished.size
  ends_at_home = if @is_daytime() and @now.tick == sunset and @now.logbook.hops().is_empty() {
    is_anchored_on(@now, home)
  }

  logs_other_hilltops and keeps_its_hops and ends_at_home
}

// The basket never passes into a hill, and no hill or cloud is changed to let it by.
pub spec fn Step.stays_out_of_hills(self) -> Bool {
  is_above_ground(@now.balloon, @now.world.land) and identical(@now.world, @was.world)
}

// Nothing changes after sunset.
pub spec fn Step.stops_at_sunset(self) -> Bool {
  if @is_daytime() { @now.tick == @was.tick + 1 } else { identical(@now, @was) }
}

// The rest are the words that the rules share.

spec fn Step.is_daytime(self) -> Bool { @was.tick < sunset }

// How much rope a hold has let out by the end of the tick, with no help from the villagers.
spec fn Step.rope_paid_out(self) -> Int { min(@was.balloon.rope + 6 * meter, 125 * meter) }

// Where the anchor holds, if it catches on this tick.
spec fn Step.place_caught(self) -> Point? {
  if @was.balloon.grip is none { @now.balloon.grip } else { none }
}

// Whether it catches anywhere but straight below the basket.
spec fn Step.is_moved_by_villagers(self) -> Bool {
  @place_caught() is some(grip) and grip.x != @was.balloon.basket.x
}

spec fn Step.has_same_letter_count(self) -> Bool {
  @now.mail.letters.size == @was.mail.letters.size
}

spec fn Step.has_fallen(self) -> Bool {
  @was.balloon.collapsed_for == 0 and @now.balloon.collapsed_for > 0
}

pub spec fn is_anchored_on(day: Day, village: Village) -> Bool {
  day.balloon.grip is some(grip) and is_between_flags(day.world.land, village, grip.x)
}

// Whether this much rope reaches the ground at x from the basket.
spec fn reaches(rope: Int, day: Day, x: Int) -> Bool {
  (across, up) = (day.balloon.basket.x - x, day.balloon.basket.y - day.world.land.height_at(x))
  across * across + up * up <= rope * rope
}

pub spec fn is_same_letter(was: Letter, letter: Letter) -> Bool {
  letter == Letter { ..was, stage: letter.stage, due: letter.due }
}
