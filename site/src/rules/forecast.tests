import ./pilots { Masher, Pilot, fly_by_clock }
import ./sun { clock_time }

test "the forecast comes true for a player who lets go" (seed: u16, pilot: Pilot, start: Tick) {
  var today = Day.generate(seed)
  while today.tick < start { today.step(pilot.holds(today)) }
  forecast = marks(today)
  for mark in forecast {
    for _ in 0..10 { today.step(false) }
    expect today.balloon.basket == mark.at
    expect (mark.outlook == :collapse) == (today.balloon.collapsed_for > 0)
    if mark.outlook != :collapse { expect (mark.outlook == :sun) == today.is_sunlit() }
  }

  expect forecast.size == 28 or start > sunset - 280 or today.balloon.collapsed_for > 0
}

// What becomes of a player who lets go, noted four times a second for seven seconds, or until a
// fall or the sunset.
fn marks_lived(take today: Day) -> List<Mark> {
  var lived = List<Mark>()
  for ticks in 1..=280 {
    if today.is_over() or today.balloon.collapsed_for > 0 { break }
    today.step(false)
    at = today.balloon.basket
    if today.balloon.collapsed_for > 0 {
      lived.push(Mark { at, outlook: :collapse })
    } else if ticks % 10 == 0 {
      lived.push(Mark { at, outlook: if today.is_sunlit() { :sun } else { :shade } })
    }
  }

  lived
}

test "the forecast is just what letting go brings, whatever was pressed before" (
  seed: u16,
  presses_seed: u16,
) {
  var today = Day.generate(seed), masher = Masher(presses_seed)
  while not today.is_over() {
    masher.play_a_while(edit today)
    expect marks(today) == marks_lived(today)
  }
}

test "the forecast ends in a cross up to a fall, and is empty while the balloon lies there" {
  var today = Day.generate(1), last_marks = List<Mark?>()
  for _ in 0..680 { today.step(true) }
  while today.balloon.collapsed_for == 0 and not today.is_over() {
    last_marks.push(marks(today).last())
    today.step(false)
  }

  cross = Mark { at: today.balloon.basket, outlook: :collapse }
  expect last_marks.size > ticks_per_mark and last_marks.all(mark => mark == cross)
  expect marks(today) == []
}

test "on day 8, the shadows over Applegarth end at 7:49, at 8:52 and not before sunset" {
  ends = ["7:30", "8:30", "18:40"].map(time => shadow_end(fly_by_clock(8, "", until: time)))
  expect ends[..2].map(tick => clock_time(tick)) == ["7:49", "8:52"] and ends[2] == sunset
}

test "a shadow ends just when it was said to, wherever the anchor holds" (
  seed: u16,
  presses_seed: u16,
) {
  var today = Day.generate(seed), masher = Masher(presses_seed)
  while not today.is_over() {
    masher.play_a_while(edit today)
    if today.balloon.grip is none { continue }
    promised = shadow_end(today)
    while not today.is_sunlit() and not today.is_over() { today.step(true) }
    expect today.tick == promised
  }
}

test "the answer that’s kept from tick to tick is never stale" (seed: u16, presses_seed: u16) {
  var today = Day.generate(seed), masher = Masher(presses_seed)
  var kept = wait_for_sun(today)
  while not today.is_over() {
    today.step(masher.holds())
    kept = wait_for_sun(today, a_tick_ago: kept)
    expect (kept is none) == (today.balloon.grip is none or today.is_sunlit())
    if kept is some(end) and today.tick % 23 == 0 { expect end == shadow_end(today) }
  }
}
