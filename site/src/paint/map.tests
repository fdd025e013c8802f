import ../rules/pilots { Masher, fly_by_clock }

// A number reaches up to 30 m to each side and 22 m up and down. The balloon reaches 34 m to each
// side, and from 5 m below the basket to 100 m above it. A panel is 640 m high.
fn expect_clear_numbers(day: Day) {
  (across, up) = (meters(day.balloon.basket.x), meters(day.balloon.basket.y))
  for hop in day.logbook.hops() {
    (x, y) = number_place(hop, day.balloon.basket)
    expect (x - across).abs() > 64.0 or y - 22.0 > up + 100.0 or y + 22.0 < up - 5.0
    expect y + 22.0 < 640.0
  }
}

test "the number of a very short hop isn’t behind the balloon" {
  day = fly_by_clock(1, "8:08 8:16")
  expect day.logbook.hops().size == 1
  expect_clear_numbers(day)
}

test "no number is behind the balloon or off the map, whatever is pressed" (
  seed: u16,
  presses_seed: u16,
) {
  var day = Day.generate(seed), masher = Masher(presses_seed)
  while not day.is_over() {
    masher.play_a_while(edit day)
    expect_clear_numbers(day)
  }
}
