import ./pilots { Pilot }
import ./sun { Tick }

test "the forecast comes true for a player who lets go" (seed: u16, pilot: Pilot, start: Tick) {
  var today = Day.generate(seed)
  while today.tick < start { today.step(pilot.holds(today)) }
  forecast = marks(today)
  for mark in forecast {
    for _ in 0..10 { today.step(false) }
    expect today.balloon.basket == mark.at
    expect (mark.outlook == :collapse) == (today.balloon.collapsed_for > 0)
    if mark.outlook != :collapse { expect (mark.outlook == :sun) == today.is_sunlit() }
  }

  expect forecast.size == 28 or start > sunset - 280 or today.balloon.collapsed_for > 0
}
