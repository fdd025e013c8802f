// The time of day, and where it puts the sun.
import ./land { Point }

pub const ticks_per_second = 40
const ticks_per_minute = 10
const ticks_per_hour = 60 * ticks_per_minute

// The day runs from 7:00 to 19:00, which takes three minutes to play.
const first_hour = 7
pub const noon = 5 * ticks_per_hour
const evening = 10 * ticks_per_hour
pub const sunset = 12 * ticks_per_hour

pub type Tick = Int where 0 <= it <= sunset

// A time as the clock shows it, counted from 7:00.
pub const last_minute = sunset / ticks_per_minute
pub type Minute = Int where 0 <= it <= last_minute

pub fn minute_at(tick: Tick) -> Minute { tick / ticks_per_minute }

pub fn minute_text(minute: Minute) -> Text {
  "{first_hour + minute / 60}:{(minute % 60).zero_pad(2)}"
}

pub fn clock_time(tick: Tick) -> Text { minute_text(minute_at(tick)) }

// A slant says how far downwind a line to the sun runs while it climbs by this much.
pub const slant_scale = 10_000

// The sun starts downwind, crosses overhead at noon, and sinks ever faster in the evening.
pub fn slant_at(tick: Tick) -> Int {
  lateness = max(tick - evening, 0)
  (noon - tick) * 7 / 2 - lateness * lateness / 50
}

// The line from a point to the sun. The sun is so far away that all such lines are parallel.
pub data SunLine { from: Point, slant: Int }

expect [0, 95, noon, sunset].map(tick => clock_time(tick)) == ["7:00", "7:09", "12:00", "19:00"]
expect [0, noon, sunset].map(tick => slant_at(tick)) == [10_500, 0, -43_500]
