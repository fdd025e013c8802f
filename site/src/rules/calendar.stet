// Days are numbered, and a number stands for the same hills, weather and letters for everyone.
import time

const last_number = 999_999
pub type DayNumber = Int where 1 <= it <= last_number

// Day 1 was the first of January 2027, which is this many days after that of 1970.
const first_day = 20_819

pub fn number_of(date: time.Date) -> DayNumber {
  (date.day_number() - first_day).floor_mod(last_number) + 1
}

pub fn after(number: DayNumber) -> DayNumber { number % last_number + 1 }

pub fn parse(text: Str?) -> DayNumber? { DayNumber.of(try (try text).to_int()) }

expect time.Date.of(2027, 1, 8).map(date => number_of(date)) == 8
expect after(8) == 9 and after(last_number) == 1
