// Helpers that the tests share.
import time { Date }

// Day 1 is 2026-09-01.
pub fn day(number: Int) -> Date {
  Date { year: 2026, month: 8, day: 31 }.plus_days(number) else panic("a test's day is a date")
}
