// The calendar. A scene begins on Monday 1 March 2027.
import time { Date }
import server/scenarios { wait }

pub fn wait_days(count: Int) { wait(24h * count) }

pub fn march(day: Int) -> Date { Date.of(2027, 3, day) else panic("March has that day") }

pub fn april(day: Int) -> Date { Date.of(2027, 4, day) else panic("April has that day") }

pub fn may(day: Int) -> Date { Date.of(2027, 5, day) else panic("May has that day") }

pub fn june(day: Int) -> Date { Date.of(2027, 6, day) else panic("June has that day") }

// Day 0 is 1 January 2027.
pub fn day(number: Int) -> Date {
  Date.of(2027, 1, 1)?.plus_days(number) else panic("that's a date")
}
