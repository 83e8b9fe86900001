// What the tests of the rules share.
import time { Date }

// January 4 is a Monday.
pub fn january(day: Int) -> Date { Date.of(2027, 1, day) else panic("January has no day {day}") }
