// Lays out the days of the week above the list, and of the calendar in a profile.
import time { Date }

// Cuts the calendar into periods of `length` days, one of which begins at `origin`, and returns the
// one that has `day`. So choosing another day in a period doesn't shift it.
pub fn period_with(day: Date, origin: Date, length: Size) -> List<Date> {
  require length > 0

  place = time.days_between(origin, day).floor_mod(length)
  List.filled_by(length, i => i - place).filter_map(offset => day.plus_days(offset))
}
