// When someone is at work, and why they aren't.
import time { Date }

pub table Reason | label: Str {
  holiday        | "On holiday"
  parental       | "On parental leave"
  training       | "On a course"
  fieldwork      | "On fieldwork"
  leave          | "On leave"
  marked         | "Marked as away"
  day_off        | "Day off"
}

const days_between_repeats = 56

// Both the first day and the last are spent away. Leave that repeats does so earlier and later.
pub data Leave { reason: Reason, first: Date, last: Date, repeats: Bool = false }

// Turn 0 has the leave's own dates, turn 1 is its next repeat, and turn -1 is the one before it.
pub spec fn Leave.turn_includes(self, turn: Int, day: Date) -> Bool {
  @first.day_number() + 56 * turn <= day.day_number() <= @last.day_number() + 56 * turn
}

pub fn Leave.includes(self, day: Date) -> Bool {
  claim if not @repeats { result == (@first <= day <= @last) }
  claim if @repeats {
    result == any turn: Int { @turn_includes(turn, day) }
  }

  if not @repeats { return @first <= day <= @last }
  days_gone = time.days_between(@first, day)
  is_included = days_gone.floor_mod(days_between_repeats) <= time.days_between(@first, @last)
  prove is_included == @turn_includes(days_gone.floor_div(days_between_repeats), day)
  is_included
}

// Monday is 1 and Sunday is 7, as in `Date.weekday`.
pub type Weekday = Int where 1 <= it <= 7

// Leave may overlap. On such a day, whichever comes first in the list gives the reason.
pub data Schedule { leave: List<Leave> = [], days_off: List<Weekday> = [] }

// Its reason is only given on days that have no other leave.
pub fn Schedule.add_leave(edit self, leave: Leave) { @leave.push(leave) }

// Its reason is given over any other.
pub fn Schedule.add_overriding_leave(edit self, leave: Leave) { @leave.insert(0, leave) }

// Returns none on a working day. Leave is a better explanation than a day off that falls in it.
pub fn Schedule.absence(self, day: Date) -> Reason? {
  if @leave.first_where(it => it.includes(day)) is some(leave) { return leave.reason }
  if @days_off.any(weekday => weekday == day.weekday()) { :day_off } else { none }
}

pub fn Schedule.is_away(self, day: Date) -> Bool {
  spec is_on_leave = any leave in @leave { leave.includes(day) }
  spec is_day_off = any weekday in @days_off { weekday == day.weekday() }
  claim result == (is_on_leave or is_day_off)

  @absence(day) is not none
}

const weekdays: List<Weekday> = [1, 2, 3, 4, 5, 6, 7]
pub const last_date = Date { year: 9999, month: 12, day: 31 }

// Returns the first working day after `day`, or none if there will never be one.
pub fn Schedule.next_day_in(self, day: Date) -> Date? {
  claim terminates
  claim if result is some(back) { day < back and not @is_away(back) }

  // No working day is passed over, so the answer is only none if every later day is spent away.
  claim every later: Date {
    if day < later and not @is_away(later) { result is some(back) and back <= later }
  }

  if weekdays.all(weekday => @days_off.has(weekday)) { return none }
  var next = try day.plus_days(1)
  while @is_away(next) {
    invariant every between: Date {
      if day.day_number() < between.day_number() < next.day_number() { @is_away(between) }
    }

    decreases last_date.day_number() - next.day_number()

    next = try next.plus_days(1)
  }

  next
}
