import ./fixtures { january }

fn holiday(first: Int, last: Int) -> Leave {
  Leave { reason: :holiday, first: january(first), last: january(last) }
}

test "leave includes its first and last days" {
  schedule = Schedule { leave: [holiday(5, 7)] }
  expect [4, 5, 6, 7, 8].filter(day => schedule.is_away(january(day))) == [5, 6, 7]
}

fn days_away(schedule: Schedule, first: Date, last: Date) -> Text {
  first.through(last).filter(day => schedule.is_away(day)).map(day => "{day}").join(" ")
}

test "leave comes again every 56 days, earlier and later, but only if it repeats" {
  (first, last) = (Date { year: 2026, month: 10, day: 1 }, Date { year: 2027, month: 4, day: 1 })
  expect days_away(Schedule { leave: [holiday(5, 6)] }, first, last) == "2027-01-05 2027-01-06"
  expect days_away(Schedule { leave: [Leave { ..holiday(5, 6), repeats: true }] }, first, last)
    == "2026-11-10 2026-11-11 2027-01-05 2027-01-06 2027-03-02 2027-03-03"
}

test "the day back skips a repeat of other leave" {
  march = Date { year: 2027, month: 3, day: 2 }
  course = Leave { reason: :training, first: march, last: march, repeats: true }
  expect Schedule { leave: [holiday(1, 4), course] }.next_day_in(january(1)) == january(6)
}

test "a day off comes every week, and leave is the reason given when both apply" {
  schedule = Schedule { leave: [holiday(8, 9)], days_off: [6, 7] }
  expect schedule.absence(january(9)) == Reason.holiday
  expect schedule.absence(january(each(10, 16, 17))) == Reason.day_off
  expect schedule.absence(january(11)) is none
}

test "where leave overlaps, the reason is that of the earlier one added, unless one overrides" {
  var schedule = Schedule { leave: [holiday(5, 6)] }
  schedule.add_leave(Leave { ..holiday(6, 8), reason: :marked })
  schedule.add_overriding_leave(Leave { ..holiday(8, 9), reason: :training })
  expect [5, 6, 7, 8, 9].filter_map(day => schedule.absence(january(day)))
    == [Reason.holiday, :holiday, :marked, :training, :training]
}

test "the day back skips days off and further leave, in whatever order that's listed" {
  schedule = Schedule { leave: [holiday(11, 12), holiday(4, 8)], days_off: [6, 7] }
  expect schedule.next_day_in(january(5)) == january(13)
}

test "the day back is after the day that's asked about, even if that's a working day" {
  expect Schedule {}.next_day_in(january(4)) == january(5)
}

test "one working day a week is enough, even if a day off is listed twice" {
  expect Schedule { days_off: [1, 2, 3, 4, 5, 6, 6] }.next_day_in(january(4)) == january(10)
}

test "someone may never be back" {
  expect Schedule { days_off: [1, 2, 3, 4, 5, 6, 7] }.next_day_in(january(4)) is none
  expect Schedule {}.next_day_in(Date { year: 9999, month: 12, day: 31 }) is none
}
