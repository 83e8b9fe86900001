import ./fixtures { january }

const booked = Plan { person: "ann", first: january(8), last: january(12), purpose: :course }

fn draft(first: Int, last: Int) -> Draft {
  Draft { person: "ann", first: january(first), last: january(last) }
}

test "a plan needs both dates, in order, and may be a single day" {
  expect Draft { ..draft(4, 5), first: none }.judge([]) == :refused(:no_first_day)
  expect Draft { ..draft(4, 5), last: none }.judge([]) == :refused(:no_last_day)
  expect draft(5, 4).judge([]) == :refused(:backwards)
  expect draft(4, 4).judge([]) is :accepted(plan) and plan.days() == [january(4)]
}

test "a plan has at most 366 days, counting both ends" {
  expect Draft { ..draft(1, 1), last: january(1).plus_days(365) }.judge([]) is :accepted(_)
  expect Draft { ..draft(1, 1), last: january(1).plus_days(366) }.judge([])
    == :refused(:too_long(367))
}

test "someone's plans may touch, but not share a day" {
  (first, last) = each((4, 8), (12, 15), (9, 10), (1, 31), (8, 12))
  expect draft(first, last).judge([booked]) == :refused(:clash(booked))
  expect draft(4, 7).judge([booked]) is :accepted(_)
  expect draft(13, 15).judge([booked]) is :accepted(_)
  expect Draft { ..draft(first, last), person: "bo" }.judge([booked]) is :accepted(_)
}

test "an edit can clash with another plan, but not with itself" {
  later = Plan { ..booked, first: january(20), last: january(21) }
  expect Draft { ..draft(9, 19), replaces: booked }.judge([booked, later]) is :accepted(_)
  expect Draft { ..draft(9, 20), replaces: booked }.judge([booked, later])
    == :refused(:clash(later))
}

test "each reason in the form has its own words on the page" {
  expect Purpose.all.map(it => "{it.label}: {it.reason.label}") == [
    "Holiday: On holiday",
    "Course: On a course",
    "Fieldwork: On fieldwork",
    "Parental leave: On parental leave",
    "Leave: On leave",
  ]
}
