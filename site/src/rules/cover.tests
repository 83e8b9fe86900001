import ./company { Handover, Person }
import ./fixtures { company_of, january }
import ./schedule { Leave, Schedule }

const monday = january(4)

fn away(stand_in: PersonId?) -> Person {
  Person { name: "Away", schedule: Schedule { days_off: [1] }, stand_in }
}

fn at_work(stand_in: PersonId?) -> Person { Person { name: "In", stand_in } }

fn from_first(people: [Person]) -> Chain { follow(company_of(people), 0, monday) }

test "someone who is in needs no stand-in" {
  chain = from_first([at_work(1), at_work(0)])
  expect chain == Chain { away: [], ending: :reached(0) } and chain.status() == :present
}

test "the chain stops at the first person who is in" {
  chain = from_first([away(2), at_work(3), away(1), at_work(none)])
  expect chain == Chain { away: [0, 2], ending: :reached(1) } and chain.status() == :covered
}

test "two people can cover for each other, until both are away" {
  expect from_first([away(1), at_work(0)]).contact() == 1
  expect from_first([away(1), away(0)]) == Chain { away: [0, 1], ending: :circle(0) }
}

test "a chain can run into a circle that it didn't start in" {
  chain = from_first([away(1), away(2), away(1), at_work(0)])
  expect chain == Chain { away: [0, 1, 2], ending: :circle(1) } and chain.status() == :uncovered
}

test "standing in for yourself is a circle" {
  expect from_first([away(0)]) == Chain { away: [0], ending: :circle(0) }
}

test "a chain that just stops has no cover" {
  chain = from_first([away(1), away(none)])
  expect chain == Chain { away: [0, 1], ending: :dead_end } and chain.status() == :uncovered
}

// Away all through January, with a handover from the 11th to the 12th.
fn handing_over(own: PersonId?, stand_in: PersonId?) -> Person {
  Person {
    name: "Handing over",
    schedule: Schedule {
      leave: [Leave { reason: :holiday, first: january(1), last: january(31) }],
    },
    stand_in: own,
    handovers: [Handover { first: january(11), last: january(12), stand_in }],
  }
}

test "a handover takes the place of someone's own stand-in, on just its days" {
  staff = company_of([handing_over(1, 2), at_work(none), at_work(none)])
  expect [10, 11, 12, 13].filter_map(day => follow(staff, 0, january(day)).contact())
    == [1, 2, 2, 1]
}

test "a handover turns a chain that passes through, which goes on if the stand-in is away" {
  staff = company_of([away(1), handing_over(none, 2), away(3), at_work(none)])
  expect follow(staff, 0, january(11)) == Chain { away: [0, 1, 2], ending: :reached(3) }
}

test "a handover can close a circle, or lead to nobody" {
  circle = company_of([handing_over(2, 1), away(0), at_work(none)])
  expect follow(circle, 0, january(11)) == Chain { away: [0, 1], ending: :circle(0) }
  nobody = company_of([handing_over(1, none), at_work(none)])
  expect follow(nobody, 0, january(11)) == Chain { away: [0], ending: :dead_end }
}

test "the first one back may be further along the chain" {
  away_longer = Person { ..away(1), schedule: Schedule { days_off: [1, 2] } }
  staff = company_of([away_longer, away(2), away(0)])
  expect next_contact(staff, 0, monday) == some((1, january(5)))
}

test "someone who is never back isn't the first one back" {
  gone = Person { ..away(1), schedule: Schedule { days_off: [1, 2, 3, 4, 5, 6, 7] } }
  staff = company_of([gone, away(0)])
  expect next_contact(staff, 0, monday) == some((1, january(5)))

  nobody = company_of([gone, gone])
  expect next_contact(nobody, 0, monday) is none
}

test "of two who are back together, the one to try is the earlier in the chain" {
  expect next_contact(company_of([away(1), away(0)]), 1, monday) == some((1, january(5)))
}

test "the one to try may be outside the chain, once a handover begins" {
  staff = company_of([handing_over(none, 1), at_work(none)])
  expect next_contact(staff, 0, monday) == some((1, january(11)))
}

test "someone who is back after their handover has ended isn't the one to try" {
  off_until_wednesday = Person { ..away(none), schedule: Schedule { days_off: [1, 2] } }
  staff = company_of([handing_over(none, 1), off_until_wednesday])
  expect next_contact(staff, 0, january(11)) == some((0, Date { year: 2027, month: 2, day: 1 }))
}
