import ./company { Department, DepartmentId, Person }
import ./fixtures { company_of, january }
import ./schedule { Schedule, Weekday }

const departments: List<Department> = [
  Department { name: "Zoo" },
  Department { name: "Birds", parent: 0 },
  Department { name: "Fish", parent: 0 },
  Department { name: "Shop" },
]

fn colleague(team: DepartmentId, days_off: [Weekday] = [], stand_in: PersonId? = none) -> Person {
  Person { name: "Colleague", teams: [team], schedule: Schedule { days_off }, stand_in }
}

// The offers for someone in Birds who is away from Monday to Wednesday. The others count from 1.
fn offers_among(others: [Person]) -> List<Offer> {
  plan = Plan { person: "me", first: january(4), last: january(6), purpose: :leave }
  best(company_of([colleague(1)] + others, departments), 0, plan)
}

test "nobody is offered from another branch, or who is away on all of the days" {
  expect offers_among([colleague(3), colleague(1, days_off: [1, 2, 3], stand_in: 1)]).is_empty()
}

test "a deeper department comes first, however many days that leaves with no cover" {
  expect offers_among([colleague(2), colleague(1, days_off: [1, 2], stand_in: 0)]) == [
    Offer { id: 2, depth: 1, days_uncovered: 2, days_in: 1 },
    Offer { id: 1, depth: 0, days_uncovered: 0, days_in: 3 },
  ]
}

test "three equally deep offers go by days with no cover, days at work and the company's order" {
  patchy = colleague(1, days_off: [1])
  backed_up = colleague(1, days_off: [1, 2], stand_in: 3)
  expect offers_among([patchy, backed_up, colleague(1), colleague(1)]).map(it => it.id) == [3, 4, 2]
}
