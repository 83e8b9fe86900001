import ./company { Department, Person }
import ./fixtures { company_of, january }
import ./schedule { Schedule }

const monday = january(4)

const buying = 0
const tools = 2
const sales = 3
const headless = 4

fn away(teams: List<DepartmentId>, stand_in: PersonId? = none) -> Person {
  Person { name: "Away", teams, schedule: Schedule { days_off: [1] }, stand_in }
}

const at_work = Person { name: "In", teams: [buying] }

// The second person heads Buying, and the third heads Sales.
fn refer_first(people: [Person], day: Date = monday) -> Referral? {
  departments = [
    Department { name: "Buying", head: 1 },
    Department { name: "Supplies", parent: buying },
    Department { name: "Tools", parent: 1 },
    Department { name: "Sales", head: 2 },
    Department { name: "Headless" },
  ]
  refer(company_of(people, departments: departments), 0, day)
}

test "a call goes to the head of the top department, from a circle or a dead end" {
  person = away([each(buying, tools)], stand_in: each(0, 3))
  expect refer_first([person, at_work, at_work, away([])])
    == Referral { department: buying, head: 1, contact: 1 }
}

test "someone in several teams goes by the first" {
  expect refer_first([away([tools, sales]), at_work, at_work])?.head == 1
  expect refer_first([away([sales, tools]), at_work, at_work])?.head == 2
}

test "someone who is in or covered isn't referred" {
  expect refer_first([away([tools]), at_work, at_work], day: january(5)) is none
  expect refer_first([away([tools], stand_in: 2), at_work, at_work]) is none
}

test "someone with no team, or whose first team has no head, isn't referred" {
  expect refer_first([away([]), at_work, at_work]) is none
  expect refer_first([away([headless, tools]), at_work, at_work]) is none
}

test "a head who is away passes the call along their own chain" {
  people = [away([tools]), away([], stand_in: 3), at_work, away([], stand_in: 4), at_work]
  expect refer_first(people) == Referral { department: buying, head: 1, contact: 4 }
}

test "a head with no cover leaves nobody to call, even if a second team's head is in" {
  expect refer_first([away([tools, sales]), away([], stand_in: 0), at_work])
    == Referral { department: buying, head: 1, contact: none }
}

test "a head with no cover isn't the one to call about themselves" {
  staff = company_of([away([0])], departments: [Department { name: "Buying", head: 0 }])
  expect refer(staff, 0, monday) == Referral { department: 0, head: 0, contact: none }
}
