import ./company { Department, Person }
import ./fixtures { company_of, january }
import ./schedule { Schedule }

fn shop() -> Company {
  departments = [
    Department { name: "Buying" },
    Department { name: "Food", parent: 0 },
    Department { name: "Tools", parent: 0 },
    Department { name: "Sales" },
  ]
  off_monday = Schedule { days_off: [1] }
  people = [
    Person { name: "William Ash", teams: [1, 2], schedule: off_monday, stand_in: 3 },
    Person { name: "Bill Birch", teams: [2] },
    Person { name: "Bill Cedar", teams: [3], schedule: off_monday },
    Person { name: "Dora Elm", teams: [3] },
  ]
  company_of(people, departments: departments)
}

fn bills() -> Listing { Directory(shop()).look_up("bill", january(4)) }

test "narrowing keeps the order, and a stand-in may come from outside the search and the branch" {
  rows = bills().narrow(shop(), Filters { branch: 0 })
  expect rows.map(row => (row.found.id, row.chain.contact())) == [(1, 1), (0, 3)]
}

test "a count follows the search and both filters" {
  expect bills().count(shop(), Filters {}) == 3
  expect bills().count(shop(), Filters { branch: 0 }) == 2
  expect bills().count(shop(), Filters { status: :uncovered }) == 1
  expect bills().count(shop(), Filters { branch: 0, status: :uncovered }) == 0
}
