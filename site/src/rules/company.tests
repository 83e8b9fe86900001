import ./fixtures { january }

test "a company's links have to lead somewhere" {
  top = Department { name: "Top" }
  expect Company.of([top], [Person { name: "Ann", teams: [0], stand_in: 0 }]) is not none
  expect Company.of([top], [Person { name: "Ann", teams: [1] }]) is none
  expect Company.of([top], [Person { name: "Ann", stand_in: 1 }]) is none

  handover = Handover { first: january(4), last: january(5), stand_in: 1 }
  expect Company.of([top], [Person { name: "Ann", handovers: [handover] }]) is none

  expect Company.of([Department { ..top, head: 0 }], [Person { name: "Ann" }]) is not none
  expect Company.of([Department { ..top, head: 1 }], [Person { name: "Ann" }]) is none
}

test "a department can't be inside itself" {
  expect Company.of([Department { name: "Loop", parent: 0 }], []) is none
}
