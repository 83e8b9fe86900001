import ./company { Department, Person }
import ./fixtures { company_of, plain_words }

// The weakest matches come first, so that leaving them unsorted fails.
const people: List<Person> = [
  Person { name: "Jill Smith" },
  Person { name: "Omar Haddad", duties: ["billing"], teams: [0] },
  Person { name: "Billur Kaya" },
  Person { name: "William Smith", teams: [0] },
  Person { name: "Bill Smyth", teams: [0] },
  Person { name: "Bill Smithson" },
  Person { name: "Bill Smith" },
  Person { name: "Zoë Núñez" },
]

fn found(typed: Str) -> List<Text> {
  staff = company_of(people, departments: [Department { name: "Purchasing" }])
  matches = search(
    List.filled_by(people.size, id => Keywords(staff, id)),
    guessing.guesses(plain_words(typed)),
  )
  matches.map(it => "{people[it.id].name}: {it.tier().name}")
}

test "an exact name comes before a nickname, a fragment, a duty and a near spelling" {
  expect found("bill") == [
    "Bill Smyth: exact", "Bill Smithson: exact", "Bill Smith: exact", "William Smith: nickname",
    "Billur Kaya: part_of_name", "Omar Haddad: work", "Jill Smith: near",
  ]
}

test "with no name typed, someone's own work comes before their team's, and a slip comes last" {
  staff = [
    Person { name: "Ann", duties: ["drill"] },
    Person { name: "Bo", teams: [0] },
    Person { name: "Cy", duties: ["krill"] },
    Person { name: "Di", teams: [0] },
  ]
  feed = company_of(staff, departments: [Department { name: "Krill" }])
  expect search(List.filled_by(staff.size, id => Keywords(feed, id)), [[["krill"]]])
      .map(it => it.id)
    == [2, 1, 3, 0]
}

test "a whole name comes first, in either order" {
  expect found(each("Bill Smith", "smith, bill")) == [
    "Bill Smith: exact", "Bill Smithson: exact", "William Smith: partly_exact",
    "Jill Smith: partly_exact", "Bill Smyth: partly_exact",
  ]
}

test "a team narrows a name, even if it's misspelled" {
  expect found(each("bill purchasing", "purchsing bill"))[..2]
    == ["Bill Smyth: exact", "William Smith: nickname"]
  expect found("bill purchasing").size == 3
}

expect found(each("zoe nunez", "NÚÑEZ ZOË", "zoé")) == ["Zoë Núñez: exact"]
expect found("bill zebra").is_empty()
expect found("").size == people.size
