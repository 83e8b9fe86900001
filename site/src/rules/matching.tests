import ./company { Department }
import ./fixtures { company_of }

fn keywords() -> Keywords {
  person = Person {
    name: "William O’Néill-Okafor",
    title: "Buyer",
    duties: ["frozen fish", "billing"],
    teams: [1],
  }

  departments = [Department { name: "Purchasing" }, Department { name: "Feed", parent: 0 }]
  Keywords(company_of([person], departments: departments), 0)
}

fn hit_for(term: Term) -> Text? {
  keywords().best_hit(term).map(hit => "{hit.fit.name} {hit.found}")
}

expect hit_for(["oneill"]) == "exact_name oneill"
expect hit_for(["oneillokafor"]) == "exact_name oneillokafor"
expect hit_for([each("bill", "will")]) == "nickname william"
expect hit_for([each("ok", "afor")]) == "part_of_name okafor"
expect hit_for(["frozen"]) == "own_work frozen"
expect hit_for(["purchasing"]) == "team purchasing"
expect hit_for(["fro"]) == "part_of_work frozen"
expect hit_for([each("purch", "purchs")]) == "part_of_team purchasing"
expect hit_for(["wiliam"]) == "near_name william"
expect hit_for(["purchsing"]) == "near_work purchasing"
expect hit_for([each("buys", "buying")]) == "part_of_work buyer"
expect hit_for(["prucha"]) == "near_work purchasing"
expect hit_for([each("af", "dish", "zebra")]) is none

test "the closest of several guesses counts, wherever it comes" {
  expect hit_for(["zebra", "bill", "okafor", "fish"]) == "exact_name okafor"
}

expect name_keys("Anne-Marie de Vries") == ["anne", "marie", "de", "vries", "annemarie", "devries"]

test "a last name has no nicknames" {
  found = Keywords(company_of([Person { name: "Robert Thomas" }]), 0)
  expect found.best_hit(["bob"]) is not none and found.best_hit(["tommy"]) is none
}

test "every name before the last has its nicknames" {
  found = Keywords(company_of([Person { name: "Robert William Ash" }]), 0)
  expect found.best_hit([each("bob", "bill")])?.fit == Fit.nickname
}

test "a fragment from inside a name needs three letters, and work only matches from its start" {
  expect hit_for(["kaf"]) == "part_of_name okafor"
  expect hit_for([each("ka", "ozen", "chas")]) is none
}

test "an ending only comes off if three letters are left" {
  expect hit_for(["fees"]) == "part_of_team feed"
  expect hit_for([each("bus", "fring")]) is none
}

test "a half-typed name may have a slip" { expect hit_for(["wilil"]) == "near_name william" }
