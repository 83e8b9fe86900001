import ./company { Department, Person }
import ./fixtures { company_of }

const top = 0
const buying = 1
const food = 2
const tools = 3
const sales = 4

fn shop() -> Company {
  departments = [
    Department { name: "Shop" },
    Department { name: "Buying", parent: top },
    Department { name: "Food", parent: buying },
    Department { name: "Tools", parent: buying },
    Department { name: "Sales", parent: top },
  ]
  people = [
    Person { name: "In two subteams", teams: [food, tools] },
    Person { name: "In a team and its parent", teams: [buying, food] },
    Person { name: "In two branches", teams: [tools, sales] },
    Person { name: "At the top", teams: [top] },
  ]
  company_of(people, departments: departments)
}

fn counts(found: [PersonId]) -> List<Int> {
  [top, buying, food, tools, sales].map(branch => found.count(id => has_member(shop(), branch, id)))
}

test "a count includes subteams, and has each person once" {
  expect counts([0, 1, 2, 3]) == [4, 3, 2, 2, 1]
}

test "only those who were found are counted" {
  expect counts([2]) == [1, 1, 0, 1, 1]
  expect counts([]) == [0, 0, 0, 0, 0]
}

test "a path goes from the top down" {
  expect path_to(shop(), tools) == [top, buying, tools]
  expect path_to(shop(), top) == [top]
}

test "a team's top department may be any way above it, or itself" {
  expect [top, buying, tools].map(team => top_of(shop(), team)) == [top, top, top]
}
