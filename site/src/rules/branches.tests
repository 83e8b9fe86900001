import ./company { Department, Person }
import ./fixtures { company_of, january }
import ./listing { Directory, Filters }

const top = 0
const buying = 1
const food = 2
const tools = 3
const sales = 4

fn shop() -> Company {
  departments = [
    Department { name: "Shop" },
    Department { name: "Buying", parent: top },
    Department { name: "Food", parent: buying },
    Department { name: "Tools", parent: buying },
    Department { name: "Sales", parent: top },
  ]
  people = [
    Person { name: "In two subteams", teams: [food, tools] },
    Person { name: "In a team and its parent", teams: [buying, food] },
    Person { name: "In two branches", teams: [tools, sales] },
    Person { name: "At the top", teams: [top] },
  ]
  company_of(people, departments: departments)
}

const every_branch = [top, buying, food, tools, sales]

test "a branch has the people of its subteams too" {
  members = every_branch.map(branch => [0, 1, 2, 3].filter(id => has_member(shop(), branch, id)))
  expect members == [[0, 1, 2, 3], [0, 1, 2], [0, 1], [0, 2], [2]]
}

// The counts that the tree of departments is given for a search.
fn counts(typed: Str) -> List<Int> {
  found = Directory(shop()).look_up(typed, january(4))
  every_branch.map(branch => found.count(shop(), Filters { branch }))
}

test "a count includes subteams, and has each person once" { expect counts("") == [4, 3, 2, 2, 1] }

test "only those who were found are counted" {
  expect counts("two branches") == [1, 1, 0, 1, 1]
  expect counts("zebra") == [0, 0, 0, 0, 0]
}

test "a path goes from the top down" {
  expect path_to(shop(), tools) == [top, buying, tools]
  expect path_to(shop(), top) == [top]
}

test "a team's top department may be any way above it, or itself" {
  expect [top, buying, tools].map(team => top_of(shop(), team)) == [top, top, top]
}
