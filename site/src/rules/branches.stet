// A branch is a department together with all of its subteams.
import ./company { Company, DepartmentId, Person, PersonId }

pub spec fn is_within(company: Company, team: DepartmentId, branch: DepartmentId) -> Bool {
  decreases team

  if team == branch { return true }
  parent = company.departments.get(team)?.parent else return false
  is_within(company, parent, branch)
}

fn contains(company: Company, branch: DepartmentId, team: DepartmentId) -> Bool {
  require team < company.departments.size
  claim result == is_within(company, team, branch)
  claim terminates

  var current = team
  while current != branch {
    // Climbing to the parent never changes the answer.
    invariant is_within(company, current, branch) == is_within(company, team, branch)

    current = company.departments[current].parent else return false
  }

  true
}

pub fn has_member(company: Company, branch: DepartmentId, id: PersonId) -> Bool {
  claim result
    == (id < company.people.size
      and any team in company.people[id].teams { is_within(company, team, branch) })

  person = company.people.get(id) else return false
  person.teams.any(team => contains(company, branch, team))
}

// Whoever is in a subteam is in the department above it too.
pub proof fn a_branch_includes_its_subteams(
  company: Company,
  subteam: DepartmentId,
  branch: DepartmentId,
  id: PersonId,
) {
  require subteam < company.departments.size, company.departments[subteam].parent == branch
  require has_member(company, subteam, id)
  claim has_member(company, branch, id)

  prove every team in company.people[id].teams {
    if is_within(company, team, subteam) { is_within(company, team, branch) }
  } by {
    climbs(company, team, subteam, branch)
  }
}

proof fn climbs(company: Company, team: DepartmentId, subteam: DepartmentId, branch: DepartmentId) {
  require subteam < company.departments.size, company.departments[subteam].parent == branch
  claim if is_within(company, team, subteam) { is_within(company, team, branch) }
  decreases team

  if company.departments.get(team)?.parent is some(parent) {
    climbs(company, parent, subteam, branch)
  }
}

// `team` is in `top` or below it, and nothing is above `top`.
pub spec fn is_top_of(company: Company, team: DepartmentId, top: DepartmentId) -> Bool {
  top < company.departments.size
    and company.departments[top].parent is none
    and is_within(company, team, top)
}

pub fn top_of(company: Company, team: DepartmentId) -> DepartmentId {
  require team < company.departments.size
  claim every top: DepartmentId { (result == top) == is_top_of(company, team, top) }
  claim terminates
  decreases team

  parent = company.departments[team].parent else return team
  top_of(company, parent)
}

// Returns the departments from the top of the company down to `team`.
pub fn path_to(company: Company, team: DepartmentId) -> List<DepartmentId> {
  parent = company.departments[team].parent else return [team]
  path_to(company, parent) + [team]
}

// The number of departments above `team`.
pub fn depth(company: Company, team: DepartmentId) -> Int { path_to(company, team).size - 1 }

// Returns the depth of the deepest department that both people are in, or none if there isn't one.
pub fn depth_shared(company: Company, one: PersonId, other: PersonId) -> Int? {
  claim every branch in 0..company.departments.size {
    if has_member(company, branch, one) and has_member(company, branch, other) {
      result is some(deepest) and depth(company, branch) <= deepest
    }
  }

  claim if result is some(deepest) {
    any branch in 0..company.departments.size {
      has_member(company, branch, one)
        and has_member(company, branch, other)
        and depth(company, branch) == deepest
    }
  }

  var deepest: Int? = none
  for branch in 0..company.departments.size {
    if not has_member(company, branch, one) or not has_member(company, branch, other) { continue }
    level = depth(company, branch)
    deepest = max(level, deepest else level)
  }

  deepest
}
