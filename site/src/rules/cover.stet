// Follows stand-ins until it comes to someone who is at work.
import time { Date }
import ./company { Company, PersonId }
import ./schedule

pub type Ending =
  | reached(PersonId)
  // The last person's stand-in is this one, who is earlier in the chain.
  | circle(back_to: PersonId)
  // The last person has no stand-in.
  | dead_end

// `away` has everyone who was tried in vain, in order. It's empty for someone who is in.
pub data Chain { away: List<PersonId>, ending: Ending }

pub table Status | label: Str {
  present        | "In"
  covered        | "Covered"
  uncovered      | "No cover"
}

// Returns who to call, or none if there's no cover.
pub fn Chain.contact(self) -> PersonId? {
  // The page draws whoever the ending names, so what's claimed of the contact has to be about them.
  claim every id: PersonId { (result == id) == (@ending == :reached(id)) }

  if @ending is :reached(id) { id } else { none }
}

pub fn Chain.status(self) -> Status {
  claim (result == :uncovered) == (@ending is :circle(_) | :dead_end)

  if @contact() is none { :uncovered } else if @away.is_empty() { :present } else { :covered }
}

// Where the last person who was away points.
spec fn last_link(chain: Chain) -> PersonId? {
  match chain.ending {
    :reached(id) | :circle(id) => id
    :dead_end => none
  }
}

pub fn follow(company: Company, start: PersonId, day: Date) -> Chain {
  require start < company.people.size
  claim terminates
  claim never panics

  // Whoever is suggested is at work, and everyone who was passed over is away.
  claim if result.contact() is some(id) {
    id < company.people.size and not company.people[id].schedule.is_away(day)
  }

  claim every id in result.away {
    id < company.people.size and company.people[id].schedule.is_away(day)
  }

  // The chain begins at `start`, takes each person's stand-in for the day, and has nobody twice.
  claim if result.away.is_empty() {
    result.ending == :reached(start)
  } else {
    result.away[0] == start
  }

  claim every i in 1..result.away.size {
    company.people[result.away[i - 1]].stand_in_on(day) == result.away[i]
  }

  claim if result.away.last() is some(last) {
    company.people[last].stand_in_on(day) == last_link(result)
  }

  claim result.away.all_distinct(id => id)
  claim if result.ending is :circle(id) { result.away.has(id) }

  // "In" is for just those who are at work themselves.
  claim (result.status() == :present) == not company.people[start].schedule.is_away(day)

  var away = List<PersonId>(), current = start
  while company.people[current].schedule.is_away(day) {
    decreases company.people.size - away.size

    if away.has(current) { return Chain { away, ending: :circle(current) } }
    proof pigeonhole_in_range(away + [current], id => id, 0, company.people.size)
    away.push(current)
    current = company.people[current].stand_in_on(day) else return Chain { away, ending: :dead_end }
  }

  Chain { away, ending: :reached(current) }
}

// Whether someone is in or covered.
pub fn has_cover(company: Company, id: PersonId, day: Date) -> Bool {
  require id < company.people.size
  claim result == (follow(company, id, day).status() != :uncovered)

  follow(company, id, day).contact() is not none
}

// Returns the first later day when someone is in or covered, and who to call then. Waiting for
// whoever is back first wouldn't do, since a handover may have changed the chain by that time.
pub fn next_contact(company: Company, start: PersonId, day: Date) -> (PersonId, Date)? {
  require start < company.people.size
  claim terminates

  // Whoever is named is the one to call on a later day, and is at work on it.
  claim if result is some((id, next)) {
    day < next
      and follow(company, start, next).contact() == id
      and not company.people[id].schedule.is_away(next)
  }

  // No day with cover is passed over.
  claim every later: Date {
    if day < later and follow(company, start, later).contact() is not none {
      result is some((_, next)) and next <= later
    }
  }

  var next = try day.plus_days(1)
  loop {
    invariant every between: Date {
      if day.day_number() < between.day_number() < next.day_number() {
        follow(company, start, between).contact() is none
      }
    }

    decreases schedule.last_date.day_number() - next.day_number()

    if follow(company, start, next).contact() is some(id) { return (id, next) }
    next = try next.plus_days(1)
  }
}

// Returns everyone else whose chain ends at `helper`.
pub fn covered_by(company: Company, helper: PersonId, day: Date) -> List<PersonId> {
  claim every id: PersonId {
    result.has(id)
      == (id < company.people.size
        and id != helper
        and follow(company, id, day).contact() == helper)
  }

  claim result.all_distinct(id => id)

  var covered = List<PersonId>()
  for id in 0..company.people.size {
    if id != helper and follow(company, id, day).contact() == helper { covered.push(id) }
  }

  covered
}

// If everyone in a group is away and names another of the group, none of them has cover.
pub proof fn a_circle_has_no_cover(
  company: Company,
  group: [PersonId],
  start: PersonId,
  day: Date,
) {
  require group.has(start)
  require every id in group {
    id < company.people.size
      and company.people[id].schedule.is_away(day)
      and company.people[id].stand_in_on(day) is some(next)
      and group.has(next)
  }

  claim follow(company, start, day).ending is :circle(_)
  claim follow(company, start, day).status() == :uncovered

  path_stays_in_group(company, follow(company, start, day).away, group, day)
}

// Nobody is told that there's no cover while a path of stand-ins leads to someone who is in.
pub proof fn no_cover_is_missed(company: Company, path: [PersonId], day: Date) {
  require is_path(company, path, day), not company.people[path[path.size - 1]].schedule.is_away(day)
  claim follow(company, path[0], day).contact() is not none

  chain = follow(company, path[0], day)
  if chain.contact() is none { path_stays_in_group(company, path, chain.away, day) }
}

// Without handovers, the one to try is whoever in the chain is back first.
pub proof fn the_first_one_back_is_next(company: Company, start: PersonId, day: Date) {
  require start < company.people.size, follow(company, start, day).contact() is none
  require every person in company.people { person.handovers.is_empty() }

  spec away = follow(company, start, day).away
  claim if next_contact(company, start, day) is some((id, _)) { away.has(id) }
  claim every id in away {
    every later: Date {
      if day < later and not company.people[id].schedule.is_away(later) {
        next_contact(company, start, day) is some((_, next)) and next <= later
      }
    }
  }

  prove every later: Date {
    if follow(company, start, later).contact() is some(id) {
      away.has(id)
    } else {
      every id in away { company.people[id].schedule.is_away(later) }
    }
  } by {
    a_chain_stays_the_same(company, start, day, later)
  }
}

// Without handovers, another day's chain stops at someone in this one, unless they're all away.
proof fn a_chain_stays_the_same(company: Company, start: PersonId, day: Date, later: Date) {
  require start < company.people.size, follow(company, start, day).contact() is none
  require every person in company.people { person.handovers.is_empty() }

  spec (away, then) = (follow(company, start, day).away, follow(company, start, later))
  claim if then.contact() is some(id) {
    away.has(id)
  } else {
    every id in away { company.people[id].schedule.is_away(later) }
  }

  if then.contact() is none {
    path_stays_in_group(company, away, then.away, day)
  } else if not then.away.is_empty() {
    path_stays_in_group(company, then.away, away, later)
  }
}

// Everyone is away or in alike, and has the same stand-in.
pub spec fn are_alike_on(one: Company, other: Company, day: Date) -> Bool {
  one.people.size == other.people.size and every id, person in one.people {
    person.schedule.absence(day) == other.people[id].schedule.absence(day)
      and person.stand_in_on(day) == other.people[id].stand_in_on(day)
  }
}

// A chain depends on nothing but its own day.
pub proof fn alike_days_have_one_chain(one: Company, other: Company, start: PersonId, day: Date) {
  require start < one.people.size, are_alike_on(one, other, day)
  claim follow(one, start, day) == follow(other, start, day)

  (ours, theirs) = (follow(one, start, day).away, follow(other, start, day).away)
  length = min(ours.size, theirs.size)
  if length > 0 { paths_agree(one, ours[..length], theirs[..length], day) }
  prove every i in 0..length { ours[i] == theirs[i] }
  prove ours.size == theirs.size
}

proof fn paths_agree(company: Company, path: [PersonId], other: [PersonId], day: Date) {
  require is_path(company, path, day), is_path(company, other, day)
  require path.size == other.size, path[0] == other[0]
  claim path == other

  if path.size > 1 { paths_agree(company, path[1..], other[1..], day) }
}

spec fn is_path(company: Company, path: [PersonId], day: Date) -> Bool {
  path.size > 0
    and every id in path { id < company.people.size }
    and every i in 1..path.size { company.people[path[i - 1]].stand_in_on(day) == path[i] }
}

// Stand-ins never lead out of a group whose members only name each other.
proof fn path_stays_in_group(company: Company, path: [PersonId], group: [PersonId], day: Date) {
  require is_path(company, path, day), group.has(path[0])
  require every id in group {
    id < company.people.size
      and if company.people[id].stand_in_on(day) is some(next) { group.has(next) }
  }

  claim every id in path { group.has(id) }

  if path.size > 1 { path_stays_in_group(company, path[1..], group, day) }
}
