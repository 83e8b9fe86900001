// Finds the people who match every term of a guess, and ranks them.
import ./company { PersonId }
import ./guessing { Guess, Term }
import ./matching { Entry, Fit, Hit }

pub table Tier | rank: Int | label: Str {
  exact        | 0         | "Exact name"
  partly_exact | 1         | "Almost the exact name"
  nickname     | 2         | "Known by another name"
  part_of_name | 3         | "Part of the name"
  work         | 4         | "Team or responsibility"
  near         | 5         | "Near spelling"
}

claim Tier.exact.rank < Tier.partly_exact.rank < Tier.nickname.rank < Tier.part_of_name.rank
claim Tier.part_of_name.rank < Tier.work.rank < Tier.near.rank

// `hits` has one for each term of the guess that fits the person best.
pub data Match { key id: PersonId, hits: List<Hit> }

fn Match.has(self, fit: Fit) -> Bool { @hits.any(hit => hit.fit == fit) }

fn Match.has_inexact_name(self) -> Bool { @has(:nickname) or @has(:near_name) }

fn Match.cost(self) -> Int { @hits.sum(hit => hit.fit.cost) }

// How the name matched decides the tier, so a slip in a team's name doesn't lower it.
pub fn Match.tier(self) -> Tier {
  spec has_exact = any hit in @hits { hit.fit == :exact_name }
  spec has_slip = any hit in @hits { hit.fit == :near_name }
  spec has_nickname = any hit in @hits { hit.fit == :nickname }
  spec has_fragment = any hit in @hits { hit.fit == :part_of_name }
  claim (result == :exact) == (has_exact and not has_slip and not has_nickname)
  claim (result == :partly_exact) == (has_exact and (has_slip or has_nickname))
  claim (result == :nickname) == (has_nickname and not has_exact and not has_slip)
  claim (result == :part_of_name) == (has_fragment and not (has_exact or has_slip or has_nickname))
  claim (result == :work)
    == every hit in @hits { hit.fit is :own_work | :team | :part_of_work | :part_of_team }

  if @has(:exact_name) {
    return if @has_inexact_name() { :partly_exact } else { :exact }
  }

  if @has(:near_name) { return :near }
  if @has(:nickname) { return :nickname }
  if @has(:part_of_name) { return :part_of_name }
  if @has(:near_work) { :near } else { :work }
}

// A better match has a lower place.
fn Match.place(self) -> (Int, Int) { (@tier().rank, @cost()) }

spec fn fits(entry: Entry, guess: Guess) -> Bool {
  every term in guess { entry.best_hit(term) is not none }
}

spec fn is_named(entry: Entry, term: Term) -> Bool {
  any typed in term { entry.names.has(typed) }
}

spec fn is_partly_named(entry: Entry, guesses: [Guess]) -> Bool {
  any guess in guesses {
    fits(entry, guess) and any term in guess { is_named(entry, term) }
  }
}

pub spec fn is_wholly_named(entry: Entry, guesses: [Guess]) -> Bool {
  any guess in guesses {
    every term in guess { is_named(entry, term) }
  }
}

spec fn is_inexact(found: Match) -> Bool {
  any hit in found.hits { hit.fit is :nickname | :near_name }
}

// The tier decides, and then how closely the words fit in all.
pub spec fn is_closer(first: Match, second: Match) -> Bool {
  if first.tier() != second.tier() { return first.tier().rank < second.tier().rank }
  first.hits.sum(hit => hit.fit.cost) < second.hits.sum(hit => hit.fit.cost)
}

// Ties go by the company's order, so this leaves just one way to order any matches.
pub spec fn is_best_first(matches: [Match]) -> Bool {
  every below in 0..matches.size {
    every above in 0..below {
      is_closer(matches[above], matches[below])
        or (not is_closer(matches[below], matches[above]) and matches[above].id < matches[below].id)
    }
  }
}

spec fn has_hits_for(entry: Entry, guess: Guess, found: Match) -> Bool {
  found.hits.size == guess.size and every i, term in guess { entry.best_hit(term) == found.hits[i] }
}

// The hits are those of one guess, and no other guess would rank the person higher.
spec fn is_at_their_best(entry: Entry, guesses: [Guess], found: Match) -> Bool {
  (any guess in guesses { has_hits_for(entry, guess, found) }) and every guess in guesses {
    if match_for(found.id, entry, guess) is some(rival) { not is_closer(rival, found) }
  }
}

// `entries` has one for each person, in the company's order, which is kept for ties.
pub fn search(entries: [Entry], guesses: [Guess]) -> List<Match> {
  // Nobody is listed twice, and nobody whose name was typed, in any order, is left out.
  claim result.all_distinct(found => found.id)
  claim every found in result { found.id < entries.size }
  claim every id, entry in entries {
    if is_wholly_named(entry, guesses) {
      any found in result { found.id == id }
    }
  }

  // It lists just those who match all of one guess, so half of one and half of another won't do.
  claim every id, entry in entries {
    (any found in result { found.id == id }) == any guess in guesses { fits(entry, guess) }
  }

  claim every below in 0..result.size {
    every above in 0..below {
      may_rank_above(entries, guesses, result[above], result[below])
    }
  }

  claim is_best_first(result)
  claim every found in result { is_at_their_best(entries[found.id], guesses, found) }

  var matches = find_all(entries, guesses)
  matches.sort_by(found => found.place())
  prove every below in 0..matches.size {
    every above in 0..below {
      may_rank_above(entries, guesses, matches[above], matches[below])
    }
  } by {
    order_keeps_the_rule(entries, guesses, matches[above], matches[below])
  }

  matches
}

// The rule that an exact name ranks first, in terms of what was typed and what people are called.
spec fn may_rank_above(entries: [Entry], guesses: [Guess], above: Match, below: Match) -> Bool {
  upper = entries.get(above.id) else return false
  lower = entries.get(below.id) else return false
  (if is_wholly_named(lower, guesses) { is_wholly_named(upper, guesses) })
    and (if is_partly_named(lower, guesses) { is_partly_named(upper, guesses) })
    and (if is_partly_named(lower, guesses) and is_inexact(above) { is_inexact(below) })
}

spec fn is_faithful(entry: Entry, guess: Guess, hits: [Hit]) -> Bool {
  hits.size == guess.size
    and every i, term in guess { (hits[i].fit == :exact_name) == is_named(entry, term) }
}

// Only an exact name reaches the first two tiers, and only a wholly exact one costs nothing.
spec fn is_placed_by_name(entry: Entry, guesses: [Guess], found: Match) -> Bool {
  (found.tier().rank <= 1) == is_partly_named(entry, guesses)
    and (if found.cost() == 0 { is_wholly_named(entry, guesses) })
    and (if is_wholly_named(entry, guesses) {
      found.place() == (0, 0) or any guess in guesses { guess.is_empty() }
    })
}

fn find_all(entries: [Entry], guesses: [Guess]) -> List<Match> {
  claim result.all_distinct(found => found.id)
  claim every below in 0..result.size {
    every above in 0..below { result[above].id < result[below].id }
  }

  claim every found in result {
    found.id < entries.size and is_placed_by_name(entries[found.id], guesses, found)
  }

  claim every id, entry in entries {
    (any found in result { found.id == id }) == any guess in guesses { fits(entry, guess) }
  }

  claim every id, entry in entries {
    if is_wholly_named(entry, guesses) {
      any found in result { found.id == id }
    }
  }

  claim every found in result { is_at_their_best(entries[found.id], guesses, found) }

  var matches = List<Match>()
  for id, entry in entries {
    invariant matches.all_distinct(found => found.id) and every found in matches { found.id < id }

    if best_match(id, entry, guesses) is some(found) { matches.push(found) }
  }

  matches
}

// Of two guesses that fit equally well, the first counts.
fn best_match(id: PersonId, entry: Entry, guesses: [Guess]) -> Match? {
  claim (result is not none) == any guess in guesses { fits(entry, guess) }
  claim if is_wholly_named(entry, guesses) { result is not none }
  claim if result is some(found) { found.id == id and is_placed_by_name(entry, guesses, found) }
  claim if result is some(found) { is_at_their_best(entry, guesses, found) }

  guesses.filter_map(guess => match_for(id, entry, guess)).min_by(found => found.place())
}

fn match_for(id: PersonId, entry: Entry, guess: Guess) -> Match? {
  claim (result is not none) == fits(entry, guess)
  claim if result is some(found) { has_hits_for(entry, guess, found) }
  claim if result is some(found) {
    found.id == id
      and (found.tier().rank <= 1) == (any term in guess { is_named(entry, term) })
      and (found.cost() == 0) == every term in guess { is_named(entry, term) }
  }

  claim if every term in guess { is_named(entry, term) } {
    result is some(found) and (found.place() == (0, 0) or guess.is_empty())
  }

  Match { id, hits: try hits_for(entry, guess) }
}

fn hits_for(entry: Entry, guess: Guess) -> List<Hit>? {
  claim (result is not none) == fits(entry, guess)
  claim if result is some(hits) {
    is_faithful(entry, guess, hits)
  } else {
    not every term in guess { is_named(entry, term) }
  }

  var hits = List<Hit>()
  for term in guess { hits.push(try entry.best_hit(term)) }
  hits
}

proof fn order_keeps_the_rule(entries: [Entry], guesses: [Guess], above: Match, below: Match) {
  require above.id < entries.size, is_placed_by_name(entries[above.id], guesses, above)
  require below.id < entries.size, is_placed_by_name(entries[below.id], guesses, below)
  require above.place() <= below.place()
  claim may_rank_above(entries, guesses, above, below)
}
