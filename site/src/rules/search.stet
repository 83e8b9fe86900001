// Finds the people who match every term of a guess, and ranks them.
import ./company { PersonId }
import ./guessing { Guess, Term }
import ./matching { Keywords, Fit, Hit }

pub table Tier | rank: Int | label: Str {
  exact        | 0         | "Exact name"
  partly_exact | 1         | "Almost the exact name"
  nickname     | 2         | "Known by another name"
  part_of_name | 3         | "Part of the name"
  work         | 4         | "Team or responsibility"
  near         | 5         | "Near spelling"
}

claim Tier.exact.rank < Tier.partly_exact.rank < Tier.nickname.rank < Tier.part_of_name.rank
claim Tier.part_of_name.rank < Tier.work.rank < Tier.near.rank

// `hits` has one for each term of the guess that fits the person best.
pub data Match { key id: PersonId, hits: List<Hit> }

fn Match.has(self, fit: Fit) -> Bool { @hits.any(hit => hit.fit == fit) }

fn Match.has_inexact_name(self) -> Bool { @has(:nickname) or @has(:near_name) }

fn Match.cost(self) -> Int { @hits.sum(hit => hit.fit.cost) }

// How the name matched decides the tier, so a slip in a team's name doesn't lower it.
pub fn Match.tier(self) -> Tier {
  spec has_exact = any hit in @hits { hit.fit == :exact_name }
  spec has_slip = any hit in @hits { hit.fit == :near_name }
  spec has_nickname = any hit in @hits { hit.fit == :nickname }
  spec has_fragment = any hit in @hits { hit.fit == :part_of_name }
  claim (result == :exact) == (has_exact and not has_slip and not has_nickname)
  claim (result == :partly_exact) == (has_exact and (has_slip or has_nickname))
  claim (result == :nickname) == (has_nickname and not has_exact and not has_slip)
  claim (result == :part_of_name) == (has_fragment and not (has_exact or has_slip or has_nickname))
  claim (result == :work)
    == every hit in @hits { hit.fit is :own_work | :team | :part_of_work | :part_of_team }

  if @has(:exact_name) {
    return if @has_inexact_name() { :partly_exact } else { :exact }
  }

  if @has(:near_name) { return :near }
  if @has(:nickname) { return :nickname }
  if @has(:part_of_name) { return :part_of_name }
  if @has(:near_work) { :near } else { :work }
}

// A better match has a lower place.
fn Match.place(self) -> (Int, Int) { (@tier().rank, @cost()) }

spec fn fits(keywords: Keywords, guess: Guess) -> Bool {
  every term in guess { keywords.best_hit(term) is not none }
}

spec fn is_named(keywords: Keywords, term: Term) -> Bool {
  any typed in term { keywords.names.has(typed) }
}

spec fn is_partly_named(keywords: Keywords, guesses: [Guess]) -> Bool {
  any guess in guesses {
    fits(keywords, guess) and any term in guess { is_named(keywords, term) }
  }
}

pub spec fn is_wholly_named(keywords: Keywords, guesses: [Guess]) -> Bool {
  any guess in guesses {
    every term in guess { is_named(keywords, term) }
  }
}

spec fn is_inexact(found: Match) -> Bool {
  any hit in found.hits { hit.fit is :nickname | :near_name }
}

// The tier decides, and then how closely the words fit in all.
pub spec fn is_closer(first: Match, second: Match) -> Bool {
  if first.tier() != second.tier() { return first.tier().rank < second.tier().rank }
  first.hits.sum(hit => hit.fit.cost) < second.hits.sum(hit => hit.fit.cost)
}

// Ties go by the company's order, so this leaves just one way to order any matches.
pub spec fn is_best_first(matches: [Match]) -> Bool {
  every below in 0..matches.size {
    every above in 0..below {
      is_closer(matches[above], matches[below])
        or (not is_closer(matches[below], matches[above]) and matches[above].id < matches[below].id)
    }
  }
}

spec fn has_hits_for(keywords: Keywords, guess: Guess, found: Match) -> Bool {
  found.hits.size == guess.size
    and every i, term in guess { keywords.best_hit(term) == found.hits[i] }
}

// The hits are those of one guess, and no other guess would rank the person higher.
spec fn is_at_their_best(keywords: Keywords, guesses: [Guess], found: Match) -> Bool {
  (any guess in guesses { has_hits_for(keywords, guess, found) }) and every guess in guesses {
    if match_for(found.id, keywords, guess) is some(rival) { not is_closer(rival, found) }
  }
}

// `everyone` has each person's keywords, in the company's order, which is kept for ties.
pub fn search(everyone: [Keywords], guesses: [Guess]) -> List<Match> {
  // Nobody is listed twice.
  claim result.all_distinct(found => found.id)
  claim every found in result { found.id < everyone.size }

  // It lists just those who match all of one guess, so half of one and half of another won't do.
  claim every id, keywords in everyone {
    (any found in result { found.id == id }) == any guess in guesses { fits(keywords, guess) }
  }

  // That includes anyone whose name was typed. `listing.a_typed_name_comes_first` needs this said.
  claim every id, keywords in everyone {
    if is_wholly_named(keywords, guesses) {
      any found in result { found.id == id }
    }
  }

  claim every below in 0..result.size {
    every above in 0..below {
      may_rank_above(everyone, guesses, result[above], result[below])
    }
  }

  claim is_best_first(result)
  claim every found in result { is_at_their_best(everyone[found.id], guesses, found) }

  var matches = find_all(everyone, guesses)
  matches.sort_by(found => found.place())
  prove every below in 0..matches.size {
    every above in 0..below {
      may_rank_above(everyone, guesses, matches[above], matches[below])
    }
  } by {
    order_keeps_the_rule(everyone, guesses, matches[above], matches[below])
  }

  matches
}

// The rule that an exact name ranks first, in terms of what was typed and what people are called.
spec fn may_rank_above(everyone: [Keywords], guesses: [Guess], above: Match, below: Match) -> Bool {
  upper = everyone.get(above.id) else return false
  lower = everyone.get(below.id) else return false
  (if is_wholly_named(lower, guesses) { is_wholly_named(upper, guesses) })
    and (if is_partly_named(lower, guesses) { is_partly_named(upper, guesses) })
    and (if is_partly_named(lower, guesses) and is_inexact(above) { is_inexact(below) })
}

spec fn is_faithful(keywords: Keywords, guess: Guess, hits: [Hit]) -> Bool {
  hits.size == guess.size
    and every i, term in guess { (hits[i].fit == :exact_name) == is_named(keywords, term) }
}

// Only an exact name reaches the first two tiers, and only a wholly exact one costs nothing.
spec fn is_placed_by_name(keywords: Keywords, guesses: [Guess], found: Match) -> Bool {
  (found.tier().rank <= 1) == is_partly_named(keywords, guesses)
    and (if found.cost() == 0 { is_wholly_named(keywords, guesses) })
    and (if is_wholly_named(keywords, guesses) {
      found.place() == (0, 0) or any guess in guesses { guess.is_empty() }
    })
}

fn find_all(everyone: [Keywords], guesses: [Guess]) -> List<Match> {
  claim result.all_distinct(found => found.id)
  claim every below in 0..result.size {
    every above in 0..below { result[above].id < result[below].id }
  }

  claim every found in result {
    found.id < everyone.size and is_placed_by_name(everyone[found.id], guesses, found)
  }

  claim every id, keywords in everyone {
    (any found in result { found.id == id }) == any guess in guesses { fits(keywords, guess) }
  }

  claim every found in result { is_at_their_best(everyone[found.id], guesses, found) }

  var matches = List<Match>()
  for id, keywords in everyone {
    invariant matches.all_distinct(found => found.id) and every found in matches { found.id < id }

    if best_match(id, keywords, guesses) is some(found) { matches.push(found) }
  }

  matches
}

// Of two guesses that fit equally well, the first counts.
fn best_match(id: PersonId, keywords: Keywords, guesses: [Guess]) -> Match? {
  claim (result is not none) == any guess in guesses { fits(keywords, guess) }
  claim if result is some(found) {
    found.id == id and is_placed_by_name(keywords, guesses, found)
  }

  claim if result is some(found) { is_at_their_best(keywords, guesses, found) }

  guesses.filter_map(guess => match_for(id, keywords, guess)).min_by(found => found.place())
}

fn match_for(id: PersonId, keywords: Keywords, guess: Guess) -> Match? {
  claim (result is not none) == fits(keywords, guess)
  claim if result is some(found) { has_hits_for(keywords, guess, found) }
  claim if result is some(found) {
    found.id == id
      and (found.tier().rank <= 1) == (any term in guess { is_named(keywords, term) })
      and (found.cost() == 0) == every term in guess { is_named(keywords, term) }
  }

  claim if every term in guess { is_named(keywords, term) } {
    result is some(found) and (found.place() == (0, 0) or guess.is_empty())
  }

  Match { id, hits: try hits_for(keywords, guess) }
}

fn hits_for(keywords: Keywords, guess: Guess) -> List<Hit>? {
  claim (result is not none) == fits(keywords, guess)
  claim if result is some(hits) {
    is_faithful(keywords, guess, hits)
  } else {
    not every term in guess { is_named(keywords, term) }
  }

  var hits = List<Hit>()
  for term in guess { hits.push(try keywords.best_hit(term)) }
  hits
}

proof fn order_keeps_the_rule(everyone: [Keywords], guesses: [Guess], above: Match, below: Match) {
  require above.id < everyone.size, is_placed_by_name(everyone[above.id], guesses, above)
  require below.id < everyone.size, is_placed_by_name(everyone[below.id], guesses, below)
  require above.place() <= below.place()
  claim may_rank_above(everyone, guesses, above, below)
}
