// Finds the people who match every term, and ranks them.
import ./company { PersonId }
import ./matching { Entry, Fit, Hit }
import ./query { Term }

pub table Tier | rank: Int | label: Str {
  exact        | 0         | "Exact name"
  partly_exact | 1         | "Almost the exact name"
  nickname     | 2         | "Known by another name"
  part_of_name | 3         | "Part of the name"
  work         | 4         | "Team or responsibility"
  near         | 5         | "Near spelling"
}

// `hits` has one for each term.
pub data Match { key id: PersonId, hits: List<Hit> }

fn Match.has(self, fit: Fit) -> Bool { @hits.any(hit => hit.fit == fit) }

fn Match.guesses_name(self) -> Bool { @has(:nickname) or @has(:near_name) }

fn Match.cost(self) -> Int { @hits.sum(hit => hit.fit.cost) }

// How the name matched decides the tier, so a slip in a team's name doesn't lower it.
pub fn Match.tier(self) -> Tier {
  if @has(:exact_name) {
    return if @guesses_name() { :partly_exact } else { :exact }
  }

  if @has(:near_name) { return :near }
  if @has(:nickname) { return :nickname }
  if @has(:part_of_name) { return :part_of_name }
  if @has(:near_work) { :near } else { :work }
}

spec fn is_named(entry: Entry, term: Term) -> Bool {
  any typed in term { entry.names.has(typed) }
}

spec fn is_named_by_any(entry: Entry, terms: [Term]) -> Bool {
  any term in terms { is_named(entry, term) }
}

spec fn is_named_by_all(entry: Entry, terms: [Term]) -> Bool {
  every term in terms { is_named(entry, term) }
}

spec fn needed_a_guess(found: Match) -> Bool {
  any hit in found.hits { hit.fit is :nickname | :near_name }
}

// `entries` has one for each person, in the company's order, which is kept for ties.
pub fn search(entries: [Entry], terms: [Term]) -> List<Match> {
  // Nobody is listed twice, and nobody whose name was typed, in any order, is left out.
  claim result.all_distinct(found => found.id)
  claim every found in result { found.id < entries.size }
  claim every id, entry in entries {
    if is_named_by_all(entry, terms) {
      any found in result { found.id == id }
    }
  }

  claim every below in 0..result.size {
    every above in 0..below { may_rank_above(entries, terms, result[above], result[below]) }
  }

  var matches = find_all(entries, terms)
  matches.sort_by(found => (found.tier().rank, found.cost()))
  prove every below in 0..matches.size {
    every above in 0..below {
      may_rank_above(entries, terms, matches[above], matches[below])
    }
  } by {
    order_keeps_the_rule(entries, terms, matches[above], matches[below])
  }

  matches
}

// The rule that an exact name ranks first, in terms of what was typed and what people are called.
spec fn may_rank_above(entries: [Entry], terms: [Term], above: Match, below: Match) -> Bool {
  upper = entries.get(above.id) else return false
  lower = entries.get(below.id) else return false
  (if is_named_by_all(lower, terms) { is_named_by_all(upper, terms) })
    and (if is_named_by_any(lower, terms) { is_named_by_any(upper, terms) })
    and (if is_named_by_any(lower, terms) and needed_a_guess(above) { needed_a_guess(below) })
}

spec fn is_faithful(entry: Entry, terms: [Term], hits: [Hit]) -> Bool {
  hits.size == terms.size
    and every i, term in terms { (hits[i].fit == :exact_name) == is_named(entry, term) }
}

fn find_all(entries: [Entry], terms: [Term]) -> List<Match> {
  claim result.all_distinct(found => found.id)
  claim every found in result {
    found.id < entries.size and is_faithful(entries[found.id], terms, found.hits)
  }

  claim every id, entry in entries {
    if is_named_by_all(entry, terms) {
      any found in result { found.id == id }
    }
  }

  var matches = List<Match>()
  for id, entry in entries {
    if hits_for(entry, terms) is some(hits) { matches.push(Match { id, hits }) }
  }

  matches
}

fn hits_for(entry: Entry, terms: [Term]) -> List<Hit>? {
  claim if result is some(hits) {
    is_faithful(entry, terms, hits)
  } else {
    not is_named_by_all(entry, terms)
  }

  var hits = List<Hit>()
  for term in terms { hits.push(try entry.best_hit(term)) }
  hits
}

// Only an exact name reaches the first two tiers, and only a wholly exact one costs nothing.
proof fn order_keeps_the_rule(entries: [Entry], terms: [Term], above: Match, below: Match) {
  require above.id < entries.size, is_faithful(entries[above.id], terms, above.hits)
  require below.id < entries.size, is_faithful(entries[below.id], terms, below.hits)
  require (above.tier().rank, above.cost()) <= (below.tier().rank, below.cost())
  claim may_rank_above(entries, terms, above, below)
}
