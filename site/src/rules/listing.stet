// Joins the matches to their cover, and gives the page every list and count that it shows.
import time { Date }
import ./branches
import ./company { Company, DepartmentId, PersonId }
import ./cover { Chain, Status }
import ./guessing
import ./loosening
import ./matching { Keywords }
import ./query
import ./search { Match, Tier }
import ./vocabulary { Vocabulary }
import ./words

// A company with its words worked out in advance, so that typing stays quick.
pub type Directory { pub readonly company: Company, everyone: List<Keywords>, known: Vocabulary }
  // Each person's keywords are in the same position as they are, and hold their names.
  claim @everyone.size == @company.people.size
  claim every id, person in @company.people {
    identical(@everyone[id], Keywords(@company, id)) and @everyone[id].has_names_of(person)
  }
  // A word is saved from being filler just when it's somebody's name.
  claim every key: Text {
    @known.names.has(key) == any keywords in @everyone { keywords.names.has(key) }
  }
  // Hyphens are only taken out to make a word of somebody's title, duties or teams.
  claim every key: Text {
    @known.work_and_teams.has(key)
      == any keywords in @everyone { keywords.own_work.has(key) or keywords.teams.has(key) }
  }

pub fn Directory.new(take company: Company) -> Directory {
  claim result.company == old company

  everyone = List.filled_by(company.people.size, id => Keywords(company, id))
  names = Set.of(everyone.flat_map(keywords => keywords.names))
  work_and_teams = Set.of(everyone.flat_map(keywords => keywords.own_work + keywords.teams))
  Directory { company, everyone, known: Vocabulary { names, work_and_teams } }
}

pub data Row { found: Match, chain: Chain }

// Everyone who matches a search, best first, and the words that were left out to find them.
pub type Listing { pub readonly rows: List<Row>, pub readonly left_out: List<Text> }
  claim @rows.all_distinct(row => row.found.id)
  claim is_best_first(@rows)

spec fn is_best_first(rows: [Row]) -> Bool { search.is_best_first(rows.map(row => row.found)) }

spec fn is_closer_or_a_to_z(company: Company, above: Match, below: Match) -> Bool {
  upper = company.people.get(above.id) else return false
  lower = company.people.get(below.id) else return false
  search.is_closer(above, below) or words.keys(upper.name) <= words.keys(lower.name)
}

pub fn Directory.look_up(self, typed: Str, day: Date) -> Listing {
  // The rows keep the search's order, and each has its own person's chain.
  claim result.rows.map(row => row.found)
    == loosening.find(@everyone, query.parse(typed, @known)).matches
  claim every row in result.rows {
    row.found.id < @company.people.size and row.chain == cover.follow(@company, row.found.id, day)
  }

  // Ties go from A to Z, as long as the company does.
  claim if @company.is_a_to_z() {
    every below in 0..result.rows.size {
      every above in 0..below {
        is_closer_or_a_to_z(@company, result.rows[above].found, result.rows[below].found)
      }
    }
  }

  // The day has no say in which words are left out.
  claim result.left_out == loosening.find(@everyone, query.parse(typed, @known)).left_out

  // Whoever a row says to call is at work that day.
  claim every row in result.rows {
    if row.chain.contact() is some(id) {
      id < @company.people.size and not @company.people[id].schedule.is_away(day)
    }
  }

  outcome = loosening.find(@everyone, query.parse(typed, @known))
  Listing {
    rows: outcome.matches.map(found => Row { found, chain: cover.follow(@company, found.id, day) }),
    left_out: outcome.left_out,
  }
}

// From the search box to the rows: if just words of someone's name are typed, in any order, that
// person is listed, and anyone above them answers to all of those words too.
pub proof fn a_typed_name_comes_first(directory: Directory, typed: Str, day: Date, id: PersonId) {
  spec people = directory.company.people

  require id < people.size
  require every key in query.keys_in(typed) { words.keys(people[id].name).has(key) }

  spec rows = directory.look_up(typed, day).rows
  claim any row in rows { row.found.id == id }
  claim every at, row in rows {
    if row.found.id == id {
      every above in 0..at {
        every key in query.keys_in(typed) { matching.answers_to(people[rows[above].found.id], key) }
      }
    }
  }

  // Names are never filler, so the search is one guess with every typed word.
  parsed = query.parse(typed, directory.known)
  guesses = guessing.guesses(parsed)
  prove directory.everyone[id].has_names_of(people[id])
  prove every key in query.keys_in(typed) {
    directory.everyone[id].names.has(key) and directory.known.names.has(key)
  }

  prove every word in parsed { not word.follows_or and query.keys_in(typed).has(word.key) }
  prove every key in query.keys_in(typed) {
    any word in parsed { word.key == key }
  }

  prove guesses == [parsed.map(word => [word.key])]
  prove every keywords in directory.everyone {
    search.is_wholly_named(keywords, guesses)
      == every word in parsed { keywords.names.has(word.key) }
  }

  // That finds the person, so it isn't loosened, and the search's rule about order applies.
  prove search.is_wholly_named(directory.everyone[id], guesses)
  matches = search.search(directory.everyone, guesses)
  prove any found in matches { found.id == id }
  prove rows.map(row => row.found) == matches
  prove every at, found in matches {
    if found.id == id {
      every above in 0..at {
        search.is_wholly_named(directory.everyone[matches[above].id], guesses)
      }
    }
  }
}

// Returns each typed word that finds somebody by itself, with the number that it finds.
pub fn Directory.suggestions(self, typed: Str) -> Map<Text, Int> {
  keys = query.parse(typed, @known).map(word => word.key)
  var found = Map.of(keys, key => (key, Int(search.search(@everyone, [[[key]]]).size)))
  found.retain((_, count) => count > 0)
  found
}

// Returns the same matches with another day's cover, without searching again.
pub fn Listing.on_day(self, company: Company, day: Date) -> Listing {
  require every row in @rows { row.found.id < company.people.size }
  claim result.rows.map(row => row.found) == @rows.map(row => row.found)
  claim every row in result.rows { row.chain == cover.follow(company, row.found.id, day) }
  claim result.left_out == @left_out

  Listing {
    left_out: @left_out,
    rows: @rows.map(row => Row { ..row, chain: cover.follow(company, row.found.id, day) }),
  }
}

// A day's bar is drawn from the very listing that choosing that day would give.
pub proof fn a_bar_foretells_its_day(directory: Directory, typed: Str, chosen: Date, day: Date) {
  claim directory.look_up(typed, chosen).on_day(directory.company, day)
    == directory.look_up(typed, day)
}

// A filter that's none lets everyone through.
pub data Filters { branch: DepartmentId? = none, status: Status? = none }

fn Filters.allow(self, company: Company, row: Row) -> Bool {
  if @status is some(status) and row.chain.status() != status { return false }
  branch = @branch else return true
  branches.has_member(company, branch, row.found.id)
}

pub fn Listing.narrow(self, company: Company, filters: Filters) -> List<Row> {
  claim result == @rows.filter(
    row => (if filters.branch is some(branch) {
      branches.has_member(company, branch, row.found.id)
    }) and (if filters.status is some(status) { row.chain.status() == status })
  )
  claim result.all_distinct(row => row.found.id)
  claim is_best_first(result)

  @rows.filter(row => filters.allow(company, row))
}

// The rows that go under one heading.
pub data Section { key tier: Tier, rows: List<Row> }

pub fn sections(rows: [Row]) -> List<Section> {
  // Read from top to bottom, the sections are the list itself.
  claim result.flat_map(section => section.rows) == rows
  claim every section in result {
    not section.rows.is_empty() and every row in section.rows { row.found.tier() == section.tier }
  }

  // No heading comes twice.
  claim if is_best_first(rows) { result.all_distinct(section => section.tier) }

  var found = List<Section>()
  for at, row in rows {
    invariant found.flat_map(section => section.rows) == rows[..at]
    invariant found.is_empty() == (at == 0)
    invariant if at > 0 { found[found.size - 1].tier == rows[at - 1].found.tier() }
    invariant if is_best_first(rows) {
      found.all_distinct(section => section.tier)
        and every section in found { section.tier.rank <= rows[at - 1].found.tier().rank }
    }

    tier = row.found.tier()
    if edit found.last() is some(section) and section.tier == tier {
      section.rows.push(row)
    } else {
      found.push(Section { tier, rows: [row] })
    }
  }

  found
}

// Counts people. Adding up a branch's subteams wouldn't do, since someone can be in two of them.
pub fn Listing.count(self, company: Company, filters: Filters) -> Int {
  claim result == @narrow(company, filters).size

  @rows.count(row => filters.allow(company, row))
}

// Whoever is counted for a subteam is counted for the department above it too.
pub proof fn a_department_lists_its_subteams(
  listing: Listing,
  company: Company,
  subteam: DepartmentId,
  status: Status?,
  row: Row,
) {
  require subteam < company.departments.size
  require listing.narrow(company, Filters { branch: subteam, status }).has(row)
  claim listing.narrow(company, Filters { branch: company.departments[subteam].parent, status })
    .has(row)

  if company.departments[subteam].parent is some(parent) {
    branches.a_branch_includes_its_subteams(company, subteam, parent, row.found.id)
  }
}

// The three parts of a bar have everyone in the branch, once each.
pub proof fn a_bar_adds_up(listing: Listing, company: Company, branch: DepartmentId?) {
  claim listing.count(company, Filters { branch })
    == listing.count(company, Filters { branch, status: :present })
      + listing.count(company, Filters { branch, status: :covered })
      + listing.count(company, Filters { branch, status: :uncovered })
}
