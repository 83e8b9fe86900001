// How one typed word can match one person.
import unicode
import ./branches
import ./company { Company, Person, PersonId }
import ./guessing { Term }
import ./nicknames
import ./spelling
import ./words

// A lower cost is a closer fit.
pub table Fit  | cost: Int {
  exact_name   | 0
  nickname     | 1
  part_of_name | 2
  own_work     | 3
  team         | 4
  part_of_work | 5
  part_of_team | 6
  near_name    | 7
  near_work    | 8
}

claim Fit.exact_name.cost < Fit.nickname.cost < Fit.part_of_name.cost < Fit.own_work.cost
claim Fit.own_work.cost < Fit.team.cost < Fit.part_of_work.cost < Fit.part_of_team.cost
claim Fit.part_of_team.cost < Fit.near_name.cost < Fit.near_work.cost

// `typed` is the key of a typed word, and `found` is that of the person's word which it matched.
pub data Hit { fit: Fit, typed: Text, found: Text }

// The keys of all the words by which a person can be found.
pub data Keywords {
  names: List<Text>,
  // Leads from a nickname to the name that it's for.
  nicknames: Map<Text, Text>,
  // Their title, their duties and what they head.
  own_work: List<Text>,
  teams: List<Text>,
}

pub spec fn answers_to(person: Person, key: Text) -> Bool { name_keys(person.name).has(key) }

// They have every word of the person's name, and no name that they don't answer to.
pub spec fn Keywords.has_names_of(self, person: Person) -> Bool {
  @names == name_keys(person.name) and every key in words.keys(person.name) { @names.has(key) }
}

pub fn Keywords.new(company: Company, id: PersonId) -> Keywords {
  require id < company.people.size
  claim result.has_names_of(company.people[id])

  // A head has every word of "Head of" their department among their own.
  claim every department in company.departments {
    if department.head == id {
      every key in words.keys("Head of {department.name}") { result.own_work.has(key) }
    }
  }

  person = company.people[id]
  duties = person.duties + company.headships(id)

  // A last name has no nicknames: Mr. Al-Farsi isn't an Alexander.
  (first_names, _) = person.name.cut_last(' ')
  pairs =
    words.keys(first_names).flat_map(name => nicknames.of(name).map(nickname => (nickname, name)))
  departments = person.teams.flat_map(team => branches.path_to(company, team))
  Keywords {
    names: name_keys(person.name),
    nicknames: Map.of(pairs, pair => pair),
    own_work: words.keys(person.title) + duties.flat_map(duty => words.keys(duty)),
    teams: departments.flat_map(team => words.keys(company.departments[team].name)),
  }
}

// Anne-Marie de Vries answers to each of her four words, and to "annemarie" and "devries".
fn name_keys(name: Str) -> List<Text> {
  var joined = ""
  for part in name.replace("-", "").split(' ') {
    is_particle = part.chars.list().all(unicode.is_lower)
    joined.add(if is_particle { part } else { "{part} " })
  }

  parts = words.keys(name)
  parts + words.keys(joined).filter(key => not parts.has(key))
}

// The word that was found is this person's own, and is of the kind that the hit says.
spec fn Keywords.is_true_hit(self, hit: Hit) -> Bool {
  @word_that_fits(hit.typed, hit.fit) == hit.found and match hit.fit {
    :exact_name => @names.has(hit.found) and hit.found == hit.typed
    :nickname => @nicknames.get(hit.typed) == hit.found
    :part_of_name | :near_name => @names.has(hit.found)
    :own_work | :part_of_work => @own_work.has(hit.found)
    :team | :part_of_team => @teams.has(hit.found)
    :near_work => @own_work.has(hit.found) or @teams.has(hit.found)
  }
}

spec fn Keywords.has_none_closer(self, typed: Str, best: Hit?) -> Bool {
  every fit: Fit {
    if @word_that_fits(typed, fit) is not none { best is some(hit) and hit.fit.cost <= fit.cost }
  }
}

// Returns the closest match with any of the term's words.
pub fn Keywords.best_hit(self, term: Term) -> Hit? {
  claim (result is some(hit) and hit.fit == :exact_name) == any typed in term { @names.has(typed) }
  claim if result is some(hit) { term.has(hit.typed) and @is_true_hit(hit) }
  claim every typed in term { @has_none_closer(typed, result) }

  term.filter_map(typed => @hit(typed)).min_by(hit => hit.fit.cost)
}

// Someone whose work or team has the very word that was typed fits it more closely than someone
// whose work and teams don't, unless it matched that person's name.
pub proof fn a_whole_word_fits_best(owner: Keywords, other: Keywords, typed: Text) {
  require owner.own_work.has(typed) or owner.teams.has(typed)
  require not other.own_work.has(typed), not other.teams.has(typed)
  claim owner.best_hit([typed]) is some(whole)
    and if other.best_hit([typed]) is some(rival) {
      whole.fit.cost < rival.fit.cost or rival.fit is :exact_name | :nickname | :part_of_name
    }
}

fn Keywords.hit(self, typed: Str) -> Hit? {
  claim (result is some(hit) and hit.fit == :exact_name) == @names.has(typed)
  claim if result is some(hit) { hit.typed == typed and @is_true_hit(hit) }
  claim @has_none_closer(typed, result)

  for fit in Fit.all {
    if @word_that_fits(typed, fit) is some(found) { return Hit { fit, typed, found } }
  }

  none
}

// Two letters turn up in too many words, and four are a slip away from too many.
const least_inside_name = 3
const least_stem = 3
const least_near_work = 5

fn Keywords.word_that_fits(self, typed: Str, fit: Fit) -> Text? {
  match fit {
    :exact_name => if @names.has(typed) { typed } else { none }
    :nickname => @nicknames.get(typed)
    :part_of_name => @names.first_where(name => is_part_of(typed, name))
    :own_work => if @own_work.has(typed) { typed } else { none }
    :team => if @teams.has(typed) { typed } else { none }
    :part_of_work => @own_work.first_where(word => word.starts_with(stem(typed)))
    :part_of_team => @teams.first_where(word => word.starts_with(stem(typed)))
    :near_name => @names.first_where(name => is_nearly(typed, name))
    :near_work if typed.char_count() < least_near_work => none
    :near_work => (@own_work + @teams).first_where(word => is_nearly(typed, word))
  }
}

fn is_part_of(typed: Str, name: Str) -> Bool {
  name.starts_with(typed) or (typed.char_count() >= least_inside_name and name.contains(typed))
}

fn is_nearly(typed: Str, word: Str) -> Bool {
  spelling.is_near(typed, word) or spelling.is_near_start(typed, word)
}

// Takes off a common ending, so that "buys" and "buying" find a buyer.
fn stem(typed: Str) -> Str {
  for ending in ["ing", "s"] {
    if typed.strip_suffix(ending) is some(rest) and rest.char_count() >= least_stem { return rest }
  }

  typed
}
