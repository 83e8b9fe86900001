import ./company { Department, Person }
import ./fixtures { company_of, january, plain_words }
import ./schedule { Schedule }

fn shop() -> Company {
  departments = [
    Department { name: "Buying" },
    Department { name: "Food", parent: 0 },
    Department { name: "Tools", parent: 0 },
    Department { name: "Sales" },
  ]
  off_monday = Schedule { days_off: [1] }
  people = [
    Person { name: "William Ash", teams: [1, 2], schedule: off_monday, stand_in: 3 },
    Person { name: "Bill Birch", teams: [2] },
    Person { name: "Bill Cedar", teams: [3], schedule: off_monday },
    Person { name: "Dora Elm", teams: [3] },
  ]
  company_of(people, departments: departments)
}

fn bills() -> Listing { Directory(shop()).look_up("bill", january(4)) }

test "narrowing keeps the order, and a stand-in may come from outside the search and the branch" {
  rows = bills().narrow(shop(), Filters { branch: 0 })
  expect rows.map(row => (row.found.id, row.chain.contact())) == [(1, 1), (0, 3)]
}

test "a count follows the search and both filters" {
  expect bills().count(shop(), Filters {}) == 3
  expect bills().count(shop(), Filters { branch: 0 }) == 2
  expect bills().count(shop(), Filters { status: :uncovered }) == 1
  expect bills().count(shop(), Filters { branch: 0, status: :uncovered }) == 0
}

test "a name that's also filler is searched for, but a duty that's filler isn't" {
  people = [Person { name: "Bao Tran", duties: ["the help desk"] }, Person { name: "An Tran" }]
  directory = Directory(company_of(people))
  expect matches(directory, "An Tran").map(found => found.id) == [1]
  expect matches(directory, "help Tran").map(found => found.id) == [0, 1]
}

// Every first name goes with every last name, so somebody matches half of any two guesses.
fn namesakes() -> Directory {
  var people = List<Person>()
  for first in ["Jill", "William", "Will", "Bill"] {
    for last in ["Smyth", "Smith", "Oak"] {
      duties: List<Text> = if people.size % 5 == 0 { ["billing"] } else { [] }
      people.push(Person { name: "{first} {last}", teams: [people.size % 2], duties })
    }
  }

  departments = [Department { name: "Purchasing" }, Department { name: "Sales" }]
  Directory(company_of(people, departments: departments))
}

fn matches(directory: Directory, typed: Str) -> List<Match> {
  directory.look_up(typed, january(4)).rows.map(row => row.found)
}

type KnownWord = bill | will | william | smith | smyth | oak | purchasing | sales
type WholeGuess = List<KnownWord> where 2 <= it.size <= 3
type WholeGuesses = List<WholeGuess> where 2 <= it.size <= 3

test "whole guesses find whoever one finds alone, at their best" (guesses: WholeGuesses) {
  directory = namesakes()
  sides = guesses.map(guess => guess.map(word => Text(word.name)).join(" "))
  ranked = sides
    .flat_map(side => matches(directory, side))
    .sorted_by(found => (found.tier().rank, found.hits.sum(hit => hit.fit.cost), found.id))

  var expected = List<Match>()
  for found in ranked {
    if not expected.any(better => better.id == found.id) { expected.push(found) }
  }

  expect matches(directory, sides.join(each(" or ", ", or maybe ", "/"))) == expected
}

type Token = known(KnownWord) | zebra | quokka | someone | do | or_word
type Sentence = List<Token> where 2 <= it.size <= 7

fn spell(tokens: [Token]) -> Text {
  tokens
    .map(token => Text(match token {
      :known(word) => word.name
      :zebra => "zebra"
      :quokka => "quokka"
      :someone => "someone"
      :do => "do"
      :or_word => "or"
    }))
    .join(" ")
}

// "Find me" keeps a lone "or" from being read as part of a name.
fn matches_of_every_word(directory: Directory, tokens: [Token]) -> List<Match> {
  search.search(directory.everyone, guessing.guesses(plain_words("find me {spell(tokens)}")))
}

test "unknown words are left out just when that turns nobody into somebody" (sentence: Sentence) {
  directory = namesakes()
  tokens = sentence.filter(token => token is not :someone | :do)
  var kept = List<Token>(), unknown = List<Text>()
  for i, token in tokens {
    is_guess = (tokens.get(i - 1) == :or_word and tokens[..i].any(it => it != :or_word))
      or (tokens.get(i + 1) == :or_word and tokens[i + 1..].any(it => it != :or_word))
    if is_guess or token is not :zebra | :quokka {
      kept.push(token)
    } else {
      unknown.push(spell([token]))
    }
  }

  as_typed = matches_of_every_word(directory, tokens)
  shortened = matches_of_every_word(directory, kept)
  is_loosened = as_typed.is_empty() and kept.any(it => it != :or_word) and not shortened.is_empty()
  expect matches(directory, spell(sentence)) == if is_loosened { shortened } else { as_typed }

  left_out = directory.look_up(spell(sentence), january(4)).left_out
  expect if is_loosened { left_out == unknown } else { left_out.is_empty() }
}

table Hedge | text: Str {
  or_word   | "or"
  slash     | "/"
  maybe     | "maybe"
  something | "something"
}

test "filler at either end changes nothing, even if it has an 'or' or a slash" (
  before: List<Hedge>,
  sentence: Sentence,
  after: List<Hedge>,
) {
  directory = namesakes()
  (opening, ending) = (before.map(it => it.text).join(" "), after.map(it => it.text).join(" "))
  expect directory.look_up("{opening} {spell(sentence)} {ending}", january(4))
    == directory.look_up(spell(sentence), january(4))
}
