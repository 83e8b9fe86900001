// Reads what was typed, which may be a few fragments or a whole sentence.
import ./words

// The keys of words that were joined by "or". A person has to match one of them.
pub type Term = List<Text>

// One whole description of a person, who has to match all of its terms.
pub type Guess = List<Term>

// A typed word that isn't filler. Filler may come between it and an "or".
pub data Word { key: Text, follows_or: Bool = false, precedes_or: Bool = false }

pub fn Word.is_beside_or(self) -> Bool { @follows_or or @precedes_or }

const filler = words.keys("""
  a about an and anybody anyone at ask called can could deals do does find for from handles has help
  i I'm in is it's knows like looking looks after maybe me my name named need needs of on or our
  perhaps person please possibly probably runs somebody someone something speak talk team the
  think to today who who's with works
  """)

// `names` has the keys of people's names, which are never dropped: An and Can are names too.
pub fn parse(typed: Str, names: Set<Text>) -> List<Word> {
  keys = words.keys(typed.replace("/", " or "))

  // A word on its own may be the start of something, as "the" is of Theodore.
  if keys is [key] { return [Word { key }] }

  var found = List<Word>(), follows_or = false
  for key in keys {
    if names.has(key) or not filler.has(key) {
      found.push(Word { key, follows_or })
      follows_or = false
    } else if key == "or" {
      if edit found.last() is some(word) { word.precedes_or = true }
      follows_or = true
    }
  }

  found
}

pub fn guesses(typed: [Word]) -> List<Guess> {
  sides = split_at_or(typed)

  // "Bill Hartley or Anne-Marie Dubois" is two whole guesses.
  if sides.size >= 2 and sides.all(side => side.size >= 2) {
    return sides.map(side => side.map(key => [key]))
  }

  [join_at_edges(sides)]
}

// Returns the runs of keys that "or" separates. None of them is empty.
fn split_at_or(typed: [Word]) -> List<List<Text>> {
  var sides = List<List<Text>>()
  for word in typed {
    if word.follows_or or sides.is_empty() { sides.push([]) }
    sides[sides.size - 1].push(word.key)
  }

  sides
}

// In "purchasing Bill or Will", only the words on either side of "or" are alternatives.
fn join_at_edges(sides: [List<Text>]) -> Guess {
  var terms = List<Term>()
  for side in sides {
    for i, key in side {
      if i == 0 and edit terms.last() is some(term) { term.push(key) } else { terms.push([key]) }
    }
  }

  terms
}
