// Reads what was typed, which may be a few fragments or a whole sentence.
import ./words

// The keys of words that were joined by "or". A person has to match one of them.
pub type Term = List<Text>

// One whole description of a person, who has to match all of its terms.
pub type Guess = List<Term>

const filler = words.keys("""
  a about an and anybody anyone at ask called can could deals does find for from handles has help
  i I'm in is it's knows like looking looks after maybe me my name named need needs of on or our
  perhaps person please possibly probably runs somebody someone something speak talk team the
  think to today who who's with works
  """)

// `names` has the keys of people's names, which are never dropped: An and Can are names too.
pub fn parse(typed: Str, names: Set<Text>) -> List<Guess> {
  keys = words.keys(typed.replace("/", " or "))

  // A word on its own may be the start of something, as "the" is of Theodore.
  if keys.size == 1 { return [[keys]] }

  sides = split_at_or(keys, names)

  // "Bill Hartley or Anne-Marie Dubois" is two whole guesses.
  if sides.size >= 2 and sides.all(side => side.size >= 2) {
    return sides.map(side => side.map(key => [key]))
  }

  [join_at_edges(sides)]
}

// Drops the filler, and returns the runs of words that "or" separates. None of them is empty.
fn split_at_or(keys: [Text], names: Set<Text>) -> List<List<Text>> {
  var runs: List<List<Text>> = [[]]
  for key in keys {
    if names.has(key) or not filler.has(key) {
      runs[runs.size - 1].push(key)
    } else if key == "or" {
      runs.push([])
    }
  }

  runs.filter(run => not run.is_empty())
}

// In "purchasing Bill or Will", only the words on either side of "or" are alternatives.
fn join_at_edges(sides: [List<Text>]) -> Guess {
  var terms = List<Term>()
  for side in sides {
    for i, key in side {
      if i == 0 and edit terms.last() is some(term) { term.push(key) } else { terms.push([key]) }
    }
  }

  terms
}
