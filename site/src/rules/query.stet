// Reads what was typed, which may be a few fragments or a whole sentence.
import ./words

// The keys of words that were joined by "or". A person has to match one of them.
pub type Term = List<Text>

const filler = words.keys("""
  a about an and anybody anyone at ask called can could deals does find for from handles has help
  i I'm in is it's knows like looking looks after maybe me my name named need needs of on or our
  perhaps person please possibly probably runs somebody someone something speak talk team the
  think to today who who's with works
  """)

// `names` has the keys of people's names, which are never dropped: An and Can are names too.
pub fn parse(typed: Str, names: Set<Text>) -> List<Term> {
  keys = words.keys(typed.replace("/", " or "))

  // A word on its own may be the start of something, as "the" is of Theodore.
  if keys.size == 1 { return [keys] }

  guesses = split_at_or(keys, names)

  // "Bill Hartley or Will Okafor" is two whole guesses, and has to find both people.
  if guesses is [first, _, ..] and guesses.all(guess => guess.size == first.size) {
    return List.filled_by(first.size, i => guesses.map(guess => guess[i]))
  }

  join_at_edges(guesses)
}

// Drops the filler, and returns the runs of words that "or" separates. None of them is empty.
fn split_at_or(keys: [Text], names: Set<Text>) -> List<List<Text>> {
  var runs: List<List<Text>> = [[]]
  for key in keys {
    if names.has(key) or not filler.has(key) {
      runs[runs.size - 1].push(key)
    } else if key == "or" {
      runs.push([])
    }
  }

  runs.filter(run => not run.is_empty())
}

// In "purchasing Bill or Will", only the words on either side of "or" are alternatives.
fn join_at_edges(guesses: [List<Text>]) -> List<Term> {
  var terms = List<Term>()
  for guess in guesses {
    for i, key in guess {
      if i == 0 and edit terms.last() is some(term) { term.push(key) } else { terms.push([key]) }
    }
  }

  terms
}
