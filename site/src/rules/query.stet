// Reads what was typed, which may be a few fragments or a whole sentence.
import ./words

// The keys of words that were joined by "or". A person has to match one of them.
pub type Term = List<Text>

const filler = words.keys("""
  a about an and anybody anyone at ask called can could deals does find for from handles has help
  i I'm in is it's knows like looking looks after maybe me my name named need needs of on or our
  perhaps person please possibly probably runs somebody someone something speak talk team the
  think to today who who's with works
  """)

// `names` has the keys of people's names, which are never dropped: An and Can are names too.
pub fn parse(typed: Str, names: Set<Text>) -> List<Term> {
  keys = words.keys(typed.replace("/", " or "))

  // A word on its own may be the start of something, as "the" is of Theodore.
  if keys.size == 1 { return [keys] }

  var terms = List<Term>(), follows_or = false
  for key in keys {
    if filler.has(key) and not names.has(key) {
      if key == "or" { follows_or = true }
      continue
    }

    if follows_or and edit terms.last() is some(term) { term.push(key) } else { terms.push([key]) }
    follows_or = false
  }

  terms
}
