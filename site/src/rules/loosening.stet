// When a search finds nobody, tries it again without the words that the directory doesn't know.
import ./filler { Word }
import ./guessing
import ./matching { Entry }
import ./search { Match }

// `left_out` has the keys of the typed words that `matches` doesn't go by.
pub data Outcome { matches: List<Match>, left_out: List<Text> = [] }

spec fn is_known(entries: [Entry], key: Text) -> Bool {
  any entry in entries { entry.best_hit([key]) is not none }
}

pub fn find(entries: [Entry], typed: [Word]) -> Outcome {
  // A search that finds somebody is never loosened.
  claim if not matches_for(entries, typed).is_empty() { result.left_out.is_empty() }
  claim if result.left_out.is_empty() { result.matches == matches_for(entries, typed) }

  // One that finds nobody gives what it would have if its unknown words hadn't been typed.
  spec rest = typed.filter(word => word.is_beside_or() or is_known(entries, word.key))
  claim if matches_for(entries, typed).is_empty() {
    if rest.is_empty() {
      result.matches.is_empty()
    } else {
      result.matches == matches_for(entries, rest)
    }
  }

  // No word is dropped unless it's reported, and none that's reported matches anybody.
  claim result.matches == matches_for(
    entries,
    typed.filter(word => word.is_beside_or() or not result.left_out.has(word.key)),
  )
  claim every key in result.left_out {
    (any word in typed { word.key == key and not word.is_beside_or() })
      and not is_known(entries, key)
  }

  // Words are only left out if that finds somebody.
  claim if result.matches.is_empty() { result.left_out.is_empty() }

  as_typed = Outcome { matches: matches_for(entries, typed) }
  if not as_typed.matches.is_empty() { return as_typed }

  // A word next to "or" is a guess, and stays.
  left_out = typed
    .filter(word => not word.is_beside_or() and matches_nobody(entries, word.key))
    .map(word => word.key)
  kept = typed.filter(word => word.is_beside_or() or not left_out.has(word.key))
  prove every word in typed {
    word.is_beside_or() or left_out.has(word.key) == matches_nobody(entries, word.key)
  }

  prove kept == rest
  if left_out.is_empty() or kept.is_empty() { return as_typed }

  matches = matches_for(entries, kept)
  if matches.is_empty() { as_typed } else { Outcome { matches, left_out } }
}

fn matches_for(entries: [Entry], typed: [Word]) -> List<Match> {
  search.search(entries, guessing.guesses(typed))
}

fn matches_nobody(entries: [Entry], key: Text) -> Bool {
  entries.all(entry => entry.best_hit([key]) is none)
}
