// When a search finds nobody, tries it again without the words that the directory doesn't know.
import ./filler { Word }
import ./guessing
import ./matching { Keywords }
import ./search { Match }

// `left_out` has the keys of the typed words that `matches` doesn't go by.
pub data Outcome { matches: List<Match>, left_out: List<Text> = [] }

spec fn is_known(everyone: [Keywords], key: Text) -> Bool {
  any keywords in everyone { keywords.best_hit([key]) is not none }
}

pub fn find(everyone: [Keywords], typed: [Word]) -> Outcome {
  // A search that finds somebody is never loosened.
  claim if not matches_for(everyone, typed).is_empty() { result.left_out.is_empty() }
  claim if result.left_out.is_empty() { result.matches == matches_for(everyone, typed) }

  // One that finds nobody gives what it would have if its unknown words hadn't been typed.
  spec rest = typed.filter(word => word.is_beside_or() or is_known(everyone, word.key))
  claim if matches_for(everyone, typed).is_empty() {
    if rest.is_empty() {
      result.matches.is_empty()
    } else {
      result.matches == matches_for(everyone, rest)
    }
  }

  // No word is dropped unless it's reported, and none that's reported matches anybody.
  claim result.matches == matches_for(
    everyone,
    typed.filter(word => word.is_beside_or() or not result.left_out.has(word.key)),
  )
  claim every key in result.left_out {
    (any word in typed { word.key == key and not word.is_beside_or() })
      and not is_known(everyone, key)
  }

  // Words are only left out if that finds somebody.
  claim if result.matches.is_empty() { result.left_out.is_empty() }

  as_typed = Outcome { matches: matches_for(everyone, typed) }
  if not as_typed.matches.is_empty() { return as_typed }

  // A word next to "or" is a guess, and stays.
  left_out = typed
    .filter(word => not word.is_beside_or() and matches_nobody(everyone, word.key))
    .map(word => word.key)
  kept = typed.filter(word => word.is_beside_or() or not left_out.has(word.key))
  prove every word in typed {
    word.is_beside_or() or left_out.has(word.key) == matches_nobody(everyone, word.key)
  }

  prove kept == rest
  if left_out.is_empty() or kept.is_empty() { return as_typed }

  matches = matches_for(everyone, kept)
  if matches.is_empty() { as_typed } else { Outcome { matches, left_out } }
}

fn matches_for(everyone: [Keywords], typed: [Word]) -> List<Match> {
  search.search(everyone, guessing.guesses(typed))
}

fn matches_nobody(everyone: [Keywords], key: Text) -> Bool {
  everyone.all(keywords => keywords.best_hit([key]) is none)
}
