// Drops the words that say nothing about who is wanted, and notes where "or" stood among the rest.
import ./words

// A typed word that isn't filler. Filler may come between it and an "or", and an "or" that doesn't
// join two words is just filler itself.
pub data Word { key: Text, follows_or: Bool = false, precedes_or: Bool = false }

pub fn Word.is_beside_or(self) -> Bool { @follows_or or @precedes_or }

const filler = words.keys("""
  a about an and anybody anyone at ask called can could deals do does find for from handles has help
  i I'm in is it's knows like looking looks after maybe me my name named need needs of on or our
  perhaps person please possibly probably runs somebody someone something speak talk team the
  think to today who who's with works
  """)

pub spec fn is_word(key: Text, names: Set<Text>) -> Bool { names.has(key) or not filler.has(key) }

spec fn is_all_filler(keys: [Text], names: Set<Text>, from: Int, to: Int) -> Bool {
  require 0 <= from, to <= keys.size

  every at in from..to { not is_word(keys[at], names) }
}

// The word at `at`, which is beside an "or" if only filler comes between them, and there's a word
// somewhere beyond it.
spec fn word_at(keys: [Text], names: Set<Text>, at: Int) -> Word {
  require 0 <= at < keys.size

  Word {
    key: keys[at],
    follows_or: not is_all_filler(keys, names, 0, at) and any before in 0..at {
      keys[before] == "or" and is_all_filler(keys, names, before, at)
    },
    precedes_or: not is_all_filler(keys, names, at + 1, keys.size)
      and any after in at + 1..keys.size {
        keys[after] == "or" and is_all_filler(keys, names, at + 1, after + 1)
      },
  }
}

// Where the words are among the first `count` keys.
spec fn word_places(keys: [Text], names: Set<Text>, count: Int) -> [Int] {
  require 0 <= count <= keys.size
  claim every at in result { 0 <= at < count }

  range_list(0, count).filter(at => is_word(keys[at], names))
}

pub spec fn are_words_of(keys: [Text], names: Set<Text>, found: [Word]) -> Bool {
  places = word_places(keys, names, keys.size)
  found.size == places.size and every i, at in places { found[i] == word_at(keys, names, at) }
}

pub spec fn is_each_or_between_words(found: [Word]) -> Bool {
  every at, word in found {
    word.follows_or == (at > 0 and found[at - 1].precedes_or)
      and word.precedes_or == (at + 1 < found.size and found[at + 1].follows_or)
  }
}

// `names` has the keys of people's names, which are never dropped: An and Can are names too.
pub fn drop_filler(keys: [Text], names: Set<Text>) -> List<Word> {
  claim result.map(word => word.key) == keys.filter(key => is_word(key, names))
  claim are_words_of(keys, names, result)
  claim is_each_or_between_words(result)

  var found = List<Word>(), follows_or = false
  for at, key in keys {
    invariant found.map(word => word.key) == keys[..at].filter(it => is_word(it, names))
    invariant found.size == word_places(keys, names, at).size
    invariant is_each_or_between_words(found)
    invariant found.is_empty() == is_all_filler(keys, names, 0, at)
    invariant follows_or
      == (not found.is_empty() and any before in 0..at {
        keys[before] == "or" and is_all_filler(keys, names, before, at)
      })

    // Every word is finished but the last, which may yet turn out to come before an "or".
    invariant every i in 0..found.size - 1 {
      found[i] == word_at(keys, names, word_places(keys, names, at)[i])
    }

    invariant if word_places(keys, names, at).last() is some(last) {
      is_all_filler(keys, names, last + 1, at)
        and found[found.size - 1].key == keys[last]
        and found[found.size - 1].follows_or == word_at(keys, names, last).follows_or
        and not found[found.size - 1].precedes_or
        and follows_or == any after in last + 1..at {
          keys[after] == "or" and is_all_filler(keys, names, last + 1, after + 1)
        }
    }

    if names.has(key) or not filler.has(key) {
      if edit found.last() is some(word) { word.precedes_or = follows_or }
      found.push(Word { key, follows_or })
      follows_or = false
    } else if key == "or" {
      follows_or = not found.is_empty()
    }
  }

  found
}
