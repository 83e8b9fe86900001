// Reads what was typed, which may be a few fragments or a whole sentence. The words that this
// finds go on to guessing.stet.
import ./filler { Word, are_words_of, drop_filler, is_each_or_between_words, is_word }
import ./hyphens { read_hyphens }
import ./vocabulary { Vocabulary }
import ./words { Compound }

fn compounds_in(typed: Str) -> List<Compound> { words.compounds(typed.replace("/", " or ")) }

pub spec fn keys_in(typed: Str) -> [Text] { compounds_in(typed).flat_map(parts => parts) }

pub fn parse(typed: Str, known: Vocabulary) -> List<Word> {
  spec all = read_hyphens(compounds_in(typed), known)
  claim if every key in keys_in(typed) { known.names.has(key) } { all == keys_in(typed) }

  spec is_lone_word = all.size == 1 and not typed.has('/')
  claim if is_lone_word { result == [Word { key: all[0] }] }

  // Just the filler is dropped, the order is kept, and each word knows where an "or" is beside it.
  claim is_lone_word or result.map(word => word.key) == all.filter(key => is_word(key, known.names))
  claim is_lone_word or are_words_of(all, known.names, result)

  // A word is only beside an "or" that joins it to another word.
  claim is_each_or_between_words(result)

  // No part of anybody's name is ever dropped.
  claim every key in all {
    if known.names.has(key) {
      any word in result { word.key == key }
    }
  }

  keys = read_hyphens(compounds_in(typed), known)

  // A word on its own may be the start of something, as "the" is of Theodore. A slash can't be.
  if keys is [key] and not typed.has('/') { return [Word { key }] }

  drop_filler(keys, known.names)
}
