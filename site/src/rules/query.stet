// Reads what was typed, which may be a few fragments or a whole sentence.
import ./words { Compound }

// The keys of words that were joined by "or". A person has to match one of them.
pub type Term = List<Text>

// One whole description of a person, who has to match all of its terms.
pub type Guess = List<Term>

// A typed word that isn't filler. Filler may come between it and an "or", and an "or" that doesn't
// join two words is just filler itself.
pub data Word { key: Text, follows_or: Bool = false, precedes_or: Bool = false }

pub fn Word.is_beside_or(self) -> Bool { @follows_or or @precedes_or }

const filler = words.keys("""
  a about an and anybody anyone at ask called can could deals do does find for from handles has help
  i I'm in is it's knows like looking looks after maybe me my name named need needs of on or our
  perhaps person please possibly probably runs somebody someone something speak talk team the
  think to today who who's with works
  """)

fn compounds_in(typed: Str) -> List<Compound> { words.compounds(typed.replace("/", " or ")) }

pub spec fn keys_in(typed: Str) -> [Text] { compounds_in(typed).flat_map(parts => parts) }

// "Wi-Fi" is one word if somebody's work has "wifi". Any other hyphen separates words.
fn read_hyphens(typed: [Compound], names: Set<Text>, work: Set<Text>) -> List<Text> {
  // Names are read as they're typed, even if together they spell somebody's work.
  spec apart = typed.flat_map(parts => parts)
  claim if every key in apart { names.has(key) } { result == apart }

  // So is a sentence in which no hyphen hides a word of somebody's work.
  claim if every parts in typed { not work.has(parts.join("")) or parts is [_] } { result == apart }

  // Each word is kept, joined just if that makes it somebody's work and it isn't a name.
  claim every parts in typed {
    if work.has(parts.join("")) and any part in parts { not names.has(part) } {
      result.has(parts.join(""))
    } else {
      every part in parts { result.has(part) }
    }
  }

  // No word is made up that would match nobody.
  claim every key in result { apart.has(key) or work.has(key) }

  typed.flat_map(parts => read_compound(parts, names, work))
}

fn read_compound(parts: Compound, names: Set<Text>, work: Set<Text>) -> List<Text> {
  joined = parts.join("")
  if work.has(joined) and not parts.all(part => names.has(part)) { [joined] } else { parts }
}

spec fn is_word(key: Text, names: Set<Text>) -> Bool { names.has(key) or not filler.has(key) }

spec fn is_all_filler(keys: [Text], names: Set<Text>, from: Int, to: Int) -> Bool {
  require 0 <= from, to <= keys.size

  every at in from..to { not is_word(keys[at], names) }
}

// The word at `at`, which is beside an "or" if only filler comes between them, and there's a word
// somewhere beyond it.
spec fn word_at(keys: [Text], names: Set<Text>, at: Int) -> Word {
  require 0 <= at < keys.size

  Word {
    key: keys[at],
    follows_or: not is_all_filler(keys, names, 0, at) and any before in 0..at {
      keys[before] == "or" and is_all_filler(keys, names, before, at)
    },
    precedes_or: not is_all_filler(keys, names, at + 1, keys.size)
      and any after in at + 1..keys.size {
        keys[after] == "or" and is_all_filler(keys, names, at + 1, after + 1)
      },
  }
}

// Where the words are among the first `count` keys.
spec fn word_places(keys: [Text], names: Set<Text>, count: Int) -> [Int] {
  require 0 <= count <= keys.size
  claim every at in result { 0 <= at < count }

  range_list(0, count).filter(at => is_word(keys[at], names))
}

spec fn are_words_of(keys: [Text], names: Set<Text>, found: [Word]) -> Bool {
  places = word_places(keys, names, keys.size)
  found.size == places.size and every i, at in places { found[i] == word_at(keys, names, at) }
}

spec fn is_each_or_between_words(found: [Word]) -> Bool {
  every at, word in found {
    word.follows_or == (at > 0 and found[at - 1].precedes_or)
      and word.precedes_or == (at + 1 < found.size and found[at + 1].follows_or)
  }
}

// `names` has the keys of people's names, which are never dropped: An and Can are names too.
// `work` has those of their titles, duties and teams.
pub fn parse(typed: Str, names: Set<Text>, work: Set<Text>) -> List<Word> {
  spec all = read_hyphens(compounds_in(typed), names, work)
  claim if every key in keys_in(typed) { names.has(key) } { all == keys_in(typed) }

  spec is_lone_word = all.size == 1 and not typed.has('/')
  claim if is_lone_word { result == [Word { key: all[0] }] }

  // Just the filler is dropped, the order is kept, and each word knows where an "or" is beside it.
  claim is_lone_word or result.map(word => word.key) == all.filter(key => is_word(key, names))
  claim is_lone_word or are_words_of(all, names, result)

  // A word is only beside an "or" that joins it to another word.
  claim is_each_or_between_words(result)

  // No part of anybody's name is ever dropped.
  claim every key in all {
    if names.has(key) {
      any word in result { word.key == key }
    }
  }

  keys = read_hyphens(compounds_in(typed), names, work)

  // A word on its own may be the start of something, as "the" is of Theodore. A slash can't be.
  if keys is [key] and not typed.has('/') { return [Word { key }] }

  drop_filler(keys, names)
}

fn drop_filler(keys: [Text], names: Set<Text>) -> List<Word> {
  claim result.map(word => word.key) == keys.filter(key => is_word(key, names))
  claim are_words_of(keys, names, result)
  claim is_each_or_between_words(result)

  var found = List<Word>(), follows_or = false
  for at, key in keys {
    invariant found.map(word => word.key) == keys[..at].filter(it => is_word(it, names))
    invariant found.size == word_places(keys, names, at).size
    invariant is_each_or_between_words(found)
    invariant found.is_empty() == is_all_filler(keys, names, 0, at)
    invariant follows_or
      == (not found.is_empty() and any before in 0..at {
        keys[before] == "or" and is_all_filler(keys, names, before, at)
      })

    // Every word is finished but the last, which may yet turn out to come before an "or".
    invariant every i in 0..found.size - 1 {
      found[i] == word_at(keys, names, word_places(keys, names, at)[i])
    }

    invariant if word_places(keys, names, at).last() is some(last) {
      is_all_filler(keys, names, last + 1, at)
        and found[found.size - 1].key == keys[last]
        and found[found.size - 1].follows_or == word_at(keys, names, last).follows_or
        and not found[found.size - 1].precedes_or
        and follows_or == any after in last + 1..at {
          keys[after] == "or" and is_all_filler(keys, names, last + 1, after + 1)
        }
    }

    if names.has(key) or not filler.has(key) {
      if edit found.last() is some(word) { word.precedes_or = follows_or }
      found.push(Word { key, follows_or })
      follows_or = false
    } else if key == "or" {
      follows_or = not found.is_empty()
    }
  }

  found
}

// Words are cut into sides at each "or", and into terms everywhere else.
type Cut = at_or | except_at_or

fn Cut.comes_before(self, word: Word) -> Bool { word.follows_or == (self == :at_or) }

// The number of cuts between the first word and the one at `at`.
spec fn cuts_up_to(typed: [Word], cut: Cut, at: Int) -> Int {
  decreases at
  claim 0 <= result <= max(at, 0)

  if at <= 0 or at >= typed.size { return 0 }
  is_cut = match cut {
    :at_or => typed[at].follows_or
    :except_at_or => not typed[at].follows_or
  }

  cuts_up_to(typed, cut, at - 1) + if is_cut { 1 } else { 0 }
}

// The keys of those among the first `count` words that come after just `cuts` cuts, in order.
spec fn run_after(typed: [Word], cut: Cut, cuts: Int, count: Int) -> [Text] {
  require 0 <= count <= typed.size

  range_list(0, count).filter(at => cuts_up_to(typed, cut, at) == cuts).map(at => typed[at].key)
}

spec fn is_cut_into(typed: [Word], cut: Cut, runs: [List<Text>]) -> Bool {
  runs.size == (if typed.is_empty() { 0 } else { cuts_up_to(typed, cut, typed.size - 1) + 1 })
    and every cuts, run in runs { run == run_after(typed, cut, cuts, typed.size) }
}

spec fn is_alone_on_its_side(typed: [Word], at: Int) -> Bool {
  require 0 <= at < typed.size

  (at == 0 or typed[at].follows_or) and (at == typed.size - 1 or typed[at + 1].follows_or)
}

spec fn has_whole_guesses(typed: [Word]) -> Bool {
  (any at in 1..typed.size { typed[at].follows_or })
    and every at in 0..typed.size { not is_alone_on_its_side(typed, at) }
}

pub fn guesses(typed: [Word]) -> List<Guess> {
  // Each side of "or" is a guess that needs all of its words.
  claim if has_whole_guesses(typed) {
    result.size == cuts_up_to(typed, :at_or, typed.size - 1) + 1 and every side, guess in result {
      guess == run_after(typed, :at_or, side, typed.size).map(key => [key])
    }
  }

  // Or else there's one guess, in which only the words that "or" joins are alternatives.
  claim if not has_whole_guesses(typed) {
    result is [terms] and is_cut_into(typed, :except_at_or, terms)
  }

  // Either way, no word is lost, and none is made up.
  claim every word in typed {
    any guess in result {
      any term in guess { term.has(word.key) }
    }
  }

  claim every guess in result {
    every term in guess {
      not term.is_empty() and every key in term {
        any word in typed { word.key == key }
      }
    }
  }

  // With no "or", each word has to match by itself.
  claim if every word in typed { not word.follows_or } { result == [typed.map(word => [word.key])] }

  // A guess with no terms would match everybody.
  claim result.size >= 1 and every guess in result { guess.is_empty() == typed.is_empty() }

  sides = split(typed, :at_or)

  // "Bill Hartley or Anne-Marie Dubois" is two whole guesses.
  if sides.size >= 2 and sides.all(side => side.size >= 2) {
    return sides.map(side => side.map(key => [key]))
  }

  // In "purchasing Bill or Will", only the words on either side of "or" are alternatives.
  [split(typed, :except_at_or)]
}

// Returns the runs of keys between the cuts.
fn split(typed: [Word], cut: Cut) -> List<List<Text>> {
  claim is_cut_into(typed, cut, result)
  claim every word in typed {
    any run in result { run.has(word.key) }
  }

  claim every run in result {
    not run.is_empty() and every key in run {
      any word in typed { word.key == key }
    }
  }

  claim if cut == :at_or {
    has_whole_guesses(typed) == (result.size >= 2 and every run in result { run.size >= 2 })
  }

  claim if every word in typed { cut.comes_before(word) } {
    result == typed.map(word => [word.key])
  }

  var runs = List<List<Text>>()
  for at, word in typed {
    // The runs hold just the words so far, each in the run that its cuts lead to.
    invariant runs.size == if at == 0 { 0 } else { cuts_up_to(typed, cut, at - 1) + 1 }
    invariant every done in 0..at {
      cuts_up_to(typed, cut, done) < runs.size
        and runs[cuts_up_to(typed, cut, done)].has(typed[done].key)
    }

    invariant if every other in typed { cut.comes_before(other) } {
      runs == typed[..at].map(done => [done.key])
    }

    invariant every cuts, run in runs { run == run_after(typed, cut, cuts, at) }
    invariant every run in runs {
      not run.is_empty() and every key in run {
        any other in typed { other.key == key }
      }
    }

    // These three follow whether there are several sides, and whether one has a single word.
    invariant if cut == :at_or {
      (runs.size >= 2) == any done in 1..at { typed[done].follows_or }
    }

    invariant if cut == :at_or and at > 0 {
      (runs[runs.size - 1].size == 1) == (at == 1 or typed[at - 1].follows_or)
    }

    invariant if cut == :at_or {
      (any i in 0..runs.size - 1 { runs[i].size == 1 })
        == any done in 0..at - 1 { is_alone_on_its_side(typed, done) }
    }

    // No earlier word belongs to a run that begins here.
    proof filter_none(range_list(0, at), done => cuts_up_to(typed, cut, done) == runs.size)
    if cut.comes_before(word) or runs.is_empty() { runs.push([]) }
    runs[runs.size - 1].push(word.key)
  }

  runs
}
