// Divides the typed words into guesses at who is wanted, by where "or" stands among them.
import ./filler { Word }

// The keys of words that were joined by "or". A person has to match one of them.
pub type Term = List<Text>

// One whole description of a person, who has to match all of its terms.
pub type Guess = List<Term>

// Words are cut into sides at each "or", and into terms everywhere else.
type Cut = at_or | except_at_or

fn Cut.comes_before(self, word: Word) -> Bool { word.follows_or == (self == :at_or) }

// The number of cuts between the first word and the one at `at`.
spec fn cuts_up_to(typed: [Word], cut: Cut, at: Int) -> Int {
  decreases at
  claim 0 <= result <= max(at, 0)

  if at <= 0 or at >= typed.size { return 0 }
  is_cut = match cut {
    :at_or => typed[at].follows_or
    :except_at_or => not typed[at].follows_or
  }

  cuts_up_to(typed, cut, at - 1) + if is_cut { 1 } else { 0 }
}

// The keys of those among the first `count` words that come after just `cuts` cuts, in order.
spec fn run_after(typed: [Word], cut: Cut, cuts: Int, count: Int) -> [Text] {
  require 0 <= count <= typed.size

  range_list(0, count).filter(at => cuts_up_to(typed, cut, at) == cuts).map(at => typed[at].key)
}

spec fn is_cut_into(typed: [Word], cut: Cut, runs: [List<Text>]) -> Bool {
  runs.size == (if typed.is_empty() { 0 } else { cuts_up_to(typed, cut, typed.size - 1) + 1 })
    and every cuts, run in runs { run == run_after(typed, cut, cuts, typed.size) }
}

spec fn is_alone_on_its_side(typed: [Word], at: Int) -> Bool {
  require 0 <= at < typed.size

  (at == 0 or typed[at].follows_or) and (at == typed.size - 1 or typed[at + 1].follows_or)
}

spec fn has_whole_guesses(typed: [Word]) -> Bool {
  (any at in 1..typed.size { typed[at].follows_or })
    and every at in 0..typed.size { not is_alone_on_its_side(typed, at) }
}

pub fn guesses(typed: [Word]) -> List<Guess> {
  // Each side of "or" is a guess that needs all of its words.
  claim if has_whole_guesses(typed) {
    result.size == cuts_up_to(typed, :at_or, typed.size - 1) + 1 and every side, guess in result {
      guess == run_after(typed, :at_or, side, typed.size).map(key => [key])
    }
  }

  // Or else there's one guess, in which only the words that "or" joins are alternatives.
  claim if not has_whole_guesses(typed) {
    result is [terms] and is_cut_into(typed, :except_at_or, terms)
  }

  // Either way, no word is lost, and none is made up.
  claim every word in typed {
    any guess in result {
      any term in guess { term.has(word.key) }
    }
  }

  claim every guess in result {
    every term in guess {
      not term.is_empty() and every key in term {
        any word in typed { word.key == key }
      }
    }
  }

  // With no "or", each word has to match by itself.
  claim if every word in typed { not word.follows_or } { result == [typed.map(word => [word.key])] }

  // A guess with no terms would match everybody.
  claim result.size >= 1 and every guess in result { guess.is_empty() == typed.is_empty() }

  sides = split(typed, :at_or)

  // "Bill Hartley or Anne-Marie Dubois" is two whole guesses.
  if sides.size >= 2 and sides.all(side => side.size >= 2) {
    return sides.map(side => side.map(key => [key]))
  }

  // In "purchasing Bill or Will", only the words on either side of "or" are alternatives.
  [split(typed, :except_at_or)]
}

// Returns the runs of keys between the cuts.
fn split(typed: [Word], cut: Cut) -> List<List<Text>> {
  claim is_cut_into(typed, cut, result)
  claim every word in typed {
    any run in result { run.has(word.key) }
  }

  claim every run in result {
    not run.is_empty() and every key in run {
      any word in typed { word.key == key }
    }
  }

  claim if cut == :at_or {
    has_whole_guesses(typed) == (result.size >= 2 and every run in result { run.size >= 2 })
  }

  claim if every word in typed { cut.comes_before(word) } {
    result == typed.map(word => [word.key])
  }

  var runs = List<List<Text>>()
  for at, word in typed {
    // The runs hold just the words so far, each in the run that its cuts lead to.
    invariant runs.size == if at == 0 { 0 } else { cuts_up_to(typed, cut, at - 1) + 1 }
    invariant every done in 0..at {
      cuts_up_to(typed, cut, done) < runs.size
        and runs[cuts_up_to(typed, cut, done)].has(typed[done].key)
    }

    invariant if every other in typed { cut.comes_before(other) } {
      runs == typed[..at].map(done => [done.key])
    }

    invariant every cuts, run in runs { run == run_after(typed, cut, cuts, at) }
    invariant every run in runs {
      not run.is_empty() and every key in run {
        any other in typed { other.key == key }
      }
    }

    // These three follow whether there are several sides, and whether one has a single word.
    invariant if cut == :at_or {
      (runs.size >= 2) == any done in 1..at { typed[done].follows_or }
    }

    invariant if cut == :at_or and at > 0 {
      (runs[runs.size - 1].size == 1) == (at == 1 or typed[at - 1].follows_or)
    }

    invariant if cut == :at_or {
      (any i in 0..runs.size - 1 { runs[i].size == 1 })
        == any done in 0..at - 1 { is_alone_on_its_side(typed, done) }
    }

    // No earlier word belongs to a run that begins here.
    proof filter_none(range_list(0, at), done => cuts_up_to(typed, cut, done) == runs.size)
    if cut.comes_before(word) or runs.is_empty() { runs.push([]) }
    runs[runs.size - 1].push(word.key)
  }

  runs
}
