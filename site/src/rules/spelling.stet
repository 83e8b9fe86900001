// Decides whether what was typed is a slip of the keys away from a word.

// Nearly every short word is one slip from another, so those have to be spelled right.
table allowed_slips(letters: Int) -> Int {
  ..=3  => 0
  4..=7 => 1
  else  => 2
}

const least_start = 5

pub fn is_near(typed: Str, word: Str) -> Bool {
  allowed = allowed_slips(typed.char_count())
  if (typed.char_count() - word.char_count()).abs() > allowed { return false }
  slips(typed.chars.list(), word.chars.list()) <= allowed
}

// Whether `typed` is one slip from the start of `word`, as it is when a word is half typed.
pub fn is_near_start(typed: Str, word: Str) -> Bool {
  (letters, whole) = (typed.chars.list(), word.chars.list())
  if letters.size < least_start or whole.size < letters.size - 1 { return false }
  slips_to_starts(letters, whole[..min(letters.size + 1, whole.size)]).any(count => count <= 1)
}

// A slip is a letter that's added, dropped or changed, or two neighbors that are swapped.
fn slips(a: [Char], b: [Char]) -> Int { slips_to_starts(a, b)[b.size] }

// Returns the slips between `a` and each start of `b`, from the empty one to the whole.
fn slips_to_starts(a: [Char], b: [Char]) -> List<Int> {
  // costs[i][j] is the answer for the first i letters of `a` and the first j of `b`.
  var costs = List.filled_by(a.size + 1, i => List.filled_by(b.size + 1, j => Int(i) + j))
  for i in 1..=a.size {
    for j in 1..=b.size {
      changed = costs[i - 1][j - 1] + Int(a[i - 1] != b[j - 1])
      costs[i][j] = min(changed, min(costs[i - 1][j], costs[i][j - 1]) + 1)
      if i > 1 and j > 1 and a[i - 1] == b[j - 2] and a[i - 2] == b[j - 1] {
        costs[i][j] = min(costs[i][j], costs[i - 2][j - 2] + 1)
      }
    }
  }

  costs[a.size]
}
