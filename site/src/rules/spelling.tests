expect is_near(each("okafr", "okaffor", "okafur", "okafro"), "okafor")
expect not is_near("okfur", "okafor")
expect is_near("purchesign", "purchasing") and not is_near("perchesign", "purchasing")
expect not is_near("tim", "tom")
expect is_near("иван", "ивян")
expect is_near_start(each("purchs", "prucha", "perch"), "purchasing")
expect not is_near_start(each("perc", "perchs"), "purchasing")

test "four to seven typed letters may have one slip, and more may have two" {
  for (letters, allowed) in [(3, 0), (4, 1), (7, 1), (8, 2), (12, 2)] {
    typed = "a".repeat(letters)
    for count in 0..=3 {
      (kept, wrong) = ("a".repeat(letters - count), "x".repeat(count))
      for word in [kept, kept + wrong, typed + wrong] {
        expect is_near(typed, word) == (count <= allowed)
      }
    }
  }
}

test "a half-typed word may have a letter dropped, added or changed" {
  expect is_near_start(each("prchas", "puurchas", "parchas"), "purchasing")
}

type Letter = Char where 'a' <= it <= 'c'
type Short = List<Letter> where it.size <= 5

// Tries every way of turning one word into the other.
fn slow_slips(a: [Char], b: [Char]) -> Int {
  if a.is_empty() or b.is_empty() { return a.size + b.size }
  var best = slow_slips(a[1..], b[1..]) + Int(a[0] != b[0])
  best = min(best, min(slow_slips(a[1..], b), slow_slips(a, b[1..])) + 1)
  if a.size > 1 and b.size > 1 and a[0] == b[1] and a[1] == b[0] {
    best = min(best, slow_slips(a[2..], b[2..]) + 1)
  }

  best
}

test "slips are counted as trying every way would count them" (a: Short, b: Short) {
  (first, second) = (a.map(c => Char(c)), b.map(c => Char(c)))
  expect slips(first, second) == slow_slips(first, second)
}

test "a start is near just when some start of the word, of any length, is one slip away" {
  word = "abbabaab"
  whole = word.chars.list()
  var typings: List<Text> = [""]
  for length in 1..=6 {
    typings = typings.map(typed => typed + "a") + typings.map(typed => typed + "b")
    for typed in typings {
      starts = List.filled_by(whole.size + 1, size => slow_slips(typed.chars.list(), whole[..size]))
      expect is_near_start(typed, word) == (length >= 5 and starts.any(count => count <= 1))
    }
  }
}
