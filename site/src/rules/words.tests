expect keys("Søren Łukasz Weiß NGUYỄN Yılmaz") == ["soren", "lukasz", "weiss", "nguyen", "yilmaz"]
expect keys("O’Brien, O'Brien; obrien") == ["obrien", "obrien", "obrien"]
expect keys(each("Ka‘iulani", "Kaʻiulani", "Kaʼiulani")) == ["kaiulani"]
expect keys(each("bill_hartley", "bill.hartley")) == ["bill", "hartley"]
expect keys("  Anne-Marie (R&D) ") == ["anne", "marie", "r", "d"]
expect keys(each("", " ", "' ?!", "🐧")).is_empty()

test "an accent may be typed as a character of its own" {
  expect keys("Jose\u{301} Mun\u{303}oz") == ["jose", "munoz"]
}

test "no text is lost by cutting it up" (text: Text) {
  expect pieces(text).map(piece => piece.text).join("") == text
}

test "only whole words that are side by side, and in order, are the parts of a joined one" {
  expect parts_of("vanderberg", "Jan van der Berg") == ["van", "der", "berg"]
  expect parts_of("jan", "Jan van der Berg") == ["jan"]
  expect parts_of(each("janberg", "dervan", "vande", ""), "Jan van der Berg").is_empty()
}

test "a word that's spelled twice has the parts of both, and is written as the first" {
  expect parts_of("annmarie", "Ann-Marie Annmarie") == ["ann", "marie", "annmarie"]
  expect as_written("annmarie", "Dr. Ann-Marie Annmarie") == "Ann-Marie"
  expect as_written(each("annmari", "marieann", ""), "Ann-Marie Annmarie") is none
}

fn sentence_keys(text: Str) -> List<Text> { compounds(text).flat_map(parts => parts) }

test "only a possessive loses its s" {
  expect sentence_keys("O'Brien's INÊS’S Min-jun's") == ["obrien", "ines", "min", "jun"]
  expect sentence_keys("bills Reyes' O'Shea 's ''s") == ["bills", "reyes", "oshea", "s", "s"]
  expect sentence_keys("It's he’s") == ["its", "hes"]
}

test "a sentence has the keys of its words, less at most an s" (text: Text, rest: Text) {
  typed = text + each("", "'s", "'s ") + rest
  (whole, cut) = (keys(typed), sentence_keys(typed))
  expect cut.size == whole.size and not cut.has("")
  for i, key in cut { expect whole[i] == key or whole[i] == key + "s" }
}
