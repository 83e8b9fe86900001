expect keys("Søren Łukasz Weiß NGUYỄN Yılmaz") == ["soren", "lukasz", "weiss", "nguyen", "yilmaz"]
expect keys("O’Brien, O'Brien; obrien") == ["obrien", "obrien", "obrien"]
expect keys(each("Ka‘iulani", "Kaʻiulani", "Kaʼiulani")) == ["kaiulani"]
expect keys(each("bill_hartley", "bill.hartley")) == ["bill", "hartley"]
expect keys("  Anne-Marie (R&D) ") == ["anne", "marie", "r", "d"]
expect keys(each("", " ", "' ?!", "🐧")).is_empty()

test "an accent may be typed as a character of its own" {
  expect keys("Jose\u{301} Mun\u{303}oz") == ["jose", "munoz"]
}

test "no text is lost by cutting it up" (text: Text) {
  expect pieces(text).map(piece => piece.text).join("") == text
}
