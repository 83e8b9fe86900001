import ./words

test "a nickname leads to the full name, and back, and to its other nicknames" {
  expect of("bill") == ["william", "will", "billy", "willy", "liam"]
  expect of("william").has("bill")
}

test "two names that share a nickname aren't each other's" {
  expect of("ted").has("edward") and of("ted").has("theodore")
  expect not of("edward").has("theodore")
}

expect of("okafor").is_empty()

test "every name is written as its key" {
  for family in families { expect words.keys(family.join(" ")) == family }
}
