fn read(typed: Str, names: [Text] = []) -> Text {
  parse(typed, Set.of(names)).map(term => term.join("|")).join(" ")
}

expect read("I need someone in Purchasing called Bill, or possibly Will") == "purchasing bill|will"
expect read("Okafor, Bill/Will") == "okafor bill|will"
expect read("Bill Hartley or maybe Will Okafor") == "bill|will hartley|okafor"
expect read("who can help with IT?") == "it"
expect read(each("", "  ", "?", "who can help")) == ""

test "an 'or' with nothing on one side is dropped" {
  expect read(each("or bill", "bill or", "bill or maybe")) == "bill"
}

test "a small word is kept if it's alone, or is somebody's name" {
  expect read("the") == "the"
  expect read("an tran") == "tran"
  expect read("an tran", names: ["an"]) == "an tran"
}
