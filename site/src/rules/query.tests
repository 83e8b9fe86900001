// Reads sentences from end to end, through their hyphens, their filler and their guesses.
import ./fixtures { plain_words }
import ./guessing { guesses }

fn read(typed: Str, names: [Text] = [], work: [Text] = []) -> Text {
  guesses(parse(typed, Vocabulary { names: Set.of(names), work_and_teams: Set.of(work) }))
    .map(guess => guess.map(term => term.join("|")).join(" "))
    .join("; ")
}

expect read("I need someone in Purchasing called Bill, or possibly Will") == "purchasing bill|will"
expect read("Okafor, Bill/Will") == "okafor bill|will"
expect read("Bill Hartley or maybe Will Okafor") == "bill hartley; will okafor"
expect read("Bill Hartley or Anne-Marie Dubois") == "bill hartley; anne marie dubois"
expect read("who can help with IT?") == "it"
expect read("who do I ask about expenses") == "expenses"
expect read(each("", "  ", "?", "who can help")) == ""

test "any number of sides can be whole guesses, unless one of them is a single word" {
  expect read("aa bb or cc dd ee or ff gg") == "aa bb; cc dd ee; ff gg"
  expect read("aa bb or cc dd or ee") == "aa bb|cc dd|ee"
}

test "one side with a single word makes only the words beside 'or' alternatives" {
  expect read("someone called Bill or Will Okafor") == "bill|will okafor"
  expect read("buyer Bill or Jim or Will Okafor") == "buyer bill|jim|will okafor"
}

test "an 'or' with nothing on one side is dropped" {
  expect read(each("or bill", "bill or", "bill or maybe")) == "bill"
  expect read("Bill Hartley or Will Okafor or someone") == "bill hartley; will okafor"
}

test "a slash on its own isn't a search for the word 'or'" {
  expect read(each("/", " / ", "//")) == ""
  expect read("or") == "or"
}

test "a small word is kept if it's alone, or is somebody's name" {
  expect read("the") == "the" and read("do") == "do"
  expect read("an tran") == "tran"
  expect read("an tran", names: ["an"]) == "an tran"
}

test "filler may come between a word and its 'or'" {
  expect plain_words("buyer Bill maybe or perhaps Will Okafor") == [
    Word { key: "buyer" },
    Word { key: "bill", precedes_or: true },
    Word { key: "will", follows_or: true },
    Word { key: "okafor" },
  ]
}

test "the usual ways of asking leave just what's asked about" {
  expect read(
    each(
      "I'm looking for a person who handles krill, please",
      "find me somebody who deals with krill today",
      "who's on the team who looks after our krill",
      "can I speak to anyone who knows about krill",
      "I think it's probably something like krill",
      "anyone named Krill",
      "who needs to talk of krill",
      "could I perhaps ask who works at krill",
      "who has the krill",
      "talk to anybody who runs krill",
    )
  ) == "krill"
}

test "a typed word loses its hyphens just if all of it is then a word of someone's work" {
  work: List<Text> = ["wifi", "aid"]
  expect read(each("Wi-Fi", "the WI-FI's", "w-i-f-i?", "wi\u{2011}fi", "-wi-fi-"), work: work)
    == "wifi"
  expect read(each("wi fi", "wi - fi", "wi- fi", "wi–fi"), work: work) == "wi fi"
  expect read("wi-fi-router first-aid", work: work) == "wi fi router first aid"
  expect read("wi-fi or first-aid", work: work) == "wifi|first aid"
}

test "a hyphenated name stays a name, even if it spells someone's work" {
  expect read("Ann-Ex", names: ["ann", "ex"], work: ["annex"]) == "ann ex"
  expect read("Ann-Ex", names: ["ann"], work: ["annex"]) == "annex"
}
