// Builds text for the browser's storage without the page's own writer, so a test can make text that
// the page never would.
import json

pub const damaged = "[nonsense"

pub fn mark(person: Str, day: Str) -> Text { json.fill(`{"person":?,"day":?}`, person, day) }

pub fn plan(
  person: Str,
  first: Str,
  last: Str,
  purpose: Str = "leave",
  stand_in: Str? = none,
) -> Text {
  var members: List<(Str, Str)> = [
    ("person", person),
    ("first", first),
    ("last", last),
    ("purpose", purpose),
  ]
  if stand_in is some(slug) { members.push(("stand_in", slug)) }
  object(members)
}

// A part that's empty is left out, as plans are in text from before there were any.
pub fn of(marks: [Text] = [], stand_ins: [(Str, Str)] = [], plans: [Text] = []) -> Text {
  var parts = List<Text>()
  if not marks.is_empty() { parts.push("\"absences\":[{marks.join(",")}]") }
  if not stand_ins.is_empty() { parts.push("\"stand_ins\":{object(stand_ins)}") }
  if not plans.is_empty() { parts.push("\"plans\":[{plans.join(",")}]") }
  "\{{parts.join(",")}}"
}

fn object(members: [(Str, Str)]) -> Text {
  "\{{members.map(((name, value)) => "{json.quote(name)}:{json.quote(value)}").join(",")}}"
}
