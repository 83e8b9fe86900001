import ../rules/matching { Keywords }
import ../sample/aquarium

test "whichever name is misspelled, its explanation quotes that part of the person's own" {
  company = aquarium.load()
  for id, person in company.people {
    for key in Keywords(company, id).names {
      said = explain(Hit { fit: :near_name, typed: "x", found: key }, person) else ""
      quoted = said.strip_prefix("“x” is close to ") else panic("{key} isn't explained")
      expect (quoted, person.name.contains(quoted)) == (quoted, true)
      expect words.keys(quoted).join("") == key and quoted.trim() == quoted
    }
  }
}
