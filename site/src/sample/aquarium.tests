import ../rules/company { DepartmentId }
import ../rules/cover
import ../rules/fixtures { january, plain_words }
import ../rules/listing { Directory }
import ../rules/matching { Keywords }

test "all leave belongs to somebody, and ends after it begins" {
  for row in leave_rows {
    expect person_rows.any(person => person.name == row.name) and row.first <= row.last
  }
}

test "everyone has an address of their own" {
  people = load().people
  expect Set.of(people.map(person => person.email)).size == 55 and people.size == 55
}

test "just the top departments have heads" {
  company = load()
  for department in company.departments {
    expect (department.head is none) == (department.parent is not none)
  }

  expect company.departments.filter_map(it => "{it.name}: {company.people[try it.head].name}") == [
    "Animal Care: Inês Carvalho",
    "Director's Office: Margaret Lindqvist",
    "Finance: François Lefèvre",
    "Operations: Chukwuemeka Eze",
    "People: Victoria Adeyemi",
    "Science: José María Muñoz",
    "Visitors: Charlotte Nkemelu",
  ]
}

// Addresses and saved changes go by slugs, and an empty one stands for nobody, or no filter.
test "a slug leads back to its own person or department" {
  company = load()
  for id, person in company.people { expect company.find_person(words.slug(person.name)) == id }
  for id, department in company.departments {
    expect company.find_department(words.slug(department.name)) == id
  }

  expect company.find_person("") is none and company.find_department("") is none
}

// The proof that ties go from A to Z starts from this.
test "the people are in order from A to Z, whatever their accents" {
  names = load().people.map(person => person.name)
  for i in 1..names.size { expect words.keys(names[i - 1]) < words.keys(names[i]) }

  expect names[..3] == ["Alex Tan", "Alexander Reid", "Alexandra Petrova"]
  expect names.join(", ").contains("Leilani Kahale, Łukasz Nowak, Margaret Lindqvist")
  expect names.join(", ").contains("Søren Dahl, Stephen Clarke, Steven Clark, Tāne Parata")
}

test "everyone comes first for their own name, in either order, with or without accents" {
  directory = Directory(load())
  for id, person in directory.company.people {
    for typed in [person.name, words.keys(person.name).reversed().join(" ")] {
      expect directory.look_up(typed, january(4)).rows[0].found.id == id
    }
  }
}

test "any name or nickname finds the same with 's after it, however that's typed" {
  company = load()
  directory = Directory(company)
  ending = each("'s", "’S")
  for id, person in company.people {
    keywords = Keywords(company, id)
    for typed in keywords.names + keywords.nicknames.keys() + [person.name] {
      expect directory.look_up(typed + ending, january(4)) == directory.look_up(typed, january(4))
    }
  }
}

test "everyone is found by each word of their title, their duties and the departments above them" {
  company = load()
  for id, person in company.people {
    keywords = Keywords(company, id)
    var phrases = person.duties + [person.title]
    for team in person.teams {
      var above: DepartmentId? = team
      while above is some(branch) {
        phrases.push(company.departments[branch].name)
        above = company.departments[branch].parent
      }
    }

    for key in phrases.flat_map(phrase => words.keys(phrase)) {
      expect keywords.best_hit([key]) is some(hit) and hit.fit is not :near_name | :near_work
    }
  }
}

fn work_phrases(company: Company) -> List<Text> {
  company.people.flat_map(person => person.duties + [person.title])
    + company.departments.map(department => department.name)
}

test "no duty, title or department is all filler, which would list everybody" {
  for phrase in work_phrases(load()) { expect not plain_words("who handles {phrase}").is_empty() }
}

// A name is never dropped as filler, so hiring an Or or a Do would spoil every sentence with that
// word. A nickname that's filler would be dropped without notice. No claim rules out either.
test "nobody's name or nickname is also filler" {
  company = load()
  for id, person in company.people {
    keywords = Keywords(company, id)
    for key in keywords.names + keywords.nicknames.keys() {
      expect plain_words("ask {key}").map(word => word.key) == [key]
    }
  }
}

test "whoever has every word of a duty, title or department leads the others in their tier" {
  company = load()
  directory = Directory(company)
  for phrase in work_phrases(company) {
    for typed in words.keys(phrase) + [phrase] {
      wanted = plain_words(typed)
      places = directory.look_up(typed, january(4)).rows.map(row => {
        keywords = Keywords(company, row.found.id)
        lacks_a_word = wanted.any(word => not (keywords.own_work + keywords.teams).has(word.key))
        (row.found.tier().rank, lacks_a_word)
      })

      expect (typed, places) == (typed, places.sorted())
    }
  }
}

test "whoever heads a department comes first for 'head of' it, by words of their own" {
  company = load()
  directory = Directory(company)
  for department in company.departments {
    head = department.head else continue
    first = directory.look_up("the head of {department.name}", january(4)).rows.first()?.found
    expect (department.name, first?.id) == (department.name, some(head))
    expect first is some(best) and best.hits.all(hit => hit.fit == :own_work)
  }
}

test "a word of anyone's work finds the same with a hyphen anywhere in it" {
  company = load()
  directory = Directory(company)
  for key in Set.of(work_phrases(company).flat_map(phrase => words.keys(phrase))) {
    expected = directory.look_up(key, january(4))
    for at in 1..key.size {
      typed = "{key.first_bytes(at)}-{key.bytes[at..].utf8_lossy()}"
      expect (typed, directory.look_up(typed, january(4))) == (typed, expected)
    }
  }
}

test "a hyphen between the words of a name, a title, a duty or a team is as good as a space" {
  company = load()
  directory = Directory(company)
  for phrase in work_phrases(company) + company.people.map(person => person.name) {
    keys = words.keys(phrase)
    expect directory.look_up(keys.join("-"), january(4))
      == directory.look_up(keys.join(" "), january(4))
  }
}

fn date(text: Str) -> Date { Date.parse(text) else panic("{text} isn't a date") }

test "all through the week of March 1, 2027, Bill has cover at a remove and Payroll is a circle" {
  today = date("2027-03-0{each(1..=7)}")
  directory = Directory(load())
  bill = directory.look_up("bill purchasing", today).rows[0].chain
  expect bill.status() == :covered and bill.away.size >= 2
  expect directory.look_up("payslips", today).rows[0].chain.ending is :circle(_)
}

// The day numbers of someone's leave, with each repeat written out for fifteen years either way.
fn days_of_leave(person: Person) -> Set<Int> {
  var days = Set<Int>()
  for row in leave_rows.filter(it => it.name == person.name) {
    turns = if row.reason == "parental" { 0 } else { 100 }
    for turn in -turns..=turns {
      for day in row.first.through(row.last) { days.add(day.day_number() + 56 * turn) }
    }
  }

  days
}

test "from 2026 to 2036, all leave but parental repeats, and nobody who is away is suggested" {
  company = load()
  leave = company.people.map(person => days_of_leave(person))
  for day in date("2026-01-01").through(date("2036-12-31")) {
    away = List.filled_by(
      leave.size,
      id => leave[id].has(day.day_number())
        or company.people[id].schedule.days_off.has(day.weekday()),
    )
    for id, is_away in away {
      chain = cover.follow(company, id, day)
      expect (chain.status() != :present) == is_away
      if chain.contact() is some(contact) { expect not away[contact] }
    }
  }
}

fn found(typed: Str) -> Text {
  directory = Directory(load())
  rows = directory.look_up(typed, january(4)).rows
  rows.map(row => directory.company.people[row.found.id].name).join(", ")
}

expect Directory(load()).suggestions("Wi-Fi payslips").keys() == ["wifi", "payslips"]
expect found("steven clarke") == "Stephen Clarke, Steven Clark"
expect found(each("abbern", "abbernath", "abbernathy")) == "Will Abernathy"
expect found("who buys fish") == "William Okafor"
expect found("it's Bill, he's in purchasing") == "William Okafor"
expect found("Director's Office") == "Margaret Lindqvist, Chukwuemeka Eze, Philippa Thorne"
expect found("pengiun") == "Elizabeth Moyo, Kenji Watanabe, Søren Dahl, Zoë Papadakis"
expect found("Bill Hartley or Will Okafor") == "Bill Hartley, William Okafor"

test "the press officer comes before a vet who writes prescriptions" {
  expect found("press") == "Renée Fontaine, Katarzyna Wójcik"
}

test "the Animal Feed team comes before a keeper in Animal Care who does the feeding" {
  expect found("Animal Feed") == "Ayşe Yılmaz, Priya Raman, William Okafor, Kenji Watanabe"
}

test "a name with 's after it still comes before a near spelling or a duty" {
  expect found("who is Clark's stand-in")
    == "Steven Clark, Stephen Clarke, Deborah Klein, Rajesh Iyer"
  expect found("Bill's team")
    == "Bill Hartley, Will Abernathy, William Okafor, Deborah Klein, Jill Marsh"
}

test "an unknown word stays if it's next to 'or', or if another guess finds somebody" {
  expect found("Mr Okafor or maybe Mr Hartley") == ""
  expect found("Mr Bill Hartley or Will Okafor") == "William Okafor"
}

test "an 'or' joins the words on either side of it, however much filler comes between" {
  directory = Directory(load())
  expect directory.look_up("Bill or something or Priya", january(4))
    == directory.look_up("Bill or Priya", january(4))
  expect found("Bill or Priya").starts_with("Bill Hartley, Priya Raman, ")
}

test "once a word is left out, the sides of 'or' are counted again" {
  expect found("Mr Bill or Hartley in purchasing") == "William Okafor"
  expect found("Mr Hartley or Okafor in science") == ""
}
