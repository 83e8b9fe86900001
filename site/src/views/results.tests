import test_tabs { css }
import ../rules/matching { Keywords }
import ../sample/aquarium
import ../visits { leaving_out, left_out_notice, names, open_page }

with test_tabs

test "the page opens with everyone, from A to Z" {
  tab = open_page()
  expect tab.is_focused("Search") and tab.texts(css(".tier h2")) == ["From A to Z"]
  expect names(tab).size == 55
  expect names(tab)[0] == "Alex Tan" and names(tab)[54] == "Zoë Papadakis"
}

test "Bill comes before William, and William before Jill, and each guess is explained" {
  tab = open_page()
  tab.type("Search", "Bill")
  expect names(tab)
    == ["Bill Hartley", "Will Abernathy", "William Okafor", "Deborah Klein", "Jill Marsh"]
  expect tab.texts(css(".tier h2"))
    == ["Exact name", "Known by another name", "Team or responsibility", "Near spelling"]
  expect tab.texts(css("mark")) == ["Bill", "Will", "William", "billing", "Jill"]
  expect tab.texts(css(".why")) == [
    "“bill” and Will can be the same name",
    "“bill” and William can be the same name",
    "“bill” is close to Jill",
  ]
}

test "words that were typed as one are highlighted" {
  tab = open_page("/index.html?q=devries&date=2027-03-06")
  expect tab.texts(css("mark")) == ["de", "Vries"]
  tab.type("Search", "annemarie")
  expect tab.texts(css("mark")) == ["Anne", "Marie"]
}

test "the highlights spell each joined name in the sample, even if it's cut short or has a slip" {
  set_time_limit(120s)  // It makes three searches for every joined name.
  company = aquarium.load()
  tab = open_page("/?q=okafor")
  for id, person in company.people {
    for name in Keywords(company, id).names {
      if words.keys(person.name).has(name) { continue }
      start = name.first_bytes(name.size - 1)
      for typed in ["{name}", "{start}", "{start}x"] {
        tab.type("Search", typed)
        expect names(tab) == [person.name]
        expect tab.texts(css("mark")).flat_map(text => words.keys(text)).join("") == name
      }
    }
  }
}

test "all six headings come in order, each above its own person" {
  tab = open_page()
  tab.type("Search", "wiliam buyer/krill buyer/hart engineer/bob payroll/Kate Ashby/Mei Chen")
  expect tab.texts(css(".tier h2, .tier h3")) == [
    "Exact name", "Mei Chen",
    "Almost the exact name", "Catherine Ashby",
    "Known by another name", "Robert Müller",
    "Part of the name", "Bill Hartley",
    "Team or responsibility", "Priya Raman",
    "Near spelling", "William Okafor",
  ]
}

test "the same people change places on screen when the search changes" {
  tab = open_page("/?q=Bill")
  expect names(tab)[..3] == ["Bill Hartley", "Will Abernathy", "William Okafor"]
  tab.type("Search", "William")
  expect names(tab) == ["William Okafor", "Bill Hartley", "Will Abernathy"]
}

test "a whole sentence finds the buyer, and says when he's back" {
  tab = open_page()
  tab.type("Search", "I need someone in purchasing called Bill, or possibly Will")
  expect names(tab) == ["William Okafor"]
  expect tab.texts(css(".absence")) == ["On holiday, back on Mon, Mar 15"]
  expect tab.texts(css(".teams > span"))
    == ["Operations › Purchasing › Animal Feed", "Operations › Purchasing › Equipment"]
}

test "an example fills in the search, which outlasts a reload" {
  tab = open_page()
  tab.click("munoz jose")
  tab.reload()
  expect tab.value("Search") == "munoz jose" and names(tab) == ["José María Muñoz"]
}

test "one more true detail beside 'or' still finds just the buyer" {
  set_time_limit(120s)  // It draws the whole list, and then three searches.
  tab = open_page()
  for typed in [
    "a buyer called Bill or Will in purchasing",
    "someone in purchasing called Bill or Will Okafor",
    "someone in purchasing called Bill, or possibly Will",
  ] {
    tab.type("Search", typed)
    expect names(tab) == ["William Okafor"]
    expect tab.texts(css(".stand-in strong")) == ["Tomás Ibáñez"]
    branches = tab.texts(css(".branch"))
    expect ["Everyone 1", "Purchasing 1", "Life Support 0"].all(count => branches.has(count))
  }
}

test "two full names of different lengths find both people" {
  tab = open_page()
  tab.type("Search", "Bill Hartley or Anne-Marie Dubois")
  expect names(tab) == ["Anne-Marie Dubois", "Bill Hartley"]
  expect tab.texts(css(".tier h2")) == ["Exact name"]
}

test "a person is listed once, ranked and explained by the guess that fits them best" {
  tab = open_page()
  tab.type("Search", "Will Okafor or Will Abernathy")
  expect names(tab) == ["Will Abernathy", "William Okafor"]
  expect tab.texts(css(".why")) == ["“will” and William can be the same name"]

  for typed in ["Bill Okafor or William Okafor", "William Okafor or Bill Okafor"] {
    tab.type("Search", typed)
    expect names(tab) == ["William Okafor"]
    expect tab.texts(css(".tier h2")) == ["Exact name"] and tab.count(css(".why")) == 0
  }
}

test "an everyday word doesn't empty the list, and the page says that it was left out" {
  set_time_limit(120s)  // It draws the whole list, and then five searches.
  tab = open_page()
  cases: List<(Str, Str, List<Text>)> = [
    ("someone in the purchasing department called Bill", "William Okafor", ["department"]),
    ("purchasing department, Jim or Bill", "William Okafor", ["department"]),
    ("I forgot my password", "Nguyễn Thị Lan", ["forgot"]),
    ("who do I ask about expenses", "Deborah Klein", []),
    ("Mr Okafor", "William Okafor", ["mr"]),
  ]
  for (typed, name, left_out) in cases {
    tab.type("Search", typed)
    expect names(tab) == [name]
    expect left_out_notice(tab) == left_out.map(word => leaving_out(word))
  }
}

test "a hyphen doesn't hide a word of someone's work, or join other words" {
  tab = open_page("/?q=okafor")
  cases: List<(Str, List<Text>)> = [
    ("Wi-Fi", ["Oluwaseun Bello"]),
    ("who looks after the Wi-Fi?", ["Oluwaseun Bello"]),
    ("e-mail", ["Nguyễn Thị Lan", "Samantha Oyelaran"]),
    ("store-keeper", ["Ayşe Yılmaz"]),
    ("sea-grass", ["Eleanor Frost"]),
    ("first-aid", ["Patrick Doyle"]),
    ("Anne-Marie", ["Anne-Marie Dubois"]),
  ]
  for (typed, listed) in cases {
    tab.type("Search", typed)
    expect names(tab) == listed and tab.count(css(".left-out")) == 0
  }

  expect tab.texts(css(".tier h2")) == ["Exact name"]
}

test "the head of a department is found as that, and their card and profile say so" {
  tab = open_page("/?q=head+of+operations")
  expect names(tab) == ["Chukwuemeka Eze", "Catherine Ashby"]
  expect tab.texts(css(".facts > p:first-of-type"))[0]
    == "Deputy Director and Head of Operations: emergency plans, insurance"
  tab.click("Chukwuemeka Eze")
  expect tab.texts(css("hgroup p")) == ["Deputy Director and Head of Operations"]
  tab.click("Close")

  tab.type("Search", "head of animal care")
  expect names(tab) == ["Inês Carvalho", "Alexandra Petrova", "Katarzyna Wójcik", "Søren Dahl"]
  tab.type("Search", "head of purchasing")
  expect names(tab) == ["Catherine Ashby"]
  tab.type("Search", "head of finance")
  expect names(tab) == ["François Lefèvre"]
  expect tab.texts(css(".facts > p:first-of-type")) == ["Head of Finance: budgets, audit"]
}

test "each head's card and profile say once what they head, and nobody else's title grows" {
  company = aquarium.load()
  tab = open_page()
  cards = tab.texts(css(".facts > p:first-of-type"))
  for id, person in company.people {
    (role, _) = cards[id].cut(':')
    department = company.departments.first_where(it => it.head == id) else {
      expect role == person.title
      continue
    }

    expect role.starts_with(person.title)
      and role.split_text("Head of {department.name}").list().size == 2
    tab.visit("/?q=okafor&person={words.slug(person.name)}")
    expect tab.texts(css("hgroup p")) == [role]
  }
}

test "a near spelling of a joined name gives the name as it's written" {
  tab = open_page("/?q=okafor")
  for (typed, name) in [
    ("devreis", "de Vries"), ("annemarei", "Anne-Marie"), ("alfarsy", "Al-Farsi"),
  ] {
    tab.type("Search", typed)
    expect tab.texts(css(".why")) == ["“{typed}” is close to {name}"]
  }
}

test "a hyphenated word and 'head of' work beside 'or', and beside a word that's left out" {
  tab = open_page("/?q=okafor")
  tab.type("Search", "Wi-Fi or payslips")
  expect names(tab) == ["Anne-Marie Dubois", "Oluwaseun Bello"]
  tab.type("Search", "Mr Wi-Fi")
  expect names(tab) == ["Oluwaseun Bello"]
  expect left_out_notice(tab) == [leaving_out("mr")]
  tab.type("Search", "head of science or head of finance")
  expect names(tab) == ["François Lefèvre", "José María Muñoz"]
}

test "a side of 'or' can be lost with no notice, and a nickname has to be spelled as it's listed" {
  tab = open_page("/?q=okafor")
  cases: List<(Str, List<Text>)> = [
    ("Bill Hartley or Priya", ["Bill Hartley"]),
    ("Al-Farsi or Okafor", ["Mohammed Al-Farsi"]),
    ("A keeper called Kenji or Zoe, thanks", ["Kenji Watanabe"]),
    ("Lizzy", []),
  ]
  for (typed, listed) in cases {
    tab.type("Search", typed)
    expect names(tab) == listed and tab.count(css(".left-out")) == 0
  }
}

test "two typed words may match one word of a name" {
  expect open_page("/?q=Bill+Hill").texts(css(".tier h2, .tier h3"))
    == ["Almost the exact name", "Bill Hartley", "Near spelling", "Will Abernathy", "Jill Marsh"]
}
