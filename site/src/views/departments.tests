import test_tabs { BrowserTab, css }
import ../visits { names, open_page }

with test_tabs

fn counts(tab: BrowserTab) -> Text { tab.texts(css(".branch:not(.vacant)")).join(", ") }

fn choose(tab: BrowserTab, department: Str) { tab.click(css(".branch .label", text: department)) }

test "every count includes subteams, and has each person once" {
  tab = open_page()
  expect counts(tab)
    == [
      "Everyone 55",
      "Animal Care 13, Birds & Mammals 5, Penguins 4, Seals & Otters 3, Fish & Reef 4, Veterinary 3",
      "Director's Office 3, Finance 6, Accounts 3, Payroll 2",
      "Operations 17, Facilities 7, Buildings 3, Life Support 3, IT 3",
      "Purchasing 7, Animal Feed 3, Equipment 4",
      "People 3, Science 8, Conservation 4, Education 3",
      "Visitors 10, Café & Shop 3, Front of House 4, Marketing 4",
    ].join(", ")
}

test "the counts follow the search, and not the chosen branch" {
  tab = open_page("/?team=finance")
  tab.type("Search", "okafor")
  expect counts(tab) == "Everyone 1, Operations 1, Purchasing 1, Animal Feed 1, Equipment 1"
}

test "a branch narrows the list, in the same order, until Everyone is chosen" {
  tab = open_page("/?q=bill")
  choose(tab, "Operations")
  expect names(tab) == ["Bill Hartley", "William Okafor"]
  choose(tab, "Purchasing")
  tab.reload()
  expect names(tab) == ["William Okafor"] and tab.texts(css(".total")) == ["1 person in Purchasing"]
  choose(tab, "Everyone")
  expect names(tab).size == 5 and tab.texts(css(".total")) == ["5 people"]
}

test "the gaps in cover can be listed, and the tree shows where they are" {
  tab = open_page("/?team=finance")
  expect tab.texts(css(".tally button")) == ["All 6", "In 4", "Covered 0", "No cover 2"]
  tab.click("No cover 2")
  expect names(tab) == ["Anne-Marie Dubois", "Robert Müller"]
  expect counts(tab) == "Everyone 4, Finance 2, Payroll 2, Visitors 2, Marketing 2"
}

test "an address with filters that don't exist shows everyone" {
  expect names(open_page("/?team=zebras&only=asleep")).size == 55
}
