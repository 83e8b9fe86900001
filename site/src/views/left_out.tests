import test_tabs { css }
import ../visits { leaving_out, left_out_notice, names, open_page }

with test_tabs

test "Bill Smith lists the Bills below a notice, and every count goes by that list" {
  tab = open_page("/?q=Bill+Smith")
  expect names(tab)
    == ["Bill Hartley", "Will Abernathy", "William Okafor", "Deborah Klein", "Jill Marsh"]
  expect left_out_notice(tab) == [leaving_out("smith")]
  expect tab.bounding_box(css(".left-out")).y < tab.bounding_box(css(".tally")).y
  expect tab.texts(css(".tally button")) == ["All 5", "In 3", "Covered 2", "No cover 0"]
  expect tab.is_visible("Thursday, Mar 4: In 2, Covered 3, No cover 0")
  branches = tab.texts(css(".branch"))
  expect ["Everyone 5", "Operations 2", "Purchasing 1"].all(count => branches.has(count))

  tab.click(css(".branch .label", text: "Purchasing"))
  expect names(tab) == ["William Okafor"] and left_out_notice(tab) == [leaving_out("smith")]
}

test "an 'or' that joins nothing doesn't keep Smith from being left out" {
  tab = open_page("/?q=okafor")
  for typed in ["Bill Smith or something", "Bill Smith/", "or maybe Smith, Bill"] {
    tab.type("Search", typed)
    expect names(tab)
      == ["Bill Hartley", "Will Abernathy", "William Okafor", "Deborah Klein", "Jill Marsh"]
    expect left_out_notice(tab) == [leaving_out("smith")]
  }
}

test "the filters have no say in which words are left out" {
  filter = each("team=purchasing", "only=present&date=2027-03-04")
  tab = open_page("/?q=Bill+Hartley+Smith&{filter}")
  expect names(tab).is_empty() and left_out_notice(tab) == [leaving_out("smith")]
  tab.click("Show 1 person outside them")
  expect names(tab) == ["Bill Hartley"] and left_out_notice(tab) == [leaving_out("smith")]
}

test "the notice names each word once" {
  long = "z".repeat(80)
  tab = open_page("/?q=Smith+Bill+smith+{long}")
  expect left_out_notice(tab)
    == ["Nobody matches “smith” or “{long}”, so those words were left out."]
}
