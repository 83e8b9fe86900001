import test_tabs { css }
import ../visits { left_out_notice, names, open_page }

with test_tabs

test "a match that the filters hide is one click away" {
  tab = open_page("/?q=okafor&team=finance&only=present")
  tab.click("Show 1 person outside them")
  expect names(tab) == ["William Okafor"]
}

test "a search that finds nobody says so, and can be cleared" {
  tab = open_page("/?q=zebra")
  expect tab.is_visible("Nobody matches “zebra”") and tab.count(css(".branch:not(.vacant)")) == 0
  tab.click("Clear the search")
  expect names(tab).size == 55 and tab.is_focused("Search")
}

test "when no one matches every word, the words that do match are offered" {
  tab = open_page("/?team=finance")
  tab.type("Search", "my laptop is broken, ask Bill")
  expect tab.texts(css(".empty button"))
    == ["Just “laptop”: 1 person", "Just “bill”: 5 people", "Clear the search"]
  tab.click("Just “laptop”: 1 person")
  expect names(tab) == ["Nguyễn Thị Lan"]
}

test "nobody matches if only filler is left, or the other words still find nobody" {
  tab = open_page()
  for typed in [
    "someone called Zebedee",
    "the Zebedee",
    "Zebedee or something",
    "my laptop is broken, ask Bill",
  ] {
    tab.type("Search", typed)
    expect tab.is_visible("Nobody matches “{typed}”")
    expect names(tab).is_empty() and left_out_notice(tab).is_empty()
  }
}
