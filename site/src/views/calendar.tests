import test_tabs { css }
import ../visits { open_page }

with test_tabs

test "the calendar has each day's cover" {
  tab = open_page("/?person=robert-muller")

  // Robert is back on the 11th, and Anne-Marie, who covers for him, has the same weekends off.
  expect tab.texts(css(".calendar .present")).join(" ") == "11 12 15 16 17 18 19 22 23 24 25 26"
  expect tab.count(css(".calendar .uncovered")) == 16
  expect tab.texts(css(".calendar > *"))[..8].join(" ") == "Mon Tue Wed Thu Fri Sat Sun Mar 1"
}

test "choosing a day in the calendar changes the chain, and the list behind it" {
  tab = open_page("/?q=okafor&person=william-okafor")
  tab.click("Mar 8: Covered by Ayşe Yılmaz")
  expect tab.texts(css(".step strong"))
    == ["William Okafor", "Priya Raman", "Tomás Ibáñez", "Ayşe Yılmaz"]
  expect tab.texts(css(".calendar button"))[0] == "Mar 1"
  tab.click("Close")
  expect tab.texts(css(".stand-in strong")) == ["Ayşe Yılmaz"]
}
