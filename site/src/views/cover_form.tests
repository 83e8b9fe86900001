import test_tabs { css, open_tab }
import ../visits { open_page, stand_ins }

with test_tabs

test "a stand-in who is marked away is passed over, that day only and in every tab" {
  tab = open_page("/?q=okafor&person=tomas-ibanez")
  other = open_tab("/?q=okafor")
  tab.click("Away today")

  // Ayşe is next, but has Wednesdays off.
  expect stand_ins(other) == ["Catherine Ashby"]
  expect other.is_visible(
    "Passed on by Priya Raman, then Tomás Ibáñez, then Ayşe Yılmaz (also away)."
  )
  other.visit("/?q=okafor&date=2027-03-04")
  expect stand_ins(other) == ["Tomás Ibáñez"] and other.count(css(".changes")) == 1
  tab.click("Away today")
  expect other.count(css(".changes")) == 0
}

test "the choice of stand-in shows the present one, and offers nobody or anybody else" {
  tab = open_page("/?q=okafor&person=william-okafor")
  expect tab.texts(css("select option:checked")) == ["Priya Raman"]
  offered = tab.texts(css("select option"))
  expect offered.size == 55 and offered[0] == "Nobody" and not offered.has("William Okafor")
}

test "booked leave can't be switched off" {
  tab = open_page("/?person=william-okafor")
  expect tab.is_checked("Away today") and tab.is_disabled("Away today")
}

test "a new stand-in mends a circle, and choosing the usual one again is no change" {
  tab = open_page("/?q=payslips&person=robert-muller")
  tab.type("Stand-in", "Rajesh Iyer")
  expect stand_ins(tab) == ["Rajesh Iyer"]
  tab.type("Stand-in", "Nobody")
  expect tab.texts(css(".gap")) == ["No cover: no further stand-in is named."]
  tab.type("Stand-in", "Anne-Marie Dubois")
  expect tab.count(css(".circle .step")) == 2 and tab.count(css(".changes")) == 0
}

test "a mark is made on the chosen day" {
  tab = open_page("/?person=tomas-ibanez&date=2027-03-04")
  tab.click("Away on Thu, Mar 4")
  expect tab.texts(css(".step small"))[0] == "Marked as away, back on Fri, Mar 5"

  // Ayşe has Thursdays off too.
  expect tab.is_visible("Mar 3: In") and tab.is_visible("Mar 4: Covered by Catherine Ashby")
}
