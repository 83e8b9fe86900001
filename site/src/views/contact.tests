import test_tabs { css }
import ../visits { open_page }

with test_tabs

test "someone who is in is the one to call" {
  tab = open_page("/?q=hartley")
  expect tab.texts(css(".verdict")) == ["At work today"]
    and tab.texts(css(".reach > span")) == ["Ext. 206"]
  expect tab.count(css(".stand-in")) == 0
}

test "a stand-in who is away too is passed over, and the details are those of whoever is in" {
  tab = open_page("/?q=okafor")
  expect tab.texts(css(".verdict")) == ["Covering today"]
  expect tab.texts(css(".stand-in strong")) == ["Tomás Ibáñez"]
  expect tab.texts(css(".reach > span")) == ["Ext. 250"]
  expect tab.attribute("Email Tomás Ibáñez", "href") == "mailto:tomas.ibanez@saltmarsh.example"
  expect tab.texts(css(".route")) == ["Passed on by Priya Raman (also away)."]
}

test "a circle has no cover, and offers nobody's number" {
  tab = open_page("/?q=payslips")
  expect tab.texts(css(".contact p")) == [
    "No cover today",
    "The stand-ins go in a circle: Anne-Marie Dubois → Robert Müller → Anne-Marie Dubois.",
    "Try Robert Müller on Thu, Mar 11.",
  ]
}

test "a circle that's joined from outside closes where it really does" {
  tab = open_page("/?q=munoz&date=2027-03-10")
  route = "José María Muñoz → Eleanor Frost → Tāne Parata → Dmitri Volkov → Eleanor Frost"
  expect tab.texts(css(".contact p")) == [
    "No cover on Wed, Mar 10",
    "The stand-ins go in a circle: {route}.",
    "Try José María Muñoz on Fri, Mar 12.",
  ]
}

test "a chain that runs out has no cover" {
  tab = open_page("/?q=filming")
  expect tab.texts(css(".contact p")) == [
    "No cover today",
    "The stand-ins run out: Renée Fontaine → Steven Clark → nobody.",
    "Try Renée Fontaine on Tue, Mar 9.",
  ]
}

test "the first one back is counted from the chosen day" {
  tab = open_page("/?q=payslips&date=2027-03-13")
  expect tab.texts(css(".first-back")) == ["Try Robert Müller on Mon, Mar 15."]
}
