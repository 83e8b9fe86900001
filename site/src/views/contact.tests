import test_tabs { BrowserTab, css }
import ../visits { fill_in_plan, march, open_page }

with test_tabs

test "someone who is in is the one to call" {
  tab = open_page("/?q=hartley")
  expect tab.texts(css(".verdict")) == ["At work today"]
    and tab.texts(css(".reach > span")) == ["Ext. 206"]
  expect tab.count(css(".stand-in")) == 0
}

test "a stand-in who is away too is passed over, and the details are those of whoever is in" {
  tab = open_page("/?q=okafor")
  expect tab.texts(css(".verdict")) == ["Covering today"]
  expect tab.texts(css(".stand-in strong")) == ["Tomás Ibáñez"]
  expect tab.texts(css(".reach > span")) == ["Ext. 250"]
  expect tab.attribute("Email Tomás Ibáñez", "href") == "mailto:tomas.ibanez@saltmarsh.example"
  expect tab.texts(css(".route")) == ["Passed on by Priya Raman (also away)."]
}

test "a circle has no cover, and offers only the head's number" {
  tab = open_page("/?q=payslips")
  expect tab.texts(css(".contact p")) == [
    "No cover today",
    "The stand-ins go in a circle: Anne-Marie Dubois → Robert Müller → Anne-Marie Dubois.",
    "Try Robert Müller on Thu, Mar 11.",
    "If it can't wait, call François Lefèvre, who heads Finance.",
    "Ext. 216 Email",
  ]
}

test "a circle that's joined from outside closes where it really does" {
  tab = open_page("/?q=munoz&date=2027-03-10")
  route = "José María Muñoz → Eleanor Frost → Tāne Parata → Dmitri Volkov → Eleanor Frost"
  expect tab.texts(css(".contact p")) == [
    "No cover on Wed, Mar 10",
    "The stand-ins go in a circle: {route}.",
    "Try José María Muñoz on Fri, Mar 12.",
  ]
}

test "a chain that runs out has no cover" {
  tab = open_page("/?q=filming")
  expect tab.texts(css(".contact p")) == [
    "No cover today",
    "The stand-ins run out: Renée Fontaine → Steven Clark → nobody.",
    "Try Renée Fontaine on Tue, Mar 9.",
    "If it can't wait, call Charlotte Nkemelu, who heads Visitors.",
    "Ext. 208 Email",
  ]
}

test "the day to try is counted from the chosen day" {
  tab = open_page("/?q=payslips&date=2027-03-13")
  expect tab.texts(css(".next-contact")) == ["Try Robert Müller on Mon, Mar 15."]
}

const call_francois: List<Text> = [
  "If it can't wait, call François Lefèvre, who heads Finance.",
  "Ext. 216",
]

fn in_box(tab: BrowserTab) -> List<Text> {
  tab.texts(css(".contact .urgent :is(p:first-child, .reach > span)"))
}

fn in_profile(tab: BrowserTab) -> List<Text> {
  tab.texts(css(".chain + .urgent :is(p:first-child, .reach > span)"))
}

test "the box and the profile lead to the head, who isn't said to be covering" {
  tab = open_page("/?q=payslips")
  expect in_box(tab) == call_francois
  expect tab.attribute("Email François Lefèvre", "href")
    == "mailto:francois.lefevre@saltmarsh.example"
  tab.click(css(".contact .urgent button"))
  expect tab.texts(css("dialog h2")) == ["François Lefèvre"]
  tab.click("Close")

  tab.click("Anne-Marie Dubois")
  expect in_profile(tab) == call_francois
  tab.click(css("dialog .urgent button"))
  expect tab.texts(css("dialog h2")) == ["François Lefèvre"]
  expect tab.count(css(".covering")) == 0 and in_profile(tab).is_empty()
}

test "just those with no cover are told who to call, and they still count as having none" {
  tab = open_page()
  expect tab.texts(css(".tally button")) == ["All 55", "In 35", "Covered 16", "No cover 4"]
  expect tab.is_visible("Wednesday, Mar 3: In 35, Covered 16, No cover 4")
  expect tab.texts(css(".result:has(.urgent) h3"))
    == ["Anne-Marie Dubois", "Renée Fontaine", "Robert Müller", "Steven Clark"]
  tab.visit("/?q=okafor&person=william-okafor")
  expect tab.count(css(".urgent")) == 0
}

test "someone in two teams goes by the first, whichever department is chosen" {
  tab = open_page("/?q=invoices&person=rajesh-iyer")
  tab.click("Away today")
  tab.type("Stand-in", "Nobody")
  expect in_box(tab) == call_francois and in_profile(tab) == call_francois
  tab.click("Close")
  tab.click(css(".branch .label", text: "Operations"))
  expect visits.names(tab) == ["Rajesh Iyer"] and in_box(tab) == call_francois
}

test "who to call goes by the chosen day, and is never someone who is away" {
  tab = open_page("/?q=seagrass&date={march(9)}")
  expect visits.names(tab) == ["Eleanor Frost"]
  expect tab.texts(css(".next-contact")) == ["Try Dmitri Volkov on Mon, Mar 15."]

  // José María is on a course on the 10th. François and his own stand-in have weekends off.
  cases: List<(Str, Int, List<Text>)> = [
    (
      "eleanor-frost",
      9,
      ["If it can't wait, call José María Muñoz, who heads Science.", "Ext. 222"],
    ),
    ("eleanor-frost", 10, ["The head of Science is away too, and has no cover."]),
    ("jose-maria-munoz", 10, []),
    (
      "anne-marie-dubois",
      6,
      [
        "If it can't wait, call Rajesh Iyer, who is covering for François Lefèvre, the head of Finance.",
        "Ext. 238",
      ],
    ),
  ]
  for (slug, day, lines) in cases {
    tab.visit("/?q={slug}&person={slug}&date={march(day)}")
    expect tab.count(css(".contact.uncovered")) == 1
    expect in_box(tab) == lines and in_profile(tab) == lines
  }
}

test "who to call follows your changes to the head" {
  tab = open_page("/?q=payslips&person=francois-lefevre")
  tab.click("Away today")
  expect in_box(tab) == [
    "If it can't wait, call Wilhelmina de Vries, who is covering for François Lefèvre, the head of Finance.",
    "Ext. 252",
  ]
  tab.type("Stand-in", "Robert Müller")
  expect in_box(tab) == ["The head of Finance is away too, and has no cover."]
  tab.click("Away today")
  expect in_box(tab) == call_francois
}

test "who to call follows a plan of the head's, even one that changes nobody's cover" {
  tab = open_page("/?q=payslips&person=francois-lefevre")
  fill_in_plan(tab, 4, 5, reason: "Course", stand_in: "Deborah Klein")
  expect tab.texts(css(".forecast p")) == ["It changes nobody's cover."]
  tab.click("Save plan")

  // Deborah has Fridays off.
  covering = "who is covering for François Lefèvre, the head of Finance."
  cases: List<(Int, List<Text>)> = [
    (3, call_francois),
    (4, ["If it can't wait, call Deborah Klein, {covering}", "Ext. 210"]),
    (5, ["If it can't wait, call Rajesh Iyer, {covering}", "Ext. 238"]),
    (8, call_francois),
  ]
  for (day, lines) in cases {
    tab.visit("/?q=payslips&date={march(day)}")
    expect in_box(tab) == lines
  }
}
