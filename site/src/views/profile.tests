import test_tabs { BrowserTab, css, role }
import ../visits { names, open_page }

with test_tabs

test "a profile has the person's details, and each step to whoever is in" {
  tab = open_page("/?q=okafor")
  tab.click("William Okafor")
  expect tab.texts(css("dialog dd")) == [
    "purchase orders, new suppliers, frozen fish",
    "Operations › Purchasing › Animal Feed",
    "Operations › Purchasing › Equipment",
    "254",
    "william.okafor@saltmarsh.example",
  ]
  expect tab.texts(css(".step p")) == [
    "William Okafor On holiday, back on Mon, Mar 15",
    "Priya Raman On a course, back on Wed, Mar 10",
    "Tomás Ibáñez At work, on extension 250",
  ]
  tab.press("escape")
  expect not tab.is_visible(role(:dialog)) and tab.address() == "/?q=okafor"
}

test "a stand-in's profile says who they cover for, and Back retraces the way there" {
  tab = open_page()
  tab.type("Search", "okafor")
  tab.click("William Okafor")
  tab.click(css(".step.reached button"))
  expect tab.texts(css(".covering")) == ["Also covering for Priya Raman, William Okafor"]
  tab.back()
  expect tab.texts(css("dialog h2")) == ["William Okafor"]
  tab.back()
  expect not tab.is_visible(role(:dialog)) and tab.value("Search") == "okafor"
}

test "Back reopens a profile that was just closed" {
  tab = open_page("/?q=hartley")
  tab.type("Search", "okafor")
  tab.click("William Okafor")
  tab.click("Close")
  tab.back()
  expect tab.texts(css("dialog h2")) == ["William Okafor"]
}

test "closing a profile that was opened by its address shows the list" {
  tab = open_page(each("/", "/index.html") + "?q=okafor&person=william-okafor")
  tab.click("Close")
  expect not tab.is_visible(role(:dialog)) and names(tab) == ["William Okafor"]
  expect tab.address() == "/?q=okafor"
}

test "a person's link to their own profile adds no step for Back" {
  tab = open_page("/?q=hartley")
  tab.visit("/?q=okafor&person=william-okafor")
  tab.click(css(".step button", text: "William Okafor"))
  tab.back()
  expect not tab.is_visible(role(:dialog)) and names(tab) == ["Bill Hartley"]
}

type Move = close | escape | own_link | stand_in_link | other_day | today

// Opens a profile first, if there's none.
fn make(tab: BrowserTab, move: Move) {
  if not tab.is_visible(role(:dialog)) { tab.click("William Okafor") }
  match move {
    :close => tab.click("Close")
    :escape => tab.press("escape")
    :own_link => tab.click(css(".step:first-child button"))
    :stand_in_link => tab.click(css(".step.reached button"))
    :other_day => tab.click(css(".calendar button", text: "8"))
    :today => tab.click(css(".calendar [aria-current]"))
  }
}

// The screen's first line is the address, and a change to that alone doesn't count.
fn shown(tab: BrowserTab) -> Text { tab.screen().lines()[1..].join("\n") }

test "every press of Back changes the page, after any two moves in a profile" {
  set_time_limit(120s)  // Each run makes twelve moves, and goes back through them all.
  tab = open_page("/?q=hartley")
  tab.visit("/?q=okafor&person=william-okafor")
  first = Move.all[each(0..Move.all.size)]
  for second in Move.all {
    make(tab, first)
    make(tab, second)
    expect names(tab) == ["William Okafor"]
  }

  while names(tab) != ["Bill Hartley"] {
    before = shown(tab)
    tab.back()
    expect shown(tab) != before
  }
}

test "only those who are in a circle are drawn inside it" {
  tab = open_page("/?person=jose-maria-munoz&date=2027-03-10")
  expect tab.texts(css(".step strong"))[0] == "José María Muñoz"
  expect tab.texts(css(".circle strong")) == ["Eleanor Frost", "Tāne Parata", "Dmitri Volkov"]
  expect tab.texts(css(".gap")) == ["No cover: the chain comes back to Eleanor Frost."]
  tab.click("Close")
  expect tab.address() == "/?date=2027-03-10"
}

test "a link to someone who doesn't work here opens the list" {
  tab = open_page("/?person=nemo")
  expect tab.count(css("dialog")) == 0 and tab.count(css(".result")) == 55
}

test "a profile is about the chosen day, and not today" {
  tab = open_page("/?person=tomas-ibanez&date=2027-03-08")
  expect tab.texts(css(".step small"))
    == ["Day off, back on Tue, Mar 9", "At work, on extension 205"]
  tab.click(css(".step.reached button"))
  expect tab.texts(css(".covering"))
    == ["Also covering for Priya Raman, Tomás Ibáñez, William Okafor"]
}
