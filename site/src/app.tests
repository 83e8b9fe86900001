import test_tabs { BrowserTab, css, open_tab }
import ./visits { clock_on, names, open_page }

with test_tabs

test "a slash goes to the search box, and isn't typed there" {
  tab = open_page()
  tab.click("payslips")
  tab.press("/")
  expect tab.is_focused("Search") and tab.value("Search") == "payslips"
}

test "a slash goes to the search box after a department has been chosen" {
  tab = open_page("/?q=okafor")
  tab.click(css(".branch .label", text: "Purchasing"))
  tab.press("/")
  expect tab.is_focused("Search") and tab.address() == "/?q=okafor&team=purchasing"
}

test "a slash goes to the search box from every control that Tab reaches, apart from a field" {
  set_time_limit(120s)  // It presses Tab hundreds of times.
  tab = open_page("/?q=okafor&date=2027-03-04")
  for stops in 1..=40 {
    for _ in 0..stops { tab.press("tab") }
    is_last = tab.is_focused("Email Tomás Ibáñez")
    if tab.is_focused("Day") { tab.focus("Search") } else { tab.press("/") }
    expect tab.is_focused("Search") and tab.value("Search") == "okafor"
    if is_last { return }
  }

  panic("Tab never reached the last control")
}

test "/index.html shows the directory, with the search and the day that it's given" {
  tab = open_page("/index.html?q=devries&date=2027-03-06")
  expect names(tab) == ["Wilhelmina de Vries"]
  expect tab.texts(css("h1")) == ["Who can help on Sat, Mar 6?"]
}

// The screen begins with the address, in which a space can be written in either way.
fn appearance(tab: BrowserTab) -> (Text, Text, Bool) {
  (tab.screen().replace("%20", "+"), tab.title(), tab.is_focused(css("#search")))
}

test "/index.html is the same page as /, whatever follows it, and takes one Back to leave" {
  rest = each(
    "",
    "?q=Tom%C3%A1s%2FBill+%26+buyer%23",
    "?q=buyer&team=animal-feed&only=covered&date=2027-03-10&person=priya-raman",
  )
  tab = open_page("/{rest}")
  expected = appearance(tab)
  tab.visit("/?q=hartley")
  tab.visit("/index.html{rest}")
  expect appearance(tab) == expected
  tab.back()
  expect names(tab) == ["Bill Hartley"]
}

test "clicking and typing at random breaks nothing" {
  set_time_limit(120s)  // Any of its steps may draw the whole list.
  open_page(each("/?q=bill", "/?q=okafor&person=tomas-ibanez")).run_random_steps(40)
}

test "an address whose date can't be read is about today" {
  tab = open_page("/?q=okafor&date={each("nonsense", "2027-02-30")}")
  expect names(tab) == ["William Okafor"] and tab.texts(css("h1")) == ["Who can help today?"]
}

test "the example in README.md gives the answer that it shows, whatever today is" {
  with Clock = clock_on(each("2026-12-31", "2027-01-08", "2027-03-03", "2031-07-20")) {
    tab = open_tab("/?date=2025-12-10")
    tab.type("Search", "someone in purchasing called Bill, or possibly Will")
    expect tab.texts(css(".result :is(h3, .absence, p:not(.teams))")) == [
      "William Okafor",
      "On holiday, back on Mon, Dec 22, 2025",
      "Senior Buyer: purchase orders, new suppliers, frozen fish",
      "“bill” and William can be the same name",
      "Covering on Wed, Dec 10, 2025",
      "Tomás Ibáñez Buyer",
      "Ext. 250 Email",
      "Passed on by Priya Raman (also away).",
    ]
  }
}
