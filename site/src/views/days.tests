import test_tabs { css }
import ../visits { open_page, stand_ins }

with test_tabs

test "the stand-in depends on the day" {
  tab = open_page("/?q=okafor")
  expect tab.texts(css(".day")) == ["Today 3", "Thu 4", "Fri 5", "Sat 6", "Sun 7", "Mon 8", "Tue 9"]
  tab.click(css(".day", text: "Sun 7"))
  expect stand_ins(tab) == ["Ayşe Yılmaz"]
    and tab.texts(css("h1")) == ["Who can help on Sun, Mar 7?"]
  tab.click("Back to today")
  expect stand_ins(tab) == ["Tomás Ibáñez"] and tab.address() == "/?q=okafor"
  tab.click("A week later")
  tab.reload()
  expect stand_ins(tab) == ["Priya Raman"] and tab.value("Day") == "2027-03-10"
}

test "the buttons that are pressed are those of the chosen day and availability" {
  tab = open_page("/?q=okafor&date=2027-03-05&only=covered")
  expect tab.texts(css("[aria-pressed=true]")) == ["Fri 5", "Covered 1"]
}

test "a day can be typed, and an emptied field leaves the day as it was" {
  tab = open_page("/?q=okafor")
  for entry in ["2027-03-15", ""] {
    tab.type("Day", entry)
    tab.focus("Search")
    expect tab.texts(css(".verdict")) == ["At work on Mon, Mar 15"]
      and tab.count(css(".absence")) == 0
  }
}

test "a day's bar shows that day's cover, for the chosen branch" {
  tab = open_page("/?team=finance")

  // Only Rajesh works on Saturdays. He covers for three others, but not for the two in Payroll.
  expect tab.is_visible("Saturday, Mar 6: In 1, Covered 3, No cover 2")
  widths = ["present", "covered", "uncovered"].map(
    status => tab.bounding_box(css(".day[aria-label^=Saturday] .{status}")).width
  )
  expect widths.map(width => (width / widths[0]).round()) == [1.0, 3.0, 2.0]
}

test "each day's bar has the counts that choosing that day gives, whatever the availability" {
  tab = open_page("/?q=buyer&team=animal-feed&only=uncovered&date=2027-03-10")

  // Priya is back on the 10th and William on the 15th. Both have weekends off.
  days: List<(Str, Int)> = [("Saturday, Mar 13", 0), ("Monday, Mar 15", 2), ("Friday, Mar 12", 1)]
  for (day, present) in days {
    tab.click("{day}: In {present}, Covered {2 - present}, No cover 0")
    expect tab.texts(css(".tally button"))
      == ["All 2", "In {present}", "Covered {2 - present}", "No cover 0"]
  }
}

test "the days stop at the end of the calendar" {
  tab = open_page("/?date=9999-12-31")
  tab.click("A week later")
  expect tab.texts(css("h1")) == ["Who can help on Fri, Dec 31, 9999?"]
}
