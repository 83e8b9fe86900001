// The sample's leave comes round again, as the page shows it.
import test_tabs { css, open_tab }
import ../visits { absence_and_cover, clock_on, open_page }

with test_tabs

test "a holiday comes round every 56 days, earlier and later" {
  (today, day, back) = each(
    ("2027-03-03", "2027-01-06", "Jan 18"),
    ("2027-01-06", "2027-01-06", "Jan 18"),
    ("2027-03-03", "2027-04-28", "May 10"),
    ("2027-04-28", "2027-04-28", "May 10"),
    ("2027-03-03", "2030-03-27", "Apr 8, 2030"),
    ("2030-03-27", "2030-03-27", "Apr 8"),
  )
  with Clock = clock_on(today) {
    tab = open_tab("/?q=okafor&date={day}")
    expect absence_and_cover(tab) == ["On holiday, back on Mon, {back}", "Tomás Ibáñez"]
    expect tab.is_visible("Covering today") == (day == today)
  }
}

test "someone is at work between their holidays" {
  (today, when) = each(("2027-03-03", "on Wed, Mar 6, 2030"), ("2030-03-06", "today"))
  with Clock = clock_on(today) {
    expect open_tab("/?q=okafor&date=2030-03-06").texts(css(".verdict")) == ["At work {when}"]
  }
}

test "parental leave doesn't come round again, but a circle of fieldwork does" {
  tab = open_page("/?q=payslips&date=2027-04-28")
  expect tab.texts(css(".verdict")) == ["At work on Wed, Apr 28"]
  tab.type("Search", "Robert Müller")
  expect absence_and_cover(tab) == ["On holiday, back on Thu, May 6", "Anne-Marie Dubois"]
  tab.visit("/?q=Eleanor+Frost&date=2027-05-05")
  expect absence_and_cover(tab) == ["On fieldwork, back on Wed, May 12"]
  expect tab.texts(css(".verdict, .route")) == [
    "No cover on Wed, May 5",
    "The stand-ins go in a circle: Eleanor Frost → Tāne Parata → Dmitri Volkov → Eleanor Frost.",
  ]
}
