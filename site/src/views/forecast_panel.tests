import test_tabs { BrowserTab, css, open_tab }
import ../visits { enter_days, fill_in_plan, march, open_page }

with test_tabs

fn forecast_lines(tab: BrowserTab) -> List<Text> { tab.texts(css(".forecast :is(h4, li, p)")) }

test "the forecast follows the stand-in, and goes while the dates are refused" {
  tab = open_page("/?q=giuseppe&person=giuseppe-romano")
  fill_in_plan(tab, 3, 12)
  expect forecast_lines(tab) == [
    "Loses cover",
    "Dorothy Mensah: Mar 3 – Mar 6; Mar 9 – Mar 11",
    "Giuseppe Romano: Mar 3 – Mar 6; Mar 9 – Mar 11",
    "Patrick Doyle: Mar 9",
    "Still has no cover",
    "Giuseppe Romano: Mar 7 – Mar 8",
  ]
  tab.type("Stand-in for those days", "Guðrún Jónsdóttir")
  expect forecast_lines(tab) == [
    "Gains cover",
    "Dorothy Mensah: Mar 7 – Mar 8",
    "Giuseppe Romano: Mar 7 – Mar 8",
    "Patrick Doyle: Mar 8",
  ]
  tab.type("Last day", march(2))
  expect tab.count(css(".forecast")) == 0
}

test "an edit's forecast is compared with the plan as it's saved" {
  tab = open_page("/?q=payslips&person=robert-muller")
  fill_in_plan(tab, 5, 10, reason: "Course", stand_in: "Wilhelmina de Vries")
  expect forecast_lines(tab)
    == ["Gains cover", "Anne-Marie Dubois: Mar 5 – Mar 10", "Robert Müller: Mar 5 – Mar 10"]
  tab.click("Save plan")
  tab.click("Edit the plan for Mar 5 – Mar 10")
  expect forecast_lines(tab) == ["It changes nobody's cover."]
  enter_days(tab, march(4), march(8))
  expect forecast_lines(tab) == [
    "Loses cover",
    "Anne-Marie Dubois: Mar 9 – Mar 10",
    "Robert Müller: Mar 9 – Mar 10",
    "Gains cover",
    "Anne-Marie Dubois: Mar 4",
    "Robert Müller: Mar 4",
  ]
}

test "a plan that would close a circle lists everyone in it" {
  tab = open_page("/?q=okafor&person=tomas-ibanez")
  fill_in_plan(tab, 3, 5, reason: "Fieldwork", stand_in: "William Okafor")
  expect forecast_lines(tab) == [
    "Loses cover",
    "Priya Raman: Mar 3 – Mar 5",
    "Tomás Ibáñez: Mar 3 – Mar 5",
    "William Okafor: Mar 3 – Mar 5",
  ]
}

test "a forecast says when nothing changes, and follows a change in another tab" {
  tab = open_page("/?q=okafor&person=tomas-ibanez")
  fill_in_plan(tab, 8, 12)
  expect forecast_lines(tab) == ["It changes nobody's cover."]

  // Ayşe covers for Tomás, and has Wednesdays and Thursdays off. Priya is back on the Wednesday.
  open_tab("/?q=okafor&person=ayse-yilmaz").type("Stand-in", "Nobody")
  expect forecast_lines(tab) == ["Loses cover", "Tomás Ibáñez: Mar 10 – Mar 11"]
}
