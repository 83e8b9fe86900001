import test_tabs { BrowserTab, css, open_tab }
import ../rules/saved_text
import ../visits {
  changes_notice, enter_days, fill_in_plan, including, march, open_page, plans, store_changes,
  stored_changes,
}

with test_tabs

fn refusals(tab: BrowserTab) -> List<Text> { tab.texts(css("#refusal")) }

test "the form begins on the chosen day, and offers five reasons and anybody else" {
  tab = open_page("/?q=okafor&person=tomas-ibanez&date=2027-02-10")
  tab.click("Plan time away")
  expect tab.value("First day") == "2027-02-10" and tab.value("Last day") == "2027-02-10"
  expect tab.texts(css("form option:checked")) == ["Holiday", "As usual"]
  options = tab.texts(css("form option"))
  expect options[..6] == ["Holiday", "Course", "Fieldwork", "Parental leave", "Leave", "As usual"]
  expect options.size == 6 + 54 and not options.has("Tomás Ibáñez")

  // A past day will do.
  tab.click("Save plan")
  expect plans(tab) == ["Feb 10 Holiday. Stand-in: As usual"]
}

test "closing the form changes nothing, and leaves the profile open" {
  tab = open_page("/?q=giuseppe&person=giuseppe-romano")
  fill_in_plan(tab, 3, 12)
  if each(false, true) { tab.click("Cancel") } else { tab.press("escape") }
  expect tab.texts(css("dialog h2")) == ["Giuseppe Romano"] and tab.is_focused("Plan time away")
  expect tab.texts(css(".verdict")) == ["At work today"] and changes_notice(tab).is_empty()
  expect tab.is_visible("You haven't added any plans.")
  tab.click("Plan time away")
  expect tab.value("Last day") == march(3)
}

test "bad dates are refused, with the reason, and nothing is saved" {
  tab = open_page("/?q=okafor&person=tomas-ibanez")
  fill_in_plan(tab, 8, 12)
  tab.click("Save plan")
  saved = stored_changes(tab)

  clash = "This shares a day with the plan for Mar 8 – Mar 12."
  cases: List<(Text, Text, Text)> = [
    (march(12), march(15), clash),
    (march(1), march(31), clash),
    (march(20), march(19), "The last day is before the first."),
    (march(20), "", "The plan needs a last day."),
    ("", march(20), "The plan needs a first day."),
    (march(13), "2028-03-13", "A plan can have 366 days at most, and this has 367."),
  ]
  tab.click("Plan time away")
  for (first, last, why) in cases {
    enter_days(tab, first, last)
    tab.click("Save plan")
    expect refusals(tab) == [why] and stored_changes(tab) == saved
  }

  enter_days(tab, march(13), "2028-03-12")
  tab.click("Save plan")
  expect plans(tab) == [
    "Mar 8 – Mar 12 Holiday. Stand-in: As usual",
    "Mar 13, 2027 – Mar 12, 2028 Holiday. Stand-in: As usual",
  ]

  tab.visit("/?q=okafor&person=priya-raman")
  fill_in_plan(tab, 8, 12)
  tab.click("Save plan")
  expect plans(tab).size == 1 and changes_notice(tab) == [including(3)]
}

test "a year before 1000 is refused, and the form says to give it in full" {
  tab = open_page("/?q=payslips&person=anne-marie-dubois")
  tab.click("Plan time away")
  in_full = "Give the year in full, with all four digits."
  cases: List<(Text, Text, Text)> = [
    ("0027-03-04", march(12), in_full),
    (march(4), "0027-03-12", in_full),
    ("0999-03-04", "0999-03-12", in_full),
    ("0027-03-04", "", in_full),
    ("", march(12), "The plan needs a first day."),
  ]
  for (first, last, why) in cases {
    enter_days(tab, first, last)
    tab.click("Save plan")
    expect refusals(tab) == [why] and plans(tab).is_empty() and tab.value("First day") == first
  }

  enter_days(tab, "1000-03-04", "1000-03-12")
  tab.click("Save plan")
  expect plans(tab).size == 1
}

test "a plan that was saved with a short year still opens, and can be mended" {
  tab = open_page("/?q=okafor&person=tomas-ibanez")
  plan = saved_text.plan("tomas-ibanez", "0027-03-08", "0027-03-08")
  store_changes(tab, saved_text.of(plans: [plan]))
  tab.click(css(".plan button", text: "Edit"))
  expect tab.value("First day") == "0027-03-08" and refusals(tab).size == 1
  enter_days(tab, march(8), march(8))
  tab.click("Save plan")
  expect plans(tab) == ["Mar 8 Leave. Stand-in: As usual"]
}

test "of two tabs that fill in the same days, only the first to save gets them" {
  tab = open_page("/?q=okafor&person=tomas-ibanez")
  other = open_tab("/?q=okafor&person=tomas-ibanez")
  fill_in_plan(tab, 8, 12)
  fill_in_plan(other, 12, 15, reason: "Course")
  tab.click("Save plan")
  expect refusals(other) == ["This shares a day with the plan for Mar 8 – Mar 12."]
  other.type("First day", march(13))
  other.click("Save plan")
  expect plans(tab)
    == ["Mar 8 – Mar 12 Holiday. Stand-in: As usual", "Mar 13 – Mar 15 Course. Stand-in: As usual"]
}

test "a plan that this tab hasn't heard of yet still refuses a clash" {
  tab = open_page("/?q=okafor&person=tomas-ibanez")
  fill_in_plan(tab, 12, 15)
  plan = saved_text.plan("tomas-ibanez", march(8), march(12))
  store_changes(tab, saved_text.of(plans: [plan]), is_heard: false)
  tab.click("Save plan")
  expect refusals(tab) == ["This shares a day with the plan for Mar 8 – Mar 12."]
  expect plans(tab) == ["Mar 8 – Mar 12 Leave. Stand-in: As usual"]
}

test "the offers stay where they are when the forecast gets shorter" {
  tab = open_page("/?q=giuseppe&person=giuseppe-romano")
  fill_in_plan(tab, 3, 12)
  offer = css(".offer", showing: "Guðrún")
  top = tab.bounding_box(offer).y
  tab.click(offer)
  expect tab.bounding_box(offer).y == top
}
