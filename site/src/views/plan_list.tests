import test_tabs { BrowserTab, css, open_tab }
import ../rules/saved_text
import ../visits {
  changes_notice, enter_days, fill_in_plan, including, march, open_page, plans, stand_ins,
  store_changes,
}

with test_tabs

fn next_try(tab: BrowserTab) -> List<Text> { tab.texts(css(".next-contact")) }

// The open profile's calendar has just these words for each of these days in March.
fn expect_cover(tab: BrowserTab, days: [(Int, Str)]) {
  for (day, words) in days {
    label = tab.attribute(css(".calendar [aria-label^='Mar {day}:']"), "aria-label")
    expect label == "Mar {day}: {words}"
  }
}

test "a plan mends Payroll's circle on its days, and no others" {
  tab = open_page("/?q=payslips&person=robert-muller")
  fill_in_plan(tab, 5, 10, reason: "Course", stand_in: "Wilhelmina de Vries")
  tab.click("Save plan")
  expect plans(tab) == ["Mar 5 – Mar 10 Course. Stand-in: Wilhelmina de Vries"]
  expect tab.texts(css(".contact p")) == [
    "No cover today",
    "The stand-ins go in a circle: Anne-Marie Dubois → Robert Müller → Anne-Marie Dubois.",
    "Try Wilhelmina de Vries on Fri, Mar 5.",
    "If it can't wait, call François Lefèvre, who heads Finance.",
    "Ext. 216 Email",
  ]

  days: List<(Int, Str)> = [
    (5, "Wilhelmina de Vries"),
    (6, "Rajesh Iyer"),
    (7, "Deborah Klein"),
    (11, "Robert Müller"),
  ]
  for (day, name) in days {
    tab.visit("/?q=payslips&date={march(day)}")
    expect stand_ins(tab) == [name]
  }

  tab.visit("/?q=muller&date={march(4)}")
  expect tab.texts(css(".absence")) == ["On holiday, back on Thu, Mar 11"]
  tab.visit("/?q=muller&date={march(5)}")
  expect tab.texts(css(".absence")) == ["On a course, back on Thu, Mar 11"]
  tab.type("Search", "")
  expect tab.texts(css(".tally button")) == ["All 55", "In 36", "Covered 17", "No cover 2"]
  expect tab.is_visible("Friday, Mar 5: In 36, Covered 17, No cover 2")
}

test "an edit replaces a plan, and removing it brings back the old answers" {
  tab = open_page("/?q=payslips&person=robert-muller")
  before = tab.screen()
  fill_in_plan(tab, 5, 10, reason: "Course", stand_in: "Wilhelmina de Vries")
  tab.click("Save plan")
  tab.click("Edit the plan for Mar 5 – Mar 10")
  expect tab.value("First day") == march(5) and tab.value("Last day") == march(10)
  expect tab.texts(css("form option:checked")) == ["Course", "Wilhelmina de Vries"]
  enter_days(tab, march(4), march(8))
  tab.click("Save plan")
  expect plans(tab) == ["Mar 4 – Mar 8 Course. Stand-in: Wilhelmina de Vries"]
  expect changes_notice(tab) == [including(1)]
  tab.click("Remove the plan for Mar 4 – Mar 8")
  expect changes_notice(tab).is_empty() and next_try(tab) == ["Try Robert Müller on Thu, Mar 11."]
  expect tab.screen() == before
}

test "a plan can close a circle, or lead to a chain that runs out" {
  tab = open_page("/?q=okafor&person=tomas-ibanez")
  fill_in_plan(tab, 3, 5, reason: "Fieldwork", stand_in: "William Okafor")
  tab.click("Save plan")
  expect tab.texts(css(".contact p")) == [
    "No cover today",
    "The stand-ins go in a circle: William Okafor → Priya Raman → Tomás Ibáñez → William Okafor.",
    "Try Tomás Ibáñez on Sat, Mar 6.",
    "If it can't wait, call Chukwuemeka Eze, who heads Operations.",
    "Ext. 209 Email",
  ]
  tab.click("Remove the plan for Mar 3 – Mar 5")
  expect stand_ins(tab) == ["Tomás Ibáñez"] and tab.count(css(".urgent")) == 0

  // Renée is back on the 9th, but by then she's no longer Robert's stand-in.
  tab.visit("/?q=muller&person=robert-muller")
  fill_in_plan(tab, 3, 3, stand_in: "Renée Fontaine")
  tab.click("Save plan")
  expect tab.texts(css(".contact p")) == [
    "No cover today",
    "The stand-ins run out: Robert Müller → Renée Fontaine → Steven Clark → nobody.",
    "Try Robert Müller on Thu, Mar 11.",
    "If it can't wait, call François Lefèvre, who heads Finance.",
    "Ext. 216 Email",
  ]
}

test "'As usual' follows a later change of stand-in, and a named one overrides it" {
  tab = open_page("/?q=okafor&person=tomas-ibanez&date={march(9)}")
  fill_in_plan(tab, 8, 12)
  tab.click("Save plan")
  tab.type("Stand-in", "Alex Tan")
  expect_cover(tab, [(9, "Covered by Alex Tan"), (11, "Covered by Alexandra Petrova")])
  expect tab.texts(css(".plan-note"))
    == ["Away by the plan for Mar 8 – Mar 12, with cover as usual."]

  tab.click("Edit the plan for Mar 8 – Mar 12")
  tab.type("Stand-in for those days", "Łukasz Nowak")
  tab.click("Save plan")
  expect_cover(tab, [(7, "Covered by Alex Tan"), (8, "Covered by Mei Chen")])
  expect_cover(tab, [(9, "Covered by Łukasz Nowak"), (14, "Covered by Alex Tan")])
  expect stand_ins(tab) == ["Łukasz Nowak"]
  expect tab.texts(css(".plan-note"))
    == ["Away by the plan for Mar 8 – Mar 12, which names Łukasz Nowak as the stand-in."]
  expect tab.texts(css("select option:checked")) == ["Alex Tan"]
}

test "a plan locks the switch, even over a mark, which is still there when it's removed" {
  tab = open_page("/?q=okafor&person=tomas-ibanez")
  tab.click("Away today")
  fill_in_plan(tab, 3, 4)
  tab.click("Save plan")
  expect tab.is_checked("Away today") and tab.is_disabled("Away today")
  expect tab.texts(css(".step small"))[0] == "On holiday, back on Fri, Mar 5"
  tab.click("Remove the plan for Mar 3 – Mar 4")
  expect tab.is_checked("Away today") and not tab.is_disabled("Away today")
  expect tab.count(css(".plan-note")) == 0
}

test "an edit that's closed changes nothing, and plans are discarded like other changes" {
  tab = open_page("/?q=okafor&person=tomas-ibanez")
  fill_in_plan(tab, 3, 3)
  tab.click("Save plan")
  tab.click("Edit the plan for Mar 3")
  tab.type("Last day", march(9))
  tab.click("Cancel")

  // The next plan is a new one, and not that edit again.
  fill_in_plan(tab, 1, 2, reason: "Parental leave")
  tab.click("Save plan")
  expect plans(tab)
    == ["Mar 1 – Mar 2 Parental leave. Stand-in: As usual", "Mar 3 Holiday. Stand-in: As usual"]
  expect stand_ins(tab) == ["Catherine Ashby"]
  for button in ["Close", "Discard my changes", "Discard"] { tab.click(button) }

  expect stand_ins(tab) == ["Tomás Ibáñez"] and changes_notice(tab).is_empty()
}

test "an edit says so if another tab changes its plan, and doesn't overwrite that" {
  tab = open_page("/?q=okafor&person=tomas-ibanez")
  other = open_tab("/?q=okafor&person=tomas-ibanez")
  fill_in_plan(tab, 8, 12)
  tab.click("Save plan")
  tab.click("Edit the plan for Mar 8 – Mar 12")
  other.click("Edit the plan for Mar 8 – Mar 12")
  expect tab.count(css("form .alert")) == 0
  enter_days(other, march(15), march(16))
  other.click("Save plan")
  expect tab.texts(css("form .alert"))
    == ["This plan has been changed or removed in another tab, so saving will add a new one."]
  tab.click("Save plan")
  expect plans(other)
    == ["Mar 8 – Mar 12 Holiday. Stand-in: As usual", "Mar 15 – Mar 16 Holiday. Stand-in: As usual"]
}

test "a plan whose stand-in has left has nobody, until it's edited" {
  tab = open_page("/?q=okafor&person=tomas-ibanez")
  plan = saved_text.plan("tomas-ibanez", march(3), march(3), stand_in: "nemo")
  store_changes(tab, saved_text.of(plans: [plan]))
  expect plans(tab) == ["Mar 3 Leave. Stand-in: someone who has left"] and stand_ins(tab).is_empty()
  tab.click("Edit the plan for Mar 3")
  tab.click("Save plan")
  expect plans(tab) == ["Mar 3 Leave. Stand-in: As usual"] and stand_ins(tab) == ["Catherine Ashby"]
}

test "someone who is on leave isn't said to have nothing planned" {
  tab = open_page("/?q=payslips&person=anne-marie-dubois")
  expect tab.texts(css(".step small"))[0] == "On parental leave, back on Mon, Mar 22"
  expect tab.texts(css(".plans > p")) == ["You haven't added any plans."]
}
