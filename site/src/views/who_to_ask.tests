import test_tabs { BrowserTab, css, open_tab }
import ../visits { changes_notice, fill_in_plan, including, march, open_page, stand_ins }

with test_tabs

fn offered(tab: BrowserTab) -> List<Text> { tab.texts(css(".offer .words, .offers p")) }

test "a click makes a colleague the stand-in, and the plan holds after a reload and in another tab" {
  tab = open_page("/?q=buildings&person=giuseppe-romano")
  other = open_tab("/?q=giuseppe")
  fill_in_plan(tab, 3, 12)
  expected: List<Text> = [
    "Patrick Doyle At work on 8 of 10 days, leaving 2 with no cover",
    "Dorothy Mensah At work on 1 of 10 days, leaving 9 with no cover",
    "Guðrún Jónsdóttir At work on 8 of 10 days, leaving 0 with no cover",
  ]
  expect offered(tab) == expected and tab.count(css(".losing")) == 1
  tab.click(css(".offer", showing: "Guðrún Jónsdóttir"))
  expect tab.texts(css("form option:checked")) == ["Holiday", "Guðrún Jónsdóttir"]
  expect tab.texts(css(".offer[aria-pressed=true] strong")) == ["Guðrún Jónsdóttir"]
  expect offered(tab) == expected
    and tab.count(css(".losing")) == 0
    and changes_notice(tab).is_empty()
  tab.click("Save plan")
  expect_the_plan_holds(other)
  tab.reload()
  expect_the_plan_holds(tab)
}

fn expect_the_plan_holds(tab: BrowserTab) {
  expect changes_notice(tab) == [including(1)]
  expect tab.is_visible("On holiday, back on Sat, Mar 13")
  for (day, name) in [(3, "Guðrún Jónsdóttir"), (6, "Bill Hartley")] {
    tab.visit("/?q=giuseppe+or+dorothy&date={march(day)}")
    expect stand_ins(tab) == [name, name]
  }

  tab.visit("/?q=giuseppe&date={march(14)}")
  expect stand_ins(tab) == ["Dorothy Mensah"]
}

test "equal offers go from A to Z, and a teammate who is away throughout isn't one" {
  tab = open_page("/?q=payslips&person=robert-muller")
  fill_in_plan(tab, 5, 10, reason: "Course", stand_in: "Wilhelmina de Vries")
  expect offered(tab) == ["Deborah Klein", "François Lefèvre", "Rajesh Iyer"].map(
    name => "{name} At work on 4 of 6 days, leaving 0 with no cover"
  )
}

test "the form says if there's nobody to ask" {
  // On Saturdays the other two in the Director's Office are off too.
  tab = open_page("/?q=philippa&person=philippa-thorne&date={march(6)}")
  tab.click("Plan time away")
  expect offered(tab) == ["Nobody who shares a department is at work on any of those days."]
}
