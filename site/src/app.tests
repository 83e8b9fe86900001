import test_tabs { css }
import ./visits { names, open_page }

with test_tabs

test "a slash goes to the search box, and isn't typed there" {
  tab = open_page()
  tab.click("payslips")
  tab.press("/")
  expect tab.is_focused("Search") and tab.value("Search") == "payslips"
}

test "a slash goes to the search box after a department has been chosen" {
  tab = open_page("/?q=okafor")
  tab.click(css(".branch .label", text: "Purchasing"))
  tab.press("/")
  expect tab.is_focused("Search") and tab.address() == "/?q=okafor&team=purchasing"
}

test "on a small phone everything fits, and the departments unfold" {
  tab = open_page("/?q=bill")
  tab.resize(340, 700)
  expect not tab.is_visible(css("[role=tree]"))
  tab.click("Department: Everyone")
  tab.click(css(".branch .label", text: "Café & Shop"))
  expect names(tab) == ["Jill Marsh"] and tab.is_visible("Department: Café & Shop")
  expect not tab.overflows_horizontally(css("html"))
  tab.click("Jill Marsh")
  expect not tab.overflows_horizontally(css("dialog"))
}

test "clicking and typing at random breaks nothing" {
  set_time_limit(120s)
  open_page(each("/?q=bill", "/?q=okafor&person=tomas-ibanez")).run_random_steps(40)
}
