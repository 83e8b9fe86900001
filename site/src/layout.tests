// Whether the page fits a phone, or a narrow window.
import test_tabs { BoundingBox, BrowserTab, becomes_true, css, open_tab, wait }
import ./rules/saved_text
import ./rules/words
import ./sample/aquarium
import ./screens {
  Screen, expect_fits_across, expect_in_view, is_inside, large_phone, open_phone, resize,
  small_phone,
}
import ./visits {
  clock_on, enter_days, fill_in_plan, march, names, open_page, plans, store_changes,
  wait_for_march_3,
}

with test_tabs

// The arrows of a circle of stand-ins hang outside it on purpose.
const parts = ":is(header, footer, section, form, div, p, h1, h2, h3, li, dd, label, button, span):not(.circle, .circle > *)"

const screens_up_to_a_tablet =
  [320, 340, 360, 390, 420, 480, 720, 840].map(width => Screen { width })

const small_phones = [small_phone, Screen { width: 340 }]

const giuseppe = "/?q=giuseppe&person=giuseppe-romano"

test "at 320 wide, Anne-Marie's card, the availability buttons and her profile are whole" {
  tab = open_page("/?q=payslips")
  resize(tab, small_phone)
  expect tab.texts(css(".absence")) == ["On parental leave, back on Mon, Mar 22"]
  for selector in ["html", ".absence", ".segmented", ".segmented button"] {
    expect_fits_across(tab, selector, small_phone)
  }

  tab.click("Anne-Marie Dubois")
  wait(1s)
  for selector in [".close", ".calendar button"] { expect_fits_across(tab, selector, small_phone) }
}

test "the whole list fits at 320 and 360, even when the days back have a year" {
  with Clock = clock_on(each("2027-03-03", "2026-12-31")) {
    tab = open_tab("/")
    for screen in [small_phone, Screen { width: 360 }] {
      resize(tab, screen)
      for selector in ["html", ".absence"] { expect_fits_across(tab, selector, screen) }
    }
  }
}

fn expect_list_fits(tab: BrowserTab, screen: Screen) {
  resize(tab, screen)
  for selector in ["html", ".water {parts}", "main {parts}"] {
    expect_fits_across(tab, selector, screen)
  }

  labels = tab.bounding_boxes(css(".day small"))
  for i, button in tab.bounding_boxes(css(".day")) { expect labels[i].width <= button.width }
}

fn expect_profile_fits(tab: BrowserTab, screen: Screen) {
  expect_fits_across(tab, ".profile, .profile {parts}", screen)
}

fn expect_form_fits(tab: BrowserTab, screen: Screen) {
  expect_fits_across(tab, ".plan-form, .plan-form {parts}", screen)
}

test "everyone's card fits at any width from 320, whatever the day or the year" {
  set_time_limit(120s)  // Each run measures all 55 cards at eight widths.
  with Clock = clock_on("2026-12-31") {
    day = each("2026-12-31", "2027-03-10", "2027-09-29", "9999-12-29")
    tab = open_phone("/?date={day}", small_phone)
    for screen in screens_up_to_a_tablet { expect_list_fits(tab, screen) }
  }
}

test "a long explanation, the notices, and the ways on when nobody is found all fit a small phone" {
  tab = open_phone("/?q=okafor", small_phone)
  long = "z".repeat(60)
  for query in [
    "annemarei+{long}",
    "Smith+Bill+smith+{"z".repeat(80)}",
    "rehabilitation+rehabilitations+photography+{long}",
    "okafor&team=finance",
  ] {
    tab.visit("/?q={query}")
    store_changes(tab, saved_text.damaged)
    for screen in small_phones { expect_list_fits(tab, screen) }
  }
}

test "on a small phone the departments unfold, and they and a profile fit" {
  screen = each(small_phones)
  wait_for_march_3()
  tab = open_phone("/?q=bill", screen)
  expect not tab.is_visible(css("[role=tree]"))
  tab.click("Department: Everyone")
  tab.click(css(".branch .label", text: "Café & Shop"))
  expect names(tab) == ["Jill Marsh"] and tab.is_visible("Department: Café & Shop")
  expect_list_fits(tab, screen)
  tab.click("Jill Marsh")
  wait(1s)
  expect_profile_fits(tab, screen)
}

test "everyone's profile and form fit at 320, with a year in every date" {
  set_time_limit(120s)  // Each run loads the page and saves a plan for seven people.
  share = each(0..8)
  with Clock = clock_on("2026-12-31") {
    tab = open_phone("/?q=okafor", small_phone)
    for id, person in aquarium.load().people {
      if id % 8 != share { continue }
      tab.visit("/?q=okafor&date=2027-03-10&person={words.slug(person.name)}")
      tab.click("Plan time away")
      tab.type("Last day", "2027-03-24")
      expect_form_fits(tab, small_phone)
      tab.click("Save plan")
      expect_profile_fits(tab, small_phone)
    }
  }
}

test "the form and the list of plans fit a small phone, even with the longest plan" {
  screen = each(small_phones)
  wait_for_march_3()
  tab = open_phone(giuseppe, screen)
  tab.click("Plan time away")
  enter_days(tab, march(13), "2028-03-12")
  expect_in_view(tab, css(".plan-form"), screen)
  expect_form_fits(tab, screen)
  tab.click("Save plan")
  expect plans(tab).size == 1
  expect_profile_fits(tab, screen)
}

test "the form has as much room for a stand-in's name as the profile has" {
  tab = open_phone("/?q=okafor&person=tomas-ibanez", small_phone)
  tab.click("Plan time away")
  for screen in screens_up_to_a_tablet {
    resize(tab, screen)
    wait(1s)
    expect tab.bounding_box("Stand-in for those days").width
      >= tab.bounding_box(css(".choice select")).width
    expect_form_fits(tab, screen)
  }
}

fn is_clear_of_footer(tab: BrowserTab, target: Str) -> Bool {
  form = tab.bounding_box(css(".plan-form"))
  is_inside(tab, target, BoundingBox {
    ..form,
    height: tab.bounding_box(css("form footer")).y - form.y,
  })
}

fn expect_buttons_in_view(tab: BrowserTab, screen: Screen) {
  for label in ["Save plan", "Cancel"] {
    expect is_inside(tab, label, tab.bounding_box(css(".plan-form")))
    expect_in_view(tab, label, screen)
  }
}

test "on a phone the buttons stay in view, and the end of the forecast scrolls clear of them" {
  wait_for_march_3()
  tab = open_phone(giuseppe, large_phone)
  fill_in_plan(tab, 3, 12)
  expect_buttons_in_view(tab, large_phone)
  tab.type("Last day", "2028-03-02")
  expect_buttons_in_view(tab, large_phone)

  last_line = css(".forecast .still li")
  expect not is_clear_of_footer(tab, last_line)
  tab.scroll_by(css(".plan-form .scroller"), 0, 10000)
  expect becomes_true(5s, () => is_clear_of_footer(tab, last_line))
  expect_buttons_in_view(tab, large_phone)
}

test "in a short window, the buttons hide neither a focused offer nor a refusal" {
  tab = open_page(giuseppe)
  resize(tab, Screen { width: 390, height: 340 })
  fill_in_plan(tab, 3, 12)
  tab.focus("Stand-in for those days")
  for _ in 0..3 {
    tab.press("tab")
    expect is_clear_of_footer(tab, css(".offer:focus"))
  }

  tab.type("Last day", march(2))
  tab.click("Save plan")
  expect is_clear_of_footer(tab, css("#refusal"))
}
