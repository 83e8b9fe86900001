// Whether the page fits a phone.
import test_tabs { BrowserTab, css, open_blank_tab, open_tab, wait }
import ./rules/saved_text
import ./rules/words
import ./sample/aquarium
import ./visits { clock_on, open_page, store_changes }

with test_tabs

// Each match is wholly on the screen, and has room for all that's in it.
fn expect_whole(tab: BrowserTab, selector: Str, width: Int) {
  expect (selector, tab.overflows_horizontally(css(selector))) == (selector, false)
  for box in tab.bounding_boxes(css(selector)) {
    expect (selector, box.x >= 0 and box.x + box.width <= F64(width)) == (selector, true)
  }
}

test "at 320 wide, Anne-Marie's card, the availability buttons and her profile are whole" {
  tab = open_page("/?q=payslips")
  tab.resize(320, 700)
  expect tab.texts(css(".absence")) == ["On parental leave, back on Mon, Mar 22"]
  for selector in ["html", ".absence", ".segmented", ".segmented button"] {
    expect_whole(tab, selector, 320)
  }

  tab.click("Anne-Marie Dubois")
  wait(1s)
  for selector in [".close", ".calendar button"] { expect_whole(tab, selector, 320) }
}

test "the whole list fits at 320 and 360, even when the days back have a year" {
  set_time_limit(120s)
  with Clock = clock_on(each("2027-03-03", "2026-12-31")) {
    tab = open_tab("/")
    for width in [320, 360] {
      tab.resize(width, 700)
      for selector in ["html", ".absence"] { expect_whole(tab, selector, width) }
    }
  }
}

// A phone's controls are larger than a desktop's.
fn open_phone() -> BrowserTab {
  tab = open_blank_tab()
  tab.add_touch_screen()
  tab.resize(320, 700)
  tab
}

// The arrows of a circle of stand-ins hang outside it on purpose.
const parts = ":is(header, footer, section, form, div, p, h1, h2, h3, li, dd, label, button, span):not(.circle, .circle > *)"

fn expect_list_fits(tab: BrowserTab, width: Int) {
  tab.resize(width, 700)
  for selector in ["html", ".water {parts}", "main {parts}"] { expect_whole(tab, selector, width) }

  labels = tab.bounding_boxes(css(".day small"))
  for i, button in tab.bounding_boxes(css(".day")) { expect labels[i].width <= button.width }
}

test "everyone's card fits at any width from 320, whatever the day or the year" {
  set_time_limit(120s)
  with Clock = clock_on("2026-12-31") {
    tab = open_phone()
    day = each("2026-12-31", "2027-03-10", "2027-09-29", "9999-12-29")
    tab.visit("/?date={day}")
    for width in [320, 340, 360, 390, 420, 480, 720, 840] { expect_list_fits(tab, width) }
  }
}

test "so do a long explanation, the notices, and the ways on when nobody is found" {
  set_time_limit(120s)
  tab = open_phone()
  long = "z".repeat(60)
  for query in [
    "annemarei+{long}",
    "rehabilitation+rehabilitations+photography+{long}",
    "okafor&team=finance",
  ] {
    tab.visit("/?q={query}")
    store_changes(tab, saved_text.damaged)
    expect_list_fits(tab, 320)
  }
}

test "everyone's profile and form fit at 320, with a year in every date" {
  set_time_limit(120s)
  share = each(0..8)
  with Clock = clock_on("2026-12-31") {
    tab = open_phone()
    for id, person in aquarium.load().people {
      if id % 8 != share { continue }
      tab.visit("/?q=okafor&date=2027-03-10&person={words.slug(person.name)}")
      tab.click("Plan time away")
      tab.type("Last day", "2027-03-24")
      expect_whole(tab, ".plan-form, .plan-form {parts}", 320)
      tab.click("Save plan")
      expect_whole(tab, ".profile, .profile {parts}", 320)
    }
  }
}

test "the form has as much room for a stand-in's name as the profile has" {
  set_time_limit(120s)
  tab = open_phone()
  tab.visit("/?q=okafor&person=tomas-ibanez")
  tab.click("Plan time away")
  for width in [320, 340, 360, 390, 420, 480, 720] {
    tab.resize(width, 700)
    wait(1s)
    expect tab.bounding_box("Stand-in for those days").width
      >= tab.bounding_box(css(".choice select")).width
    expect_whole(tab, ".plan-form, .plan-form {parts}", width)
  }
}
