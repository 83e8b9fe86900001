import test_tabs { BrowserTab, css }
import ../visits { fill_in_plan, notices, open_page, plans }

with test_tabs

const unsaved = "Your latest changes aren't saved. Closing or reloading this page will lose them."

// Everywhere that a change can be made. The form is drawn inside the profile.
table Place | alerts: Str {
  list      | "main [role=alert]"
  profile   | ".profile [role=alert]:not(.plan-form *)"
  form      | ".plan-form [role=alert]:not(#refusal)"
}

fn warnings(tab: BrowserTab, place: Place) -> List<Text> { tab.texts(css(place.alerts)) }

// It's in a window 800 high without scrolling. `point_at` fails if something else lies over it.
fn expect_in_view(tab: BrowserTab, target: Str) {
  box = tab.bounding_box(target)
  expect box.y >= 0 and box.y + box.height <= 800
  for y in [3.0, box.height - 3.0] { tab.point_at(target, box.width / 2.0, y) }
}

fn open_on_phone() -> BrowserTab {
  tab = open_page("/?q=giuseppe&person=giuseppe-romano")
  tab.resize(390, 800)
  tab
}

test "the profile, the form and the list warn of unsaved changes, until they're saved" {
  set_time_limit(120s)
  tab = open_on_phone()
  tab.set_storage_full(true)
  tab.click("Away today")
  expect warnings(tab, :profile) == [unsaved]
  fill_in_plan(tab, 10, 12)
  expect warnings(tab, :form) == [unsaved]
  for target in [css(Place.form.alerts), "Save plan", "Cancel"] { expect_in_view(tab, target) }

  tab.click("Save plan")
  expect plans(tab).size == 1
  tab.click("Close")
  expect tab.texts(css("[role=alert]")) == [unsaved]
  expect tab.bounding_box(css(Place.list.alerts)).y < tab.bounding_box(css(".result")).y

  tab.set_storage_full(false)
  tab.click("Giuseppe Romano")
  tab.type("Stand-in", "Patrick Doyle")
  expect warnings(tab, :profile).is_empty() and warnings(tab, :list).is_empty()
  tab.reload()
  expect notices(tab) == ["The answers below include 3 changes of yours."]
}
