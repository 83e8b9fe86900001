import random
import test_tabs { BrowserTab, css, open_tab }
import ../rules/saved_text
import ../screens { expect_in_view, large_phone, open_phone }
import ../visits {
  changes_notice, enter_days, fill_in_plan, including, march, open_page, plans, stand_ins,
  store_changes, stored_changes, unreadable_warning, wait_for_march_3,
}

with test_tabs

const unsaved_warning =
  "Your latest changes aren't saved. Closing or reloading this page will lose them."

// Everywhere that a change can be made. The form is drawn inside the profile.
table Place | alerts: Str {
  list      | "main [role=alert]"
  profile   | ".profile [role=alert]:not(.plan-form *)"
  form      | ".plan-form [role=alert]:not(#refusal)"
}

fn warnings(tab: BrowserTab, place: Place) -> List<Text> { tab.texts(css(place.alerts)) }

fn open_giuseppe() -> BrowserTab {
  wait_for_march_3()
  open_phone("/?q=giuseppe&person=giuseppe-romano", large_phone)
}

test "the profile, the form and the list warn of unsaved changes, until they're saved" {
  tab = open_giuseppe()
  tab.set_storage_full(true)
  tab.click("Away today")
  expect warnings(tab, :profile) == [unsaved_warning]
  fill_in_plan(tab, 10, 12)
  expect warnings(tab, :form) == [unsaved_warning]
  for target in [css(Place.form.alerts), "Save plan", "Cancel"] {
    expect_in_view(tab, target, large_phone)
  }

  tab.click("Save plan")
  expect plans(tab).size == 1
  tab.click("Close")
  expect tab.texts(css("[role=alert]")) == [unsaved_warning]
  expect tab.bounding_box(css(Place.list.alerts)).y < tab.bounding_box(css(".result")).y

  tab.set_storage_full(false)
  tab.click("Giuseppe Romano")
  tab.type("Stand-in", "Patrick Doyle")
  expect warnings(tab, :profile).is_empty() and warnings(tab, :list).is_empty()
  tab.reload()
  expect changes_notice(tab) == [including(3)]
}

test "a tab keeps its unsaved changes and its warning when another tab saves" {
  tab = open_giuseppe()
  other = open_tab("/?q=okafor&person=tomas-ibanez")
  tab.set_storage_full(true)
  tab.click("Away today")
  tab.set_storage_full(false)
  other.click("Away today")
  tab.type("Stand-in", "Patrick Doyle")
  expect tab.is_checked("Away today") and warnings(tab, :profile) == [unsaved_warning]
  expect other.is_checked("Away today") and warnings(other, :profile).is_empty()
  take_step(tab, :discard)
  expect warnings(tab, :profile).is_empty() and not other.is_checked("Away today")
}

test "a profile and the form warn of unreadable changes, above their controls" {
  tab = open_giuseppe()
  fill_in_plan(tab, 10, 12)
  tab.click("Save plan")
  saved = stored_changes(tab) else panic("the plan was saved")
  store_changes(tab, saved.first_bytes(saved.size - 1), is_heard: false)
  tab.reload()
  expect warnings(tab, :profile) == [unreadable_warning]
  expect_in_view(tab, css(Place.profile.alerts), large_phone)
  expect tab.bounding_box(css(Place.profile.alerts)).y < tab.bounding_box("Close").y

  tab.click("Plan time away")
  expect warnings(tab, :form) == [unreadable_warning]
  expect_in_view(tab, css(Place.form.alerts), large_phone)
  expect tab.bounding_box(css(Place.form.alerts)).y < tab.bounding_box("First day").y

  tab.click("Cancel")
  tab.click("Away today")
  expect warnings(tab, :profile).is_empty()
  expect changes_notice(tab) == [including(1)]
}

type Step =
  | flip
  | stand_in
  | plan
  | refused_plan
  | discard
  | fill_storage
  | free_storage
  | reload
  | damage

// All the changes that a Step can make show here.
fn changes_shown(tab: BrowserTab) -> (Bool, List<Text>, List<Text>) {
  (tab.is_checked("Away today"), tab.texts(css(".choice option:checked")), plans(tab))
}

fn take_step(tab: BrowserTab, step: Step) {
  match step {
    :flip => tab.click("Away today")
    :stand_in => {
      is_usual = changes_shown(tab).1 == ["Dorothy Mensah"]
      tab.type("Stand-in", if is_usual { "Patrick Doyle" } else { "Dorothy Mensah" })
    }
    :plan if plans(tab).is_empty() => {
      tab.click("Plan time away")
      enter_days(tab, march(10), march(10))
      tab.click("Save plan")
    }
    :plan => tab.click("Remove the plan for Mar 10")
    :refused_plan => {
      tab.click("Plan time away")
      tab.type("Last day", march(1))
      tab.click("Save plan")
      expect warnings(tab, :form) == warnings(tab, :profile)
      tab.click("Cancel")
    }
    :discard if changes_notice(tab).is_empty() => {}
    :discard => {
      for button in ["Close", "Discard my changes", "Discard", "Giuseppe Romano"] {
        tab.click(button)
      }
    }
    :fill_storage => tab.set_storage_full(true)
    :free_storage => tab.set_storage_full(false)
    :reload => tab.reload()
    :damage => {
      store_changes(tab, saved_text.damaged)
      tab.reload()
    }
  }
}

// The witness changes nothing, so it shows what a reload would leave.
fn expect_true_warnings(steps: [Step]) {
  tab = open_giuseppe()
  witness = open_tab(tab.address())
  for at, step in steps {
    take_step(tab, step)
    if step == :damage { witness.reload() }
    var due = List<Text>()
    if changes_shown(tab) != changes_shown(witness) { due.push(unsaved_warning) }
    if stored_changes(tab) == saved_text.damaged { due.push(unreadable_warning) }
    expect (steps[..=at], warnings(tab, :profile)) == (steps[..=at], due)
    expect warnings(tab, :list) == due and tab.count(css("[role=alert] button")) == 0

    // Wherever the step has scrolled the profile to.
    for text in due {
      expect_in_view(tab, css(".profile [role=alert]", text: text), large_phone)
    }
  }
}

test "after any steps, the warnings say just what's unsaved and what's unreadable" {
  set_time_limit(120s)  // Each run compares two tabs after every one of 21 steps.
  var rng = random.new(each(1..=4))
  expect_true_warnings(
    [Step.fill_storage] + List.filled_by(20, _ => Step.all[rng.below(Step.all.size)])
  )
}

test "a save that fails but loses nothing leaves no warning" {
  expect_true_warnings([:fill_storage, :refused_plan, :flip, :flip, :plan, :refused_plan, :discard])
}

test "a removal or a discard that isn't saved is warned of" {
  expect_true_warnings([:plan, :fill_storage, :plan, :plan, :discard, :reload])
}

test "unreadable changes are warned of until a new one is really saved" {
  expect_true_warnings([
    :damage, :refused_plan, :fill_storage, :flip, :refused_plan, :flip, :plan, :free_storage,
    :stand_in,
  ])
}

test "changes from before the damage don't count as stored" {
  tab = open_giuseppe()
  tab.click("Away today")
  store_changes(tab, saved_text.damaged)
  tab.set_storage_full(true)
  for _ in 0..2 { take_step(tab, :stand_in) }

  expect tab.is_checked("Away today")
    and warnings(tab, :profile) == [unsaved_warning, unreadable_warning]
}

test "changes outlast a reload, until discarding them is confirmed" {
  tab = open_page("/?q=okafor&person=priya-raman")
  tab.type("Stand-in", "William Okafor")
  tab.click("Close")
  tab.reload()
  expect tab.is_visible(including(1))
  tab.click("Discard my changes")
  tab.click("Cancel")
  expect tab.texts(css(".verdict")) == ["No cover today"]
  tab.click("Discard my changes")
  tab.click("Discard")
  expect stand_ins(tab) == ["Tomás Ibáñez"]
}

test "changes that can't be read are reported above the list, until a new one is made" {
  tab = open_page("/?q=okafor")
  expect changes_notice(tab).is_empty()
  store_changes(tab, saved_text.damaged, is_heard: false)
  for _ in 0..2 {
    tab.reload()
    expect stand_ins(tab) == ["Tomás Ibáñez"] and changes_notice(tab) == [unreadable_warning]
  }

  expect tab.bounding_box(css(".changes")).y < tab.bounding_box(css(".result")).y
  tab.click("Tomás Ibáñez")
  tab.click("Away today")
  tab.click("Close")
  for _ in 0..2 {
    expect stand_ins(tab) == ["Catherine Ashby"]
    expect changes_notice(tab) == [including(1)]
    tab.reload()
  }
}

test "changes that can't be read are reported in every tab, until they're discarded" {
  tab = open_page("/?q=okafor")
  store_changes(tab, saved_text.damaged)
  other = open_tab("/?q=okafor")
  expect changes_notice(tab) == [unreadable_warning]
    and changes_notice(other) == [unreadable_warning]
  tab.click("Discard my changes")
  tab.click("Cancel")
  expect changes_notice(tab) == [unreadable_warning]
  tab.click("Discard my changes")
  tab.click("Discard")
  expect changes_notice(tab).is_empty() and changes_notice(other).is_empty()
  tab.reload()
  expect changes_notice(tab).is_empty()
}

test "discarding works when the storage is too full to have taken a change" {
  tab = open_page("/?q=okafor&person=tomas-ibanez")
  if each(false, true) { store_changes(tab, saved_text.damaged) }
  tab.set_storage_full(true)
  for button in ["Away today", "Close", "Discard my changes", "Discard"] { tab.click(button) }

  expect stand_ins(tab) == ["Tomás Ibáñez"] and changes_notice(tab).is_empty()
}
