import test_tabs { css, open_tab }
import ../rules/saved_text
import ../visits { changes_notice, including, open_page, stand_ins, store_changes, unreadable }

with test_tabs

test "a stand-in who is marked away is passed over, that day only and in every tab" {
  tab = open_page("/?q=okafor&person=tomas-ibanez")
  other = open_tab("/?q=okafor")
  tab.click("Away today")

  // Ayşe is next, but has Wednesdays off.
  expect stand_ins(other) == ["Catherine Ashby"]
  expect other.is_visible(
    "Passed on by Priya Raman, then Tomás Ibáñez, then Ayşe Yılmaz (also away)."
  )
  other.visit("/?q=okafor&date=2027-03-04")
  expect stand_ins(other) == ["Tomás Ibáñez"] and other.count(css(".changes")) == 1
  tab.click("Away today")
  expect other.count(css(".changes")) == 0
}

test "two tabs that take turns at making changes keep each other's" {
  set_time_limit(120s)
  tab = open_page("/?q=okafor&person=tomas-ibanez")
  other = open_tab("/?q=okafor&person=mei-chen&date=2027-03-04")
  tab.click("Away today")
  other.click("Away on Thu, Mar 4")
  tab.type("Stand-in", "Mei Chen")
  other.type("Stand-in", "Alex Tan")

  // Mei has Wednesdays off.
  expect stand_ins(tab) == ["Alex Tan"] and stand_ins(other) == ["Tomás Ibáñez"]
  expect changes_notice(tab) == [including(4)] and changes_notice(other) == [including(4)]
}

test "the choice of stand-in shows the present one, and offers nobody or anybody else" {
  tab = open_page("/?q=okafor&person=william-okafor")
  expect tab.texts(css("select option:checked")) == ["Priya Raman"]
  offered = tab.texts(css("select option"))
  expect offered.size == 55 and offered[0] == "Nobody" and not offered.has("William Okafor")
}

test "booked leave can't be switched off" {
  tab = open_page("/?person=william-okafor")
  expect tab.is_checked("Away today") and tab.is_disabled("Away today")
}

test "a new stand-in mends a circle, and choosing the usual one again is no change" {
  tab = open_page("/?q=payslips&person=robert-muller")
  tab.type("Stand-in", "Rajesh Iyer")
  expect stand_ins(tab) == ["Rajesh Iyer"]
  tab.type("Stand-in", "Nobody")
  expect tab.texts(css(".gap")) == ["No cover: no further stand-in is named."]
  tab.type("Stand-in", "Anne-Marie Dubois")
  expect tab.count(css(".circle .step")) == 2 and tab.count(css(".changes")) == 0
}

test "changes outlast a reload, until discarding them is confirmed" {
  tab = open_page("/?q=okafor&person=priya-raman")
  tab.type("Stand-in", "William Okafor")
  tab.click("Close")
  tab.reload()
  expect tab.is_visible(including(1))
  tab.click("Discard my changes")
  tab.click("Cancel")
  expect tab.texts(css(".verdict")) == ["No cover today"]
  tab.click("Discard my changes")
  tab.click("Discard")
  expect stand_ins(tab) == ["Tomás Ibáñez"]
}

test "changes that can't be read are reported above the list, until a new one is made" {
  set_time_limit(120s)
  tab = open_page("/?q=okafor")
  expect changes_notice(tab).is_empty()
  store_changes(tab, saved_text.damaged, is_heard: false)
  for _ in 0..2 {
    tab.reload()
    expect stand_ins(tab) == ["Tomás Ibáñez"] and changes_notice(tab) == [unreadable]
  }

  expect tab.bounding_box(css(".changes")).y < tab.bounding_box(css(".result")).y
  tab.click("Tomás Ibáñez")
  tab.click("Away today")
  tab.click("Close")
  for _ in 0..2 {
    expect stand_ins(tab) == ["Catherine Ashby"]
    expect changes_notice(tab) == [including(1)]
    tab.reload()
  }
}

test "changes that can't be read are reported in every tab, until they're discarded" {
  set_time_limit(120s)
  tab = open_page("/?q=okafor")
  store_changes(tab, saved_text.damaged)
  other = open_tab("/?q=okafor")
  expect changes_notice(tab) == [unreadable] and changes_notice(other) == [unreadable]
  tab.click("Discard my changes")
  tab.click("Cancel")
  expect changes_notice(tab) == [unreadable]
  tab.click("Discard my changes")
  tab.click("Discard")
  expect changes_notice(tab).is_empty() and changes_notice(other).is_empty()
  tab.reload()
  expect changes_notice(tab).is_empty()
}

test "discarding works when the storage is too full to have taken a change" {
  set_time_limit(120s)
  tab = open_page("/?q=okafor&person=tomas-ibanez")
  if each(false, true) { store_changes(tab, saved_text.damaged) }
  tab.set_storage_full(true)
  for button in ["Away today", "Close", "Discard my changes", "Discard"] { tab.click(button) }

  expect stand_ins(tab) == ["Tomás Ibáñez"] and changes_notice(tab).is_empty()
}

// A mark and a new stand-in, as the page saves them. A slug is kept whole with its quotes, since a
// misspelled one can be read, and is that of someone who has left.
const saved_pieces: List<Text> = [
  `{"`, `absences`, `":`, `[`, `{"`, `person`, `":`, `"tomas-ibanez"`, `,"`, `day`, `":"`,
  `2027-03-03`, `"}`, `]`, `,"`, `stand_ins`, `":`, `{`, `"ayse-yilmaz"`, `:`, `"alex-tan"`, `}}`,
]

test "wherever the saved text is cut short, shortened or overwritten, that's reported" {
  set_time_limit(120s)
  tab = open_page("/?q=okafor")
  for at in 0..saved_pieces.size {
    (before, after) = (saved_pieces[..at].join(""), saved_pieces[at + 1..].join(""))
    for text in [before, before + after, "{before}x{after}"] {
      store_changes(tab, text)
      expect (text, changes_notice(tab)) == (text, [unreadable])
    }
  }

  store_changes(tab, saved_pieces.join(""))
  expect stand_ins(tab) == ["Alex Tan"]
  expect changes_notice(tab) == [including(2)]
}

test "a mark is made on the chosen day" {
  tab = open_page("/?person=tomas-ibanez&date=2027-03-04")
  tab.click("Away on Thu, Mar 4")
  expect tab.texts(css(".step small"))[0] == "Marked as away, back on Fri, Mar 5"

  // Ayşe has Thursdays off too.
  expect tab.is_visible("Mar 3: In") and tab.is_visible("Mar 4: Covered by Catherine Ashby")
}
