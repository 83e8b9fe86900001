// What's kept in the browser, and what the page makes of it when it's read again.
import test_tabs { css, open_tab }
import ./rules/saved_text
import ./visits {
  changes_notice, fill_in_plan, including, march, open_page, stand_ins, store_changes,
  stored_changes, unreadable_warning,
}

with test_tabs

// Visitors have text like this in their browsers, so its form must never change.
const one_of_each = `{"absences":[{"person":"tomas-ibanez","day":"2027-03-03"}],"stand_ins":{"tomas-ibanez":""},"plans":[{"person":"tomas-ibanez","first":"2027-03-04","last":"2027-03-04","purpose":"holiday"},{"person":"tomas-ibanez","first":"2027-03-05","last":"2027-03-05","purpose":"course","stand_in":"mei-chen"}]}`

test "a mark, Nobody, 'As usual' and a named stand-in are saved as just this text" {
  tab = open_page("/?q=okafor&person=tomas-ibanez")
  tab.click("Away today")
  tab.type("Stand-in", "Nobody")
  fill_in_plan(tab, 4, 4)
  tab.click("Save plan")
  fill_in_plan(tab, 5, 5, reason: "Course", stand_in: "Mei Chen")
  tab.click("Save plan")
  expect stored_changes(tab) == one_of_each
}

test "a saved Nobody ends a chain, 'As usual' follows that, and a named stand-in overrides it" {
  tab = open_page("/?q=okafor")
  store_changes(tab, one_of_each, is_heard: false)
  for day in [3, 4] {
    tab.visit("/?q=okafor&date={march(day)}")
    expect changes_notice(tab) == [including(4)]
    expect tab.texts(css(".route, .next-contact")) == [
      "The stand-ins run out: William Okafor → Priya Raman → Tomás Ibáñez → nobody.",
      "Try Mei Chen on Fri, Mar 5.",
    ]
  }

  tab.visit("/?q=okafor&date={march(5)}")
  expect stand_ins(tab) == ["Mei Chen"]
}

test "a tab keeps the changes that it had read when their text is damaged, and saves them again" {
  tab = open_page("/?q=okafor&person=tomas-ibanez")
  tab.click("Away today")
  store_changes(tab, saved_text.damaged)
  expect changes_notice(tab) == [unreadable_warning]
  expect tab.is_checked("Away today") and stand_ins(tab) == ["Catherine Ashby"]

  tab.type("Stand-in", "Alex Tan")
  for _ in 0..2 {
    expect tab.count(css("[role=alert]")) == 0 and stand_ins(tab) == ["Alex Tan"]
    expect changes_notice(tab) == [including(2)]
    tab.reload()
  }
}

test "changes that name someone who has left are counted, and such a stand-in is Nobody" {
  tab = open_page("/?q=okafor")
  mark = saved_text.mark("nemo", march(3))
  store_changes(tab, saved_text.of(marks: [mark], stand_ins: [("priya-raman", "nemo")]))
  tab.visit("/?q=okafor&person=priya-raman")
  expect changes_notice(tab) == [including(2)]
  expect tab.texts(css(".route, .next-contact")) == [
    "The stand-ins run out: William Okafor → Priya Raman → nobody.",
    "Try Priya Raman on Wed, Mar 10.",
  ]
  expect tab.texts(css(".choice option:checked")) == ["Nobody"]
}

test "two tabs that take turns at making changes keep each other's" {
  tab = open_page("/?q=okafor&person=tomas-ibanez")
  other = open_tab("/?q=okafor&person=mei-chen&date=2027-03-04")
  tab.click("Away today")
  other.click("Away on Thu, Mar 4")
  tab.type("Stand-in", "Mei Chen")
  other.type("Stand-in", "Alex Tan")

  // Mei has Wednesdays off.
  expect stand_ins(tab) == ["Alex Tan"] and stand_ins(other) == ["Tomás Ibáñez"]
  expect changes_notice(tab) == [including(4)] and changes_notice(other) == [including(4)]
}

// A mark and a new stand-in, as the page saves them. A slug is kept whole with its quotes, since a
// misspelled one can be read, and is that of someone who has left.
const saved_pieces: List<Text> = [
  `{"`, `absences`, `":`, `[`, `{"`, `person`, `":`, `"tomas-ibanez"`, `,"`, `day`, `":"`,
  `2027-03-03`, `"}`, `]`, `,"`, `stand_ins`, `":`, `{`, `"ayse-yilmaz"`, `:`, `"alex-tan"`, `}}`,
]

test "wherever the saved text is cut short, shortened or overwritten, that's reported" {
  tab = open_page("/?q=okafor")
  for at in 0..saved_pieces.size {
    (before, after) = (saved_pieces[..at].join(""), saved_pieces[at + 1..].join(""))
    for text in [before, before + after, "{before}x{after}"] {
      store_changes(tab, text)
      expect (text, changes_notice(tab)) == (text, [unreadable_warning])
    }
  }

  store_changes(tab, saved_pieces.join(""))
  expect stand_ins(tab) == ["Alex Tan"]
  expect changes_notice(tab) == [including(2)]
}

test "changes from before there were plans still open, and a damaged plan is reported" {
  tab = open_page("/?q=okafor&person=tomas-ibanez")
  mark = saved_text.mark("tomas-ibanez", march(3))
  store_changes(tab, saved_text.of(marks: [mark], stand_ins: [("ayse-yilmaz", "alex-tan")]))
  tab.reload()
  expect changes_notice(tab) == [including(2)]
  expect stand_ins(tab) == ["Alex Tan"]

  fill_in_plan(tab, 4, 6, reason: "Leave")
  tab.click("Save plan")
  expect changes_notice(tab) == [including(3)]
  expect tab.texts(css(".step small"))[0] == "Marked as away, back on Tue, Mar 9"

  saved = stored_changes(tab) else panic("the plan was saved")
  store_changes(tab, saved.replace(march(6), march(2)))
  tab.reload()
  expect changes_notice(tab) == [unreadable_warning]
  expect stand_ins(tab) == ["Tomás Ibáñez"]
}
