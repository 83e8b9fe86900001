import clock { FakeClock }
import test_tabs { BrowserTab, css, open_blank_tab, open_tab, wait }
import time
import ../rules/saved_text
import ../visits { clock_on, including, noon_on, open_page, stand_ins, store_changes }

with test_tabs

test "the stand-in depends on the day" {
  tab = open_page("/?q=okafor")
  expect tab.texts(css(".day")) == ["Today 3", "Thu 4", "Fri 5", "Sat 6", "Sun 7", "Mon 8", "Tue 9"]
  tab.click(css(".day", text: "Sun 7"))
  expect stand_ins(tab) == ["Ayşe Yılmaz"]
    and tab.texts(css("h1")) == ["Who can help on Sun, Mar 7?"]
  tab.click("Back to today")
  expect stand_ins(tab) == ["Tomás Ibáñez"] and tab.address() == "/?q=okafor"
  tab.click("A week later")
  tab.reload()
  expect stand_ins(tab) == ["Priya Raman"] and tab.value("Day") == "2027-03-10"
}

test "the buttons that are pressed are those of the chosen day and availability" {
  tab = open_page("/?q=okafor&date=2027-03-05&only=covered")
  expect tab.texts(css("[aria-pressed=true]")) == ["Fri 5", "Covered 1"]
}

test "a day can be typed, and an emptied field leaves the day as it was" {
  tab = open_page("/?q=okafor")
  for entry in ["2027-03-15", ""] {
    tab.type("Day", entry)
    tab.focus("Search")
    expect tab.texts(css(".verdict")) == ["At work on Mon, Mar 15"]
      and tab.count(css(".absence")) == 0
  }
}

test "a day's bar shows that day's cover, for the chosen branch" {
  tab = open_page("/?team=finance")

  // Only Rajesh works on Saturdays. He covers for three others, but not for the two in Payroll.
  expect tab.is_visible("Saturday, Mar 6: In 1, Covered 3, No cover 2")
  widths = ["present", "covered", "uncovered"].map(
    status => tab.bounding_box(css(".day[aria-label^=Saturday] .{status}")).width
  )
  expect widths.map(width => (width / widths[0]).round()) == [1.0, 3.0, 2.0]
}

test "each day's bar has the counts that choosing that day gives, whatever the availability" {
  set_time_limit(120s)
  tab = open_page("/?q=buyer&team=animal-feed&only=uncovered&date=2027-03-10")

  // Priya is back on the 10th and William on the 15th. Both have weekends off.
  days: List<(Str, Int)> = [("Saturday, Mar 13", 0), ("Monday, Mar 15", 2), ("Friday, Mar 12", 1)]
  for (day, present) in days {
    tab.click("{day}: In {present}, Covered {2 - present}, No cover 0")
    expect tab.texts(css(".tally button"))
      == ["All 2", "In {present}", "Covered {2 - present}", "No cover 0"]
  }
}

test "the days stop at the end of the calendar" {
  tab = open_page("/?date=9999-12-31")
  tab.click("A week later")
  expect tab.texts(css("h1")) == ["Who can help on Fri, Dec 31, 9999?"]
}

test "a tab that's left open moves on at midnight" {
  tab = open_page("/?q=hartley", after_noon: 11h)
  expect tab.texts(css(".verdict")) == ["At work today"]
  wait(1h + 1s)
  expect tab.texts(css(".verdict")) == ["Covering today"] and stand_ins(tab) == ["Łukasz Nowak"]
}

test "someone whose day off has just begun isn't still said to be at work today" {
  tab = open_page("/?q=hartley", after_noon: 12h - 10s)
  expect tab.texts(css(".verdict")) == ["At work today"]
  wait(12s)
  expect tab.texts(css(".verdict")) == ["Covering today"]
}

test "today changes at the visitor's own midnight, whenever the page was opened" {
  set_time_limit(120s)
  (zone, utc) = each(("Pacific/Auckland", "03T11:00"), ("America/Los_Angeles", "04T08:00"))
  midnight = time.parse("2027-03-{utc}:00Z") else panic("that's a time")
  tab = open_blank_tab()
  tab.set_time_zone(zone)
  wait(midnight - each(2500ms, 97s) - Clock.now())
  tab.visit("/?q=hartley")
  wait(midnight - 1s - Clock.now())
  expect tab.value("Day") == "2027-03-03" and stand_ins(tab).is_empty()
  wait(2s)
  expect tab.value("Day") == "2027-03-04" and stand_ins(tab) == ["Łukasz Nowak"]
}

// Why someone is away, when they're back and who covers.
fn answer(tab: BrowserTab) -> List<Text> { tab.texts(css(".absence, .stand-in strong")) }

test "what's said of March 10 is the same before, on and after that day" {
  with Clock = clock_on(each("2027-01-08", "2027-03-03", "2027-03-10", "2027-04-01")) {
    tab = open_tab("/?q=okafor&date=2027-03-10")
    expect answer(tab) == ["On holiday, back on Mon, Mar 15", "Priya Raman"]
  }
}

test "someone is at work on the day that they were said to be back" {
  with Clock = clock_on("2027-03-15") {
    expect open_tab("/?q=okafor").texts(css(".verdict")) == ["At work today"]
  }
}

test "leave keeps its dates in a tab that's left open into a new week" {
  tab = open_page("/?q=okafor", after_noon: 24h * 4 + 12h - 10s)
  for day in ["2027-03-07", "2027-03-08"] {
    expect tab.value("Day") == day
    expect answer(tab) == ["On holiday, back on Mon, Mar 15", "Ayşe Yılmaz"]
    wait(12s)
  }
}

test "a holiday comes round every 56 days, earlier and later" {
  set_time_limit(120s)
  (today, day, back) = each(
    ("2027-03-03", "2027-01-06", "Jan 18"),
    ("2027-01-06", "2027-01-06", "Jan 18"),
    ("2027-03-03", "2027-04-28", "May 10"),
    ("2027-04-28", "2027-04-28", "May 10"),
    ("2027-03-03", "2030-03-27", "Apr 8, 2030"),
    ("2030-03-27", "2030-03-27", "Apr 8"),
  )
  with Clock = clock_on(today) {
    tab = open_tab("/?q=okafor&date={day}")
    expect answer(tab) == ["On holiday, back on Mon, {back}", "Tomás Ibáñez"]
    expect tab.is_visible("Covering today") == (day == today)
  }
}

test "someone is at work between their holidays" {
  (today, when) = each(("2027-03-03", "on Wed, Mar 6, 2030"), ("2030-03-06", "today"))
  with Clock = clock_on(today) {
    expect open_tab("/?q=okafor&date=2030-03-06").texts(css(".verdict")) == ["At work {when}"]
  }
}

test "parental leave doesn't come round again, but a circle of fieldwork does" {
  tab = open_page("/?q=payslips&date=2027-04-28")
  expect tab.texts(css(".verdict")) == ["At work on Wed, Apr 28"]
  tab.type("Search", "Robert Müller")
  expect answer(tab) == ["On holiday, back on Thu, May 6", "Anne-Marie Dubois"]
  tab.visit("/?q=Eleanor+Frost&date=2027-05-05")
  expect answer(tab) == ["On fieldwork, back on Wed, May 12"]
  expect tab.texts(css(".verdict, .route")) == [
    "No cover on Wed, May 5",
    "The stand-ins go in a circle: Eleanor Frost → Tāne Parata → Dmitri Volkov → Eleanor Frost.",
  ]
}

// The page only gives a date's year if it isn't this year, which is just a matter of wording.
fn without_year(line: Str) -> Text {
  sentence = line.strip_suffix(".") else line
  (rest, some(last)) = sentence.cut_last(',') else return sentence
  if last.trim().to_int() is none { sentence } else { rest }
}

test "who is away, who covers and when each is back don't depend on the day of asking" {
  set_time_limit(120s)
  day = each("2026-01-01", "2027-03-14", "2036-12-29")
  changes =
    saved_text.of(marks: [saved_text.mark("tomas-ibanez", day)], stand_ins: [("mei-chen", "")])

  // The browser only starts from this clock, so the test keeps track of the time itself.
  var now = noon_on("2020-01-01"), answers = List<List<Text>>()
  with Clock = FakeClock { ms: now.ms() } {
    for days_later in [-1000, -29, -1, 0, 200] {
      tab = open_blank_tab()
      asked = noon_on(day) + 24h * days_later
      wait(asked - now)
      now = asked
      store_changes(tab, changes)
      tab.visit("/?date={day}")
      expect tab.is_visible(including(2))
      expect tab.is_visible("Back to today") == (days_later != 0)
      lines = tab.texts(css(".result h3, .absence, .stand-in strong, .route, .first-back"))
      answers.push(lines.map(line => without_year(line)))
      expect lines.size > 55 and answers.last() == answers[0]
      tab.close()
    }
  }
}
