// The page follows the visitor's date, but what it says of a day never depends on when it's asked.
import clock { FakeClock }
import test_tabs { css, open_blank_tab, open_tab, wait }
import time
import ./rules/saved_text
import ./visits {
  absence_and_cover, clock_on, including, noon_on, open_page, stand_ins, store_changes,
}

with test_tabs

test "a tab that's left open moves on at midnight" {
  tab = open_page("/?q=hartley", after_noon: 11h)
  expect tab.texts(css(".verdict")) == ["At work today"]
  wait(1h + 1s)
  expect tab.texts(css(".verdict")) == ["Covering today"] and stand_ins(tab) == ["Łukasz Nowak"]
}

test "someone whose day off has just begun isn't still said to be at work today" {
  tab = open_page("/?q=hartley", after_noon: 12h - 10s)
  expect tab.texts(css(".verdict")) == ["At work today"]
  wait(12s)
  expect tab.texts(css(".verdict")) == ["Covering today"]
}

test "today changes at the visitor's own midnight, whenever the page was opened" {
  (zone, utc) = each(("Pacific/Auckland", "03T11:00"), ("America/Los_Angeles", "04T08:00"))
  midnight = time.parse("2027-03-{utc}:00Z") else panic("that's a time")
  tab = open_blank_tab()
  tab.set_time_zone(zone)
  wait(midnight - each(2500ms, 97s) - Clock.now())
  tab.visit("/?q=hartley")
  wait(midnight - 1s - Clock.now())
  expect tab.value("Day") == "2027-03-03" and stand_ins(tab).is_empty()
  wait(2s)
  expect tab.value("Day") == "2027-03-04" and stand_ins(tab) == ["Łukasz Nowak"]
}

test "what's said of March 10 is the same before, on and after that day" {
  with Clock = clock_on(each("2027-01-08", "2027-03-03", "2027-03-10", "2027-04-01")) {
    tab = open_tab("/?q=okafor&date=2027-03-10")
    expect absence_and_cover(tab) == ["On holiday, back on Mon, Mar 15", "Priya Raman"]
  }
}

test "someone is at work on the day that they were said to be back" {
  with Clock = clock_on("2027-03-15") {
    expect open_tab("/?q=okafor").texts(css(".verdict")) == ["At work today"]
  }
}

test "leave keeps its dates in a tab that's left open into a new week" {
  tab = open_page("/?q=okafor", after_noon: 24h * 4 + 12h - 10s)
  for day in ["2027-03-07", "2027-03-08"] {
    expect tab.value("Day") == day
    expect absence_and_cover(tab) == ["On holiday, back on Mon, Mar 15", "Ayşe Yılmaz"]
    wait(12s)
  }
}

// The page only gives a date's year if it isn't this year, which is just a matter of wording.
fn without_year(line: Str) -> Text {
  sentence = line.strip_suffix(".") else line
  (rest, some(last)) = sentence.cut_last(',') else return sentence
  if last.trim().to_int() is none { sentence } else { rest }
}

test "who is away, who covers and when each is back don't depend on the day of asking" {
  set_time_limit(120s)  // Each run draws the whole list in five tabs.
  day = each("2026-01-01", "2027-03-14", "2036-12-29")
  changes =
    saved_text.of(marks: [saved_text.mark("tomas-ibanez", day)], stand_ins: [("mei-chen", "")])

  // The browser only starts from this clock, so the test keeps track of the time itself.
  var now = noon_on("2020-01-01"), answers = List<List<Text>>()
  with Clock = FakeClock { ms: now.ms() } {
    for days_later in [-1000, -29, -1, 0, 200] {
      tab = open_blank_tab()
      asked = noon_on(day) + 24h * days_later
      wait(asked - now)
      now = asked
      store_changes(tab, changes)
      tab.visit("/?date={day}")
      expect tab.is_visible(including(2))
      expect tab.is_visible("Back to today") == (days_later != 0)
      lines = tab.texts(css(".result h3, .absence, .stand-in strong, .route, .next-contact"))
      answers.push(lines.map(line => without_year(line)))
      expect lines.size > 55 and answers.last() == answers[0]
      tab.close()
    }
  }
}
