// What the tests of the page share.
import clock { FakeClock }
import tasks
import test_tabs { BrowserTab, css, open_tab }
import time

pub fn noon_on(day: Str) -> Moment {
  time.parse("{day}T12:00:00Z") else panic("{day} isn't a date")
}

pub fn clock_on(today: Str) -> FakeClock { FakeClock { ms: noon_on(today).ms() } }

// Most tests begin at noon on Wednesday, March 3, 2027. Those of another day use `clock_on`.
pub fn wait_for_march_3(after_noon: Duration = 0s) {
  _ = tasks.sleep(noon_on("2027-03-03") + after_noon - Clock.now())
}

pub fn open_page(address: Str = "/", after_noon: Duration = 0s) -> BrowserTab {
  wait_for_march_3(after_noon)
  open_tab(address)
}

pub fn names(tab: BrowserTab) -> List<Text> { tab.texts(css(".result h3")) }

pub fn stand_ins(tab: BrowserTab) -> List<Text> { tab.texts(css(".stand-in strong")) }

// Why someone is away, when they're back and who covers.
pub fn absence_and_cover(tab: BrowserTab) -> List<Text> {
  tab.texts(css(".absence, .stand-in strong"))
}

pub fn left_out_notice(tab: BrowserTab) -> List<Text> { tab.texts(css("[role=status] .left-out")) }

pub fn leaving_out(word: Str) -> Text { "Nobody matches “{word}”, so that word was left out." }

pub fn changes_notice(tab: BrowserTab) -> List<Text> { tab.texts(css(".changes p")) }

pub fn including(count: Int) -> Text {
  "The answers below include {count} {if count == 1 { "change" } else { "changes" }} of yours."
}

pub const unreadable_warning =
  "Your saved changes couldn't be read, and aren't included in the answers below. "
    + "A new change will replace them."

// The page hears this as another tab's save, unless `is_heard` is false.
pub fn store_changes(tab: BrowserTab, text: Str, is_heard: Bool = true) {
  tab.store(:local, "changes", text, is_heard: is_heard)
}

pub fn stored_changes(tab: BrowserTab) -> Text? { tab.stored(:local, "changes") }

pub fn march(day: Int) -> Text { "2027-03-{day.zero_pad(2)}" }

pub fn enter_days(tab: BrowserTab, first: Str, last: Str) {
  tab.type("First day", first)
  tab.type("Last day", last)
}

// From an open profile, fills in a plan for some days in March 2027, and doesn't save it.
pub fn fill_in_plan(
  tab: BrowserTab,
  first: Int,
  last: Int,
  reason: Str = "Holiday",
  stand_in: Str = "As usual",
) {
  tab.click("Plan time away")
  enter_days(tab, march(first), march(last))
  tab.type("Reason", reason)
  tab.type("Stand-in for those days", stand_in)
}

pub fn plans(tab: BrowserTab) -> List<Text> { tab.texts(css(".plan p")) }
