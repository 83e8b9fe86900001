// What the tests of the page share.
import tasks
import test_tabs { BrowserTab, css, open_tab }
import time

// Opens the page at noon on Wednesday, March 3, 2027, or some time after that.
pub fn open_page(address: Str = "/", after_noon: Duration = 0s) -> BrowserTab {
  noon = time.parse("2027-03-03T12:00:00Z") else panic("that's a time")
  _ = tasks.sleep(noon + after_noon - Clock.now())
  open_tab(address)
}

pub fn names(tab: BrowserTab) -> List<Text> { tab.texts(css(".result h3")) }
