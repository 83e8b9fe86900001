// What the tests share to check that the page fits a screen.
import test_tabs { BoundingBox, BrowserTab, css, open_blank_tab }

pub data Screen { width: Int, height: Int = 700 }

pub const small_phone = Screen { width: 320 }
pub const large_phone = Screen { width: 390, height: 800 }

pub fn Screen.area(self) -> BoundingBox {
  BoundingBox { x: 0, y: 0, width: F64(@width), height: F64(@height) }
}

pub fn resize(tab: BrowserTab, screen: Screen) { tab.resize(screen.width, screen.height) }

// A phone has a touch screen, on which the controls are larger than a desktop's.
pub fn open_phone(address: Str, screen: Screen) -> BrowserTab {
  tab = open_blank_tab()
  tab.add_touch_screen()
  resize(tab, screen)
  tab.visit(address)
  tab
}

fn is_across(box: BoundingBox, area: BoundingBox) -> Bool {
  area.x <= box.x and box.x + box.width <= area.x + area.width
}

pub fn is_inside(tab: BrowserTab, target: Str, area: BoundingBox) -> Bool {
  box = tab.bounding_box(target)
  is_across(box, area) and area.y <= box.y and box.y + box.height <= area.y + area.height
}

// Each match is between the screen's sides, and has room for all that's in it. It may be further
// down than the screen reaches.
pub fn expect_fits_across(tab: BrowserTab, selector: Str, screen: Screen) {
  expect (selector, tab.overflows_horizontally(css(selector))) == (selector, false)
  for box in tab.bounding_boxes(css(selector)) {
    expect (selector, is_across(box, screen.area())) == (selector, true)
  }
}

// It's on the screen without scrolling. `point_at` fails if something else lies over it.
pub fn expect_in_view(tab: BrowserTab, target: Str, screen: Screen) {
  expect (target, is_inside(tab, target, screen.area())) == (target, true)
  box = tab.bounding_box(target)
  for y in [3.0, box.height - 3.0] { tab.point_at(target, box.width / 2.0, y) }
}
