// Walks through the page by Tab, in a browser that has layout.
import test_tabs { BrowserTab, css, open_tab, wait }

with test_tabs

fn open_window(address: Str, width: Int, height: Int) -> BrowserTab {
  tab = open_tab(address)
  tab.resize(width, height)
  tab.type("Clock", "720")
  wait(1s)
  tab
}

fn expect_focus_in_sight(tab: BrowserTab, height: Int) {
  (name, box) = (tab.name_of(css(":focus")), tab.bounding_box(css(":focus")))
  is_in_sight = box.y >= 0.0 and box.y + box.height <= F64(height)
  expect (name, is_in_sight) == (name, true)
}

test "Tab from the Day slider brings the first sunrise into sight" {
  (width, height) = each((1024, 768), (1280, 720))
  tab = open_window("/", width, height)
  tab.press_in("Day", "tab")
  expect tab.is_focused("Sunrise 02:14, northeast")
  expect_focus_in_sight(tab, height)
}
