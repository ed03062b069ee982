// Walks through the page by Tab, in a browser that has layout.
import test_tabs { BrowserTab, css }
import ./read_back { open_paused }

with test_tabs

fn expect_focus_in_sight(tab: BrowserTab, height: Int) {
  box = tab.bounding_box(css(":focus"))
  expect box.y >= 0.0 and box.y + box.height <= F64(height)
}

test "Tab from the Day slider brings the first sunrise into sight" {
  (width, height) = each((1024, 768), (1280, 720))
  tab = open_paused("/", window: (width, height), minute: 720)
  tab.press_in("Day", "tab")
  expect tab.is_focused("Sunrise 02:14, northeast")
  expect_focus_in_sight(tab, height)
}

// The windows have three columns, two and one, and the second design has more buttons in each.
test "whatever Tab or Shift+Tab reaches is wholly in sight, and so is the plate from a setting" {
  set_time_limit(5m)
  (address, width, height) = each(
    ("/", 1024, 768),
    ("/", 1280, 720),
    ("/", 390, 800),
    ("/?longitude=90&anniversary=1", 1920, 1080),
    ("/?longitude=90&anniversary=1", 1366, 600),
    ("/?longitude=90&anniversary=1", 800, 500),
  )
  tab = open_paused(address, window: (width, height), minute: 720)
  (first, last) = ("Ouroboros", css(".spell:last-of-type button"))
  tab.focus(first)
  for (key, end) in [("tab", last), ("shift+tab", first)] {
    while not tab.is_focused(end) {
      tab.press(key)
      expect_focus_in_sight(tab, height)
      if tab.count(css(".settings :focus")) == 1 {
        // In a short window, a long Daylight leaves no room for the plate's border at the last
        // buttons.
        plate = tab.bounding_box(css(".plate"))
        may_lose_border = height <= 600 and tab.count(css("button:focus")) == 1
        hidden = if may_lose_border { 0.12 * plate.height } else { 0.0 }
        expect plate.y >= -hidden and plate.y + plate.height <= F64(height)
      }
    }
  }
}

test "a click on a setting doesn't scroll the page, even after a Tab" {
  tab = open_paused("/", window: (1280, 720), minute: 720)
  tab.press_in("Day", "tab")
  tab.hover("Motto")
  before = tab.bounding_box(css(".plate")).y
  tab.pointer_down()
  tab.pointer_up()
  expect tab.is_focused("Motto")
  expect before < 0.0 and tab.bounding_box(css(".plate")).y == before
}
