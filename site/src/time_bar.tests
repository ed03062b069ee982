import test_tabs { css, open_tab }

with test_tabs

test "the first year begins at this dial's own day and time" {
  (preset, longitude, hours, start) = each(
    ("Earth", 0, 24, "day 1 at 12:00"),
    ("Earth", 90, 24, "day 1 at 18:00"),
    ("Earth", -180, 24, "day 1 at 00:00"),
    ("Earth", 180, 24, "day 2 at 00:00"),
    ("Earth", 0, 10, "day 1 at 05:00"),
    ("Earth", 179, 96, "day 1 at 95:44"),
    ("Mercury", 180, 24, "day 1 at 00:00"),
  )
  tab = open_tab("/")
  tab.click(preset)
  tab.type("Longitude", "{longitude}")
  tab.type("Hours in a day", "{hours}")
  expect tab.texts(css(".time-bar .year-start"))
    == ["The first year begins on {start}, with the planet nearest its sun."]
}

test "the sliders turn to month 1 when the line under them says that they do" {
  tab = open_tab("/?days=365&longitude=-45&hours=10")
  expect tab.has_text(css(".year-start"), "day 1 at 03:45")
  tab.type("Clock", "224")
  expect tab.texts(css(".time-bar .reading")) == ["03:44", "1 of 365, in month 12"]
  tab.type("Clock", "225")
  expect tab.texts(css(".time-bar .reading")) == ["03:45", "1 of 365, in month 1"]
}
