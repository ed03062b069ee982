import test_tabs { BrowserTab, css, open_tab }

with test_tabs

fn reading_of(tab: BrowserTab, slider: Str) -> Text {
  tab.texts(css(".slider:has([aria-label=\"{slider}\"]) .reading")).join("")
}

test "a day length between two of the slider's stops is kept until that slider is moved" {
  tab = open_tab("/?days=7")
  expect not day_stops.has(7.0) and reading_of(tab, "Day length") == "7 days a year"
  tab.type("Pin height", "100")
  expect tab.address().contains("?days=7&") and tab.address().contains("&pin=100&")
  tab.press_in("Day length", "left")
  expect reading_of(tab, "Day length") == "8 days a year"
}

test "the perihelion is given this latitude's season, unless the planet is upright" {
  (query, reading) = each(
    ("tilt=0", "270°"),
    ("tilt=0.1", "270°, in winter"),
    ("latitude=0", "270°, in winter"),
    ("latitude=-28", "270°, in summer"),
    ("perihelion=0", "0°, in spring"),
  )
  expect reading_of(open_tab("/?{query}"), "Nearest the sun") == reading
}
