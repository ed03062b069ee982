import test_tabs { css, open_tab, wait }

with test_tabs

const plain_equator = "/?days=365&tilt=0&stretch=0&latitude=0&pin=100"

test "the shadow's tip is marked by day, runs off the plate at dusk, and is gone at night" {
  tab = open_tab(plain_equator)
  tab.type("Clock", "540")
  expect tab.texts(css(".time-bar .reading"))[0] == "09:00"
  expect tab.attribute(css(".tip"), "cx") == "-100.0"

  tab.type("Clock", "1050")
  expect tab.count(css(".tip")) == 0
  expect tab.attribute(css(".streak"), "transform")?.ends_with("rotate(90.00)") == true

  tab.type("Clock", "1100")
  expect tab.count(css(".streak")) == 0
}

test "half a year on, the noon shadow has gone from its winter length to its summer one" {
  tab = open_tab("/?days=100&tilt=15&stretch=0&perihelion=270&latitude=45&pin=100&hours=10")
  tab.type("Clock", "300")

  // The pin is at 90, and the sun is 30° up and then 60°.
  expect tab.attribute(css(".tip"), "cy") == "-83.2"
  tab.type("Day", "50")
  expect tab.attribute(css(".tip"), "cy") == "32.3"
  expect tab.texts(css(".time-bar .reading")) == ["05:00", "51 of 100, in month 7"]

  // A world with fewer days has no day 51.
  tab.click("Ouroboros")
  expect tab.texts(css(".time-bar .reading")) == ["12:00", "3 of 3, in month 5"]
}

test "an hour passes in a second, until it's paused" {
  tab = open_tab(plain_equator)
  tab.type("Clock", "600")
  tab.click("Play the hours")
  wait(2s)
  tab.click("Pause the hours")
  wait(2s)
  expect tab.value("Clock").to_int() is some(715..=722)
}

test "playing the days holds the clock still, and goes round the year" {
  tab = open_tab("/?days=4")
  tab.type("Clock", "720")
  tab.click("Play the days")
  wait(5500ms)
  expect tab.texts(css(".time-bar .reading")) == ["12:00", "2 of 4, in month 4"]
  tab.click("Mercury")
  expect tab.is_disabled("Play the days") and tab.is_disabled("Day")
}

test "the line that glows is the hour's own" {
  tab = open_tab(plain_equator)
  tab.type("Clock", "890")
  expect tab.attribute(css(".striking"), "d")?.starts_with("M100.00,") == true
}

test "the night goes six times as fast, and leads into the next day" {
  tab = open_tab(plain_equator)
  tab.type("Clock", "1260")
  tab.click("Play the hours")
  wait(1s)
  expect tab.value("Day") == "1" and tab.value("Clock").to_int() is some(165..=185)
}
