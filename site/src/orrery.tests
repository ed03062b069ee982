import test_tabs { css, open_tab }

with test_tabs

test "the planet and the sun's height follow the clock" {
  tab = open_tab("/?days=2&tilt=0&stretch=0.5&latitude=30")
  tab.type("Clock", "720")
  expect tab.attribute(css(".planet"), "cx") == "100.0"
  expect tab.texts(css(".sun-report")) == ["The sun is 60° up in the south."]
  tab.type("Day", "1")
  expect tab.attribute(css(".planet"), "cx") == "-100.0"

  // At 0.1704 of the year the eccentric anomaly is 90°, so the planet is at the top of its ellipse.
  tab.type("Day", "0")
  tab.type("Clock", "1211")
  expect tab.attribute(css(".planet"), "cy") == "-86.6"

  tab.visit("/?days=365&tilt=0&stretch=0&latitude=0")
  tab.type("Clock", "400")
  expect tab.texts(css(".sun-report"))
    == ["The sun is 10° up in the east, and the shadow runs off the plate."]
  tab.type("Clock", "1200")
  expect tab.texts(css(".sun-report")) == ["It's night. The sun is 30° below the horizon."]
}

test "Mercury's sun is on the horizon at 06:00, and casts no shadow" {
  tab = open_tab("/")
  tab.click("Mercury")
  tab.type("Clock", "360")
  expect tab.texts(css(".sun-report")) == ["The sun is on the horizon."]
  expect tab.count(css(".streak")) == 0
}

// With 96 hours, this sun rises at minute 1440, and climbs a sixteenth of a degree each minute.
test "a dark sun is on the horizon just when its depth rounds to 0°" {
  tab = open_tab("/?days=365&tilt=0&stretch=0&latitude=0&hours=96")
  (minute, report) = each(
    (1431, "It's night. The sun is 1° below the horizon."),
    (1433, "The sun is on the horizon."),
    (1440, "The sun is on the horizon."),
    (1441, "The sun is 0° up in the east, and the shadow runs off the plate."),
  )
  tab.type("Clock", "{minute}")
  expect tab.texts(css(".sun-report")) == [report]
}
