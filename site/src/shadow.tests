import test_tabs { css, open_tab, wait }
import ./design { Design }
import ./dial { Dial }
import ./presets { Preset }
import ./read_back { expect_drawn, open_design }
import ./tracing
import ./world { earth }

with test_tabs

const plain_equator = "/?days=365&tilt=0&stretch=0&latitude=0&pin=100"

test "the shadow's tip is marked by day, runs off the plate at dusk, and is gone at night" {
  tab = open_tab(plain_equator)
  tab.type("Clock", "540")
  expect tab.texts(css(".time-bar .reading"))[0] == "09:00"
  expect tab.attribute(css(".tip"), "cx") == "-100.0"

  tab.type("Clock", "1050")
  expect tab.count(css(".tip")) == 0
  expect tab.attribute(css(".streak"), "transform")?.ends_with("rotate(90.00)") == true

  tab.type("Clock", "1100")
  expect tab.count(css(".streak")) == 0
}

test "the shadow runs from the pin to its tip, and is cut off at the rim" {
  tab = open_tab("/?days=365&tilt=0&stretch=0&latitude=45&pin=100")
  tab.type("Clock", "720")
  expect tab.attribute(css(".streak"), "transform")?.starts_with("translate(0 90)") == true
  outline = tab.attribute(css(".streak"), "d")?.strip_prefix("M-7,0L-1.5,") else panic("no streak")
  expect outline.cut('h').0.to_float()?.is_near(-100.0, 0.01) == true

  tab.type("Clock", "1050")
  expect tab.count(css(`[clip-path="url(#field)"] > .streak`)) == 1
  expect tab.attribute(css("#field circle"), "r") == "380"
}

test "half a year on, the noon shadow has gone from its winter length to its summer one" {
  tab = open_tab("/?days=100&tilt=15&stretch=0&perihelion=270&latitude=45&pin=100&hours=10")
  tab.type("Clock", "300")

  // The pin is at 90, and the sun is 30° up and then 60°.
  expect tab.attribute(css(".tip"), "cy") == "-83.2"
  tab.type("Day", "50")
  expect tab.attribute(css(".tip"), "cy") == "32.3"
  expect tab.texts(css(".time-bar .reading")) == ["05:00", "51 of 100, in month 7"]

  // A world with fewer days has no day 51.
  tab.click("Ouroboros")
  expect tab.texts(css(".time-bar .reading")) == ["12:00", "3 of 3, in month 5"]
}

test "an hour passes in a second, until it's paused" {
  tab = open_tab(plain_equator)
  tab.type("Clock", "600")
  tab.click("Play the hours")
  wait(2s)
  tab.click("Pause the hours")
  wait(2s)
  expect tab.value("Clock").to_int() is some(715..=722)
}

test "playing the days holds the clock still, and goes round the year" {
  tab = open_tab("/?days=4")
  tab.type("Clock", "720")
  tab.click("Play the days")
  wait(5500ms)
  expect tab.texts(css(".time-bar .reading")) == ["12:00", "2 of 4, in month 4"]
  tab.click("Mercury")
  expect tab.is_disabled("Play the days") and tab.is_disabled("Day")
}

test "the line that glows is the hour's own" {
  tab = open_tab(plain_equator)
  tab.type("Clock", "890")
  expect tab.attribute(css(".striking"), "d")?.starts_with("M100.00,") == true
}

test "an hour glows just when its line is on the plate and the shadow's tip is too" {
  dial = Dial { world: earth, latitude: 42.0, pin_height: 60 }
  tab = open_design(Design { dial, hours: 96 })
  var seen = Set<(Bool, Bool)>()
  for hour in 1..96 {
    tab.type("Clock", "{60 * hour}")
    (has_line, has_tip) = (tab.count(css(".hour-{hour}")) == 1, tab.count(css(".tip")) == 1)
    seen.add((has_line, has_tip))
    if has_line and has_tip {
      expect_drawn(tab, ".striking", tracing.equal_time(dial, F64(hour) / 96.0).segments())
    } else {
      expect tab.count(css(".striking[d]")) == 0
    }
  }

  // Each case came up, including a tip that crosses an hour which was thinned out.
  expect seen.size == 4
}

test "midnight's line glows from half an hour before to half an hour after, and keeps its gaps" {
  design = Preset.sidelong.design()
  tab = open_design(design)
  (minute, hour, opacity) = each(
    (1395, 23, "0.5"),
    (1410, 24, "0"),
    (1425, 24, "0.5"),
    (0, 24, "1"),
    (15, 24, "0.5"),
    (30, 1, "0"),
  )
  tab.type("Clock", "{minute}")
  expect_drawn(tab, ".striking", tracing.equal_time(design.dial, F64(hour) / 24.0).segments())
  expect tab.attribute(css(".striking"), "opacity") == opacity
}

test "the night goes six times as fast, and leads into the next day" {
  tab = open_tab(plain_equator)
  tab.type("Clock", "1260")
  tab.click("Play the hours")
  wait(1s)
  expect tab.value("Day") == "1" and tab.value("Clock").to_int() is some(165..=185)
}
