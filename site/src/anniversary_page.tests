// The anniversary as the page shows it.
import test_tabs { BrowserTab, css, open_tab }
import ./design { Design, Setting }
import ./point { Point, center }
import ./presets { Preset }
import ./read_back { expect_drawn, strokes }
import ./tracing

with test_tabs

const violet_line = `.marks > [fill="none"] > .anniversary[stroke="#7b24c4"]:not([fill])`

fn violet_strokes(tab: BrowserTab) -> List<List<Point>> {
  strokes(tab.attribute(css(violet_line), "d"))
}

fn only_stroke(tab: BrowserTab) -> List<Point> {
  [stroke] = violet_strokes(tab) else panic("there should be one stroke")
  stroke
}

// All that the legend says about the anniversary.
fn legend(tab: BrowserTab) -> List<Text> {
  tab.texts(css(".legend li")).filter(text => text.contains("anniversary"))
}

// Where the moving shadow's tip is once the Clock is set to this minute, if it's on the plate.
fn tip_at(tab: BrowserTab, minute: Int) -> Point? {
  tab.type("Clock", "{minute}")
  if tab.count(css(".tip")) == 0 { return none }

  [x, y] = ["cx", "cy"].filter_map(name => tab.attribute(css(".tip"), name)?.to_float())
    else panic("the tip has no place")
  Point { x, y }
}

// Expects that the stroke is the tip's path on the day that's showing, from the minute when it
// lands to the last one before it leaves.
fn expect_visit(tab: BrowserTab, stroke: [Point], lands: Int, leaves: Int) {
  expect tip_at(tab, lands - 1) is none and tip_at(tab, leaves + 1) is none
  for minute in [lands, (lands + leaves) / 2, leaves] {
    tip = tip_at(tab, minute) else panic("the tip is off the plate at minute {minute}")
    expect stroke.any(point => point.distance_to(tip) < 0.1)
  }

  for (end, minute) in [(stroke[0], lands), (stroke[stroke.size - 1], leaves)] {
    expect end.distance_to(center).is_near(380.0, 0.05)
    expect tip_at(tab, minute) is some(tip) and tip.distance_to(end) < 10.0
  }
}

test "day 5 is Ouroboros's day 2, and its line follows the dial's longitude" {
  tab = open_tab("/?anniversary=5")
  expect tab.texts(css(".presets [aria-pressed=true]")) == ["Ouroboros"]
  expect legend(tab) == ["Your anniversary, day 2"]
  tab.type("Day", "1")
  expect_visit(tab, only_stroke(tab), 6 * 60 + 42, 14 * 60 + 7)

  tab.type("Longitude", "180")
  expect_visit(tab, only_stroke(tab), 9 * 60 + 53, 17 * 60 + 18)
  expect tab.address().ends_with("&anniversary=5")
}

test "the line is over the hours, months and solstices, and under all the rest" {
  tab = open_tab("/?anniversary=5")
  for under in [".hour", ".month", ".solstice"] {
    expect tab.count(css("{under} ~ .anniversary")) == 1
    expect tab.count(css(".anniversary ~ {under}")) == 0
  }

  expect tab.count(css(".anniversary ~ .trail")) == 1
  for over in [".month-badge", ".serpent", ".backward", ".numeral"] {
    expect tab.count(css(".marks > :first-child ~ {over}")) == tab.count(css(".marks {over}")) > 0
  }

  expect tab.count(css(".marks > :first-child > .anniversary")) == 1
}

test "the line breaks across a night that falls between two visits to the plate" {
  tab = open_tab("/?longitude=70&anniversary=1")
  [first, second] = violet_strokes(tab) else panic("there should be two strokes")
  for stroke in [first, second] {
    for end in [stroke[0], stroke[stroke.size - 1]] {
      expect end.distance_to(center).is_near(380.0, 0.05)
    }
  }

  tab.type("Clock", "{15 * 60 + 30}")
  expect tab.count(css(".streak")) == 0
  expect tip_at(tab, 19 * 60 + 15) is some(tip)
    and second.any(point => point.distance_to(tip) < 0.1)
}

test "the anniversary outlasts every change of design, and its line is drawn afresh" {
  set_time_limit(120s)
  tab = open_tab("/?days=2&longitude=170&anniversary=1999")
  tab.click(css(".spell:not(.seen) button"))
  for setting in Setting.all { tab.press_in(setting.label, "left") }
  tab.click("Invent one")
  tab.type("Motto", "&anniversary=7")
  tab.reload()
  for (preset, day) in [(Preset.mercury, 1), (:lace, 7), (:thule, 7), (:mars, 661)] {
    tab.click(preset.title)
    expect legend(tab) == ["Your anniversary, day {day}"]
    expect_drawn(tab, violet_line, tracing.through_day(preset.design(), day - 1).segments())
  }

  expect tab.address().ends_with("&anniversary=1999")
}

test "anything but a whole number from 1 to 1999 means no anniversary" {
  (plain, tab) = (open_tab("/"), open_tab("/?anniversary={each("0", "2000", "1.5", "soon")}"))
  expect tab.count(css(".anniversary")) == 0 and legend(tab) == []
  expect tab.count(css(".plate *")) == plain.count(css(".plate *"))
  expect tab.texts(css(".tally dd")) == plain.texts(css(".tally dd"))
  tab.click("Earth")
  expect not tab.address().contains("anniversary")
}
