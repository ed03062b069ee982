// The anniversary as the page shows it.
import test_tabs { BrowserTab, becomes_true, css, open_tab }
import ./design { Design, Setting }
import ./point { Point, center }
import ./presets { Preset }
import ./read_back { expect_drawn, pin_foot, saved_plate, strokes, tip_at }
import ./tracing

with test_tabs

const violet_line = `.marks > [fill="none"] > .anniversary[stroke="#9229dd"]:not([fill])`

fn violet_strokes(tab: BrowserTab) -> List<List<Point>> {
  strokes(tab.attribute(css(violet_line), "d"))
}

fn only_stroke(tab: BrowserTab) -> List<Point> {
  [stroke] = violet_strokes(tab) else panic("there should be one stroke")
  stroke
}

// All that the legend says about the anniversary.
fn legend(tab: BrowserTab) -> List<Text> {
  tab.texts(css(".legend li")).filter(text => text.contains("anniversary"))
}

// Expects that the stroke is the tip's path on the day that's showing, from the minute when it
// lands to the last one before it leaves.
fn expect_visit(tab: BrowserTab, stroke: [Point], lands: Int, leaves: Int) {
  expect tip_at(tab, lands - 1) is none and tip_at(tab, leaves + 1) is none
  for minute in [lands, (lands + leaves) / 2, leaves] {
    tip = tip_at(tab, minute) else panic("the tip is off the plate at minute {minute}")
    expect stroke.any(point => point.distance_to(tip) < 0.1)
  }

  for (end, minute) in [(stroke[0], lands), (stroke[stroke.size - 1], leaves)] {
    expect end.distance_to(center).is_near(380.0, 0.05)
    expect tip_at(tab, minute) is some(tip) and tip.distance_to(end) < 10.0
  }
}

test "day 5 is Ouroboros's day 2, and its line follows the dial's longitude" {
  tab = open_tab("/?anniversary=5")
  expect tab.texts(css(".presets [aria-pressed=true]")) == ["Ouroboros"]
  expect legend(tab) == ["Your anniversary, day 2"]
  tab.type("Day", "1")
  expect_visit(tab, only_stroke(tab), 6 * 60 + 42, 14 * 60 + 7)

  tab.type("Longitude", "180")
  expect_visit(tab, only_stroke(tab), 9 * 60 + 53, 17 * 60 + 18)
  expect tab.address().ends_with("&anniversary=5")
}

test "the line is over the hours, months and solstices, and under all the rest" {
  tab = open_tab("/?anniversary=5")
  for under in [".hour", ".month", ".solstice"] {
    expect tab.count(css("{under} ~ .anniversary")) == 1
    expect tab.count(css(".anniversary ~ {under}")) == 0
  }

  expect tab.count(css(".anniversary ~ .trail")) == 1
  for over in [".month-badge", ".serpent", ".backward", ".numeral"] {
    expect tab.count(css(".marks > :first-child ~ {over}")) == tab.count(css(".marks {over}")) > 0
  }

  expect tab.count(css(".marks > :first-child > .anniversary")) == 1
}

test "the line breaks across a night that falls between two visits to the plate" {
  tab = open_tab("/?longitude=70&anniversary=1")
  [first, second] = violet_strokes(tab) else panic("there should be two strokes")
  for stroke in [first, second] {
    for end in [stroke[0], stroke[stroke.size - 1]] {
      expect end.distance_to(center).is_near(380.0, 0.05)
    }
  }

  tab.type("Clock", "{15 * 60 + 30}")
  expect tab.count(css(".streak")) == 0
  expect tip_at(tab, 19 * 60 + 15) is some(tip)
    and second.any(point => point.distance_to(tip) < 0.1)
}

test "the anniversary outlasts every change of design, and its line is drawn afresh" {
  set_time_limit(120s)
  tab = open_tab("/?days=2&longitude=170&anniversary=1999")
  tab.click(css(".spell:not(.seen) button"))
  for setting in Setting.all { tab.press_in(setting.label, "left") }
  tab.click("Invent one")
  tab.type("Motto", "&anniversary=7")
  tab.reload()
  for (preset, day) in [(Preset.mercury, 1), (:lace, 7), (:thule, 7), (:mars, 661)] {
    tab.click(preset.title)
    expect legend(tab) == ["Your anniversary, day {day}"]
    expect_drawn(tab, violet_line, tracing.through_day(preset.design(), day - 1).segments())
  }

  expect tab.address().ends_with("&anniversary=1999")
}

test "anything but a whole number from 1 to 1999 means no anniversary" {
  (plain, tab) = (open_tab("/"), open_tab("/?anniversary={each("0", "2000", "1.5", "soon")}"))
  expect tab.count(css(".anniversary")) == 0 and legend(tab) == []
  expect not tab.is_visible("Remove the anniversary")
  expect tab.count(css(".plate *")) == plain.count(css(".plate *"))
  expect tab.texts(css(".tally dd")) == plain.texts(css(".tally dd"))
  tab.click("Earth")
  expect not tab.address().contains("anniversary")
}

fn engrave(tab: BrowserTab, day: Int) {
  tab.type("Day", "{day - 1}")
  tab.click("Engrave this day")
}

// How far north of the pin the line is, where the tip is on it at 12:00.
fn north_at_noon(tab: BrowserTab) -> F64 {
  tip = tip_at(tab, 720) else panic("the tip should be on the plate")
  expect only_stroke(tab).any(point => point.distance_to(tip) < 0.1)
  (pin_foot(tab).y - tip.y).round()
}

test "Earth's day 100 is engraved from the west rim to the east, and Back takes it away" {
  tab = open_tab("/")
  tab.click("Earth")
  before = tab.address()
  engrave(tab, 100)
  expect tab.address() == "{before}&anniversary=100"
  expect legend(tab) == ["Your anniversary, day 100"]

  stroke = only_stroke(tab)
  expect stroke[0].x < 0.0 < stroke[stroke.size - 1].x
  expect_visit(tab, stroke, 6 * 60 + 59, 17 * 60 + 4)
  expect north_at_noon(tab) == 72.0

  path = tab.attribute(css(violet_line), "d") else panic("the line is drawn")
  expect saved_plate(tab).contains(path) and saved_plate(tab).contains(`stroke="#9229dd"`)

  tab.back()
  expect tab.address() == before and tab.count(css(".anniversary")) == 0 and legend(tab) == []
}

test "that anniversary follows a taller pin, and outlasts a motto and a world with fewer days" {
  tab = open_tab("/")
  tab.click("Earth")
  engrave(tab, 100)
  tab.type("Pin height", "200")
  expect north_at_noon(tab) == 131.0
  tab.type("Motto", "Ours")
  expect legend(tab) == ["Your anniversary, day 100"]
  tab.click("Thule")
  expect legend(tab) == ["Your anniversary, day 4"] and tab.address().ends_with("&anniversary=100")
  tab.click("Earth")
  expect legend(tab) == ["Your anniversary, day 100"]
}

test "Thule's day 6 is a turn of a spiral, whose ends aren't joined" {
  tab = open_tab("/")
  tab.click("Thule")
  engrave(tab, 6)
  (stroke, foot) = (only_stroke(tab), pin_foot(tab))
  reach = stroke.map(point => point.distance_to(foot))
  expect reach[0].round() == 128.0 and reach[reach.size - 1].round() == 188.0
  for at in 1..stroke.size { expect stroke[at].distance_to(stroke[at - 1]) < 1.0 }
}

test "Thule's day 15 replaces it with no line, and once that's removed the plate is as it was" {
  tab = open_tab("/")
  tab.click("Thule")
  (usual_plate, usual_tally) = (saved_plate(tab), tab.texts(css(".tally dd")))
  engrave(tab, 6)
  engrave(tab, 15)
  never_lands = "On day 15, your anniversary, the shadow's tip never lands on the plate."
  expect tab.count(css(".anniversary")) == 0 and legend(tab) == [never_lands]

  // The day is dark throughout, and its moments are still counted.
  tally = tab.texts(css(".tally dd"))
  expect tally[..2] == usual_tally[..2] and tally[2] != usual_tally[2]

  tab.click("Remove the anniversary")
  expect legend(tab) == [] and not tab.is_visible("Remove the anniversary")
  expect saved_plate(tab) == usual_plate and tab.texts(css(".tally dd")) == usual_tally
  tab.back()
  expect legend(tab) == [never_lands]
}

test "by keyboard, each button's change is a step of its own, even amid a slider's moves" {
  tab = open_tab("/?days=4")
  tab.type("Day", "2")
  var addresses = List<Text>()
  for (control, key) in [
    ("Latitude", "left"),
    ("Engrave this day", "enter"),
    ("Latitude", "left"),
    ("Remove the anniversary", "enter"),
    ("Engrave this day", "enter"),
  ] {
    addresses.push(tab.address())
    tab.press_in(control, key)
  }

  tab.press_in("Day", "left")
  addresses.push(tab.address())
  tab.press_in("Engrave this day", "enter")
  expect tab.address().ends_with("&anniversary=2")
  for address in reverse addresses {
    tab.back()
    expect tab.address() == address
  }
}

test "neither button affects playback, or puts the almanac out of date" {
  tab = open_tab("/?days=4")
  tab.type("Day", "2")
  tab.type("Clock", "720")
  expect becomes_true(10s, () => tab.count(css(".catching-up")) == 0)
  unit = each("hours", "days", "")
  if unit != "" { tab.click("Play the {unit}") }

  for button in ["Engrave this day", "Remove the anniversary"] {
    tab.click(button)
    expect tab.count(css(".time-bar .primary")) == if unit == "" { 0 } else { 1 }
    expect unit == "" or tab.is_visible("Pause the {unit}")
    expect tab.value("Day") == "2" and tab.value("Clock") == "720"
    expect tab.count(css(".catching-up")) == 0
  }
}

test "the day that's engraved is the one showing, when that has itself been counted round" {
  tab = open_tab("/?days=365")
  tab.type("Day", "99")
  tab.click("Thule")
  tab.click("Engrave this day")
  expect tab.address().ends_with("&anniversary=4")
}

test "the last day of the longest cycle can be engraved" {
  tab = open_tab("/?days=999.5&hours=96")
  engrave(tab, 1999)
  expect legend(tab) == ["Your anniversary, day 1999"] and only_stroke(tab).size > 1000
}

test "a visit too brief for the green path is engraved, and no note says that the tip never lands" {
  tab = open_tab("/?days=1&tilt=11&stretch=0.3&perihelion=300&latitude=69&pin=200")
  expect tab.has_text(css(".trail-note"), "only grazes the rim")
  tab.click("Engrave this day")
  expect legend(tab) == ["Your anniversary, day 1"] and only_stroke(tab).size == 3
  expect tab.count(css(".trail-note")) == 0
}

const grazed_plate = "/?days=365&tilt=1.6&stretch=0.017&perihelion=283&latitude=77.5&pin=105"

test "an anniversary that catches a graze takes the notice off a bare plate, and changes its motto" {
  tab = open_tab("{grazed_plate}&anniversary=170")
  expect not violet_strokes(tab).is_empty() and tab.count(css(".bare-plate")) == 0
  expect tab.texts(css(".motto")) == ["HORAS NON NUMERO NISI SERENAS"]
  expect tab.texts(css(".thinned")) == ["No hour is engraved."]
}

test "an anniversary that misses the graze leaves the plate bare" {
  tab = open_tab("{grazed_plate}&anniversary=1")
  expect tab.count(css(".anniversary")) == 0
  expect tab.has_text(css(".bare-plate"), "only grazes the rim")
  expect tab.texts(css(".motto")) == ["SINE SOLE SILEO"]
  expect legend(tab) == ["On day 1, your anniversary, the shadow's tip never lands on the plate."]
  expect tab.texts(css(".thinned")) == ["No hour is engraved."]
}
