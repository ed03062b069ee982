// These read the drawing back, and compare it with figures that were worked out by hand.
import test_tabs { BrowserTab, css, open_tab, wait }
import ./point { Point, center }
import ./read_back { dark_numerals, pale_numerals, pin_foot, place_of, points, strokes }

with test_tabs

// The pin is at y = 90. The noon sun is 30° up in winter, 45° at the equinoxes and 60° in summer.
const mild_world = "/?days=100&tilt=15&stretch=0&perihelion=270&latitude=45&pin=100"

test "noon is a figure eight from solstice to solstice, with each half in its own ink" {
  tab = open_tab(mild_world)
  climbing = points(tab.attribute(css(".hour-12 .climbing"), "d"))
  sinking = points(tab.attribute(css(".hour-12 .sinking"), "d"))
  for half in [climbing, sinking] {
    heights = half.map(point => point.y).sorted()
    expect heights[0].is_near(-83.2, 0.1) and heights[heights.size - 1].is_near(32.3, 0.1)
  }

  // After midwinter the sun is behind the clock, so the noon shadow is still in the west.
  expect climbing.filter(point => -80.0 < point.y < -15.0).all(point => point.x < 0.0)
  expect sinking.filter(point => -80.0 < point.y < -15.0).all(point => point.x > 0.0)
}

// Where an hour's dark ink begins and ends, as millimeters east and north of the pin.
fn dark_ends(tab: BrowserTab, hour: Int) -> (Point, Point) {
  [dark, pale] = ["climbing", "sinking"].map(half => {
    strokes(tab.attribute(css(".hour-{hour} .{half}"), "d"))
  }) else panic("an hour has two halves")

  from_pale = dark
      .map(stroke => stroke[0])
      .first_where(start => pale.any(stroke => stroke.last() == start))
    else panic("it never turns dark")
  to_pale = pale
      .map(stroke => stroke[0])
      .first_where(start => dark.any(stroke => stroke.last() == start))
    else panic("it never turns pale")
  foot = pin_foot(tab)
  (Point { x: from_pale.x, y: foot.y - from_pale.y }, Point { x: to_pale.x, y: foot.y - to_pale.y })
}

test "on Ouroboros, X and XII change ink on the solstices' curves" {
  tab = open_tab("/")
  (midwinter, midsummer) = dark_ends(tab, 10)
  expect midwinter.x.is_near(-162.0, 0.5) and midwinter.y.is_near(297.0, 0.5)
  expect midsummer.x.is_near(-77.0, 0.5) and midsummer.y.is_near(-16.0, 0.5)

  (winter_noon, summer_noon) = dark_ends(tab, 12)
  expect winter_noon.x == 0.0 and summer_noon.x == 0.0
}

test "an hour that meets the rim just after midwinter has a dark numeral" {
  tab = open_tab("/?days=365&tilt=26&stretch=0.04&perihelion=270&latitude=37&pin=40")
  expect tab.texts(css(dark_numerals)).has("VIII") and tab.texts(css(pale_numerals)) == ["XVI"]
}

test "the fourth month is the equinox's straight line, and the first is the winter solstice" {
  tab = open_tab(mild_world)
  expect points(tab.attribute(css(".month-4"), "d")).all(point => point.y == -10.0)
  expect points(tab.attribute(css(".month-1"), "d")).map(point => point.y).max() == -83.21
}

test "a date's curve goes from rim to rim, and isn't joined up across the night" {
  tab = open_tab(mild_world)
  [stroke] = strokes(tab.attribute(css(".month-7"), "d")) else panic("there should be one stroke")
  (first, last) = (stroke[0], stroke[stroke.size - 1])
  expect first.x < 0.0 and first.distance_to(center).is_near(380.0, 0.2)
  expect last.x > 0.0 and last.distance_to(center).is_near(380.0, 0.2)
}

test "a slow world's trail has one stroke for each day, and a fast world has none" {
  tab = open_tab("/?days=5&tilt=15&stretch=0&latitude=0&longitude=180")
  expect strokes(tab.attribute(css(".trail"), "d")).size == 5
  expect tab.is_visible("The shadow's own path, day by day")
  tab.visit(mild_world)
  expect tab.count(css(".trail")) == 0 and not tab.is_visible("The shadow's own path, day by day")
}

test "the red stretch runs from east to west, through the serpent" {
  tab = open_tab("/")
  red = points(tab.attribute(css(".backward"), "d"))
  expect red[0].x > 50.0 and red[red.size - 1].x < -50.0

  // At midwinter noon the sun is 32° up, and the pin is at 90 sin 56°.
  expect tab.attribute(css(".plate .serpent"), "transform")?.ends_with("0.0 -181.4)") == true
}

test "a serpent that would lie on an earlier one moves along its own red stretch" {
  tab = open_tab("/?days=0.5&tilt=85&stretch=0.7&perihelion=100&latitude=50&pin=100&hours=96")
  expect tab.texts(css(".spell.seen .when"))[0] == "Day 1, 47:09 to 48:31"
  expect tab.count(css(".plate .serpent")) == 2

  serpents = [".marks > :nth-child(1 of .serpent)", ".marks > :nth-child(2 of .serpent)"]
  places = serpents.map(serpent => place_of(tab.attribute(css(serpent), "transform")))
  expect places[0] == Point { x: -0.6, y: 158.4 }
  expect 88.0 <= places[0].distance_to(places[1]) < 91.0
  for at, serpent in serpents {
    red = points(tab.attribute(css("{serpent} + .backward"), "d"))
    expect red.any(point => point.distance_to(places[at]) < 0.1)
  }
}

test "a serpent is drawn as wide as the room that it's given" {
  tab = open_tab("/")
  tab.click("Pause the hours")
  wait(2s)
  millimeter = tab.bounding_box(css(".plate")).width / 1000.0
  box = tab.bounding_box(css(".plate .serpent"))
  expect 80.0 < box.width / millimeter <= 88.0 and 86.0 < box.height / millimeter <= 88.0
}

test "the tally of a pole's moments matches one worked out by hand" {
  tab = open_tab("/?days=100&tilt=60&stretch=0&perihelion=1&latitude=90&pin=190&hours=6")

  // The shadow fits while the solar longitude is from 31.09° to 148.91°. Of each hour's 240 dates
  // that's 78, and 120 are dark. Of the months it's 3, and 6 are dark, each with 234 more moments.
  // One solstice's 240 are marked, and the other's are dark. Each hour crosses the rim twice.
  marked = 6 * (78 + 2) + 3 * 234 + 240
  off_plate = 6 * 42 + 3 * 234
  dark = 6 * 120 + 6 * 234 + 240
  expect tab.texts(css(".tally dt")) == ["Marked", "Off the plate", "Dark"]
  expect tab.texts(css(".tally dd")) == [marked, off_plate, dark].map(count => count.with_commas())
  expect tab.texts(css(".sampled")) == ["4,740 moments sampled"]
}

test "as the pin shrinks, labels go before lines do, and the page says how many are left" {
  tab = open_tab("/?days=100&tilt=15&stretch=0&latitude=20&hours=48")
  pin = each(120, 40)
  tab.type("Pin height", "{pin}")
  (lines, numerals) = (tab.count(css(".hour")), tab.count(css(".numeral")))
  [reached, engraved, labeled] = tab.texts(css(".thinned"))[0]
      .split(' ')
      .list()
      .filter_map(word => word.to_int())
    else panic("there should be three numbers")
  expect (engraved, labeled) == (lines, numerals) and numerals < lines
  expect (lines < reached) == (pin == 40)
}

test "a plate that the shadow never reaches is bare, and says why" {
  tab = open_tab("/?tilt=0&latitude=90")
  expect tab.count(css(".hour")) == 0 and tab.count(css(".month-badge")) == 0
  expect tab.texts(css(".tally dd"))[0] == "0"
  expect tab.has_text(css(".bare-plate"), "never lands on the plate")
  tab.click("Earth")
  expect tab.count(css(".bare-plate")) == 0
}

test "a symmetrical plate has its numerals in order from west to east" {
  tab = open_tab("/")
  numerals = tab.texts(css(".numeral"))
  expect numerals.join(" ") == "IV V VI VIII X XI XII XIII XIV XVI XVIII XIX XX"

  var last_x = -500.0
  for at in 1..=numerals.size {
    x = place_of(tab.attribute(css(".numeral:nth-of-type({at})"), "transform")).x
    expect x > last_x
    last_x = x
  }
}

test "a numeral is pale and italic where its hour's pale half meets the rim, and the legend says so" {
  (address, pale, dark) = each(
    ("/?latitude=53", "IV V VI VIII X", "XI XII XIII XIV XV XVI XVII XVIII XIX XX"),
    ("/", "IV V VI VIII", "X XI XII XIII XIV XVI XVIII XIX XX"),
  )
  tab = open_tab(address)
  expect tab.texts(css(pale_numerals)).join(" ") == pale
  expect tab.texts(css(dark_numerals)).join(" ") == dark
  expect tab.texts(css(`.legend .pale-numeral[fill="#96621f"]`)) == ["IV"]
  expect tab.has_text(css(".legend"), "A pale, italic numeral")
}

test "Earth's and Mercury's numerals are all dark, and the legend has no pale one" {
  tab = open_tab("/")
  preset = each("Earth", "Mercury")
  tab.click(preset)
  expect tab.texts(css(dark_numerals)) == tab.texts(css(".numeral"))
  if preset == "Earth" { expect tab.count(css(dark_numerals)) == 11 }
  expect tab.count(css(".pale-numeral")) == 0 and not tab.has_text(css(".legend"), "pale")
}

test "under 1° of tilt, no numeral is pale" {
  (tilt, has_pale) = each(("0.9", false), ("1", true))
  expect (open_tab("/?tilt={tilt}").count(css(pale_numerals)) > 0) == has_pale
}

// Each of these lines comes near enough to the rim at midwinter for its numeral to go in the ring.
test "a numeral by its hour's midwinter goes by the ink that meets the rim under it, if any does" {
  (query, numeral, is_pale) = each(
    // These loops turn 8 mm short of the rim.
    ("days=0.5&tilt=40&stretch=0.07&perihelion=90&latitude=-30&pin=151", "XI", false),
    ("days=0.5&tilt=40&stretch=0.07&perihelion=90&latitude=-30&pin=151", "XIII", false),
    // These two are mirror images, and go on to the rim in opposite inks.
    ("days=6&tilt=47&stretch=0.4&perihelion=90&latitude=19&pin=140", "X", true),
    ("days=6&tilt=47&stretch=0.4&perihelion=90&latitude=19&pin=140", "XIV", false),
    // Midwinter comes just before the rim, so the last of the line is dark.
    ("days=40&tilt=40&stretch=0.14&perihelion=271&latitude=8&pin=119", "VIII", false),
  )
  tab = open_tab("/?{query}")
  expect tab.texts(css(if is_pale { pale_numerals } else { dark_numerals })).has(numeral)
}

test "each month's badge is on that month's curve" {
  tab = open_tab(mild_world)
  expect tab.texts(css(".month-badge")).join(" ") == "1 2 3 4 5 6 7 8 9 10 11 12"
  for month in 1..=12 {
    place = place_of(tab.attribute(css(".badge-{month}"), "transform"))
    expect points(tab.attribute(css(".month-{month}"), "d"))
      .any(point => point.distance_to(place) < 0.01)
  }
}

test "under 1° of tilt the months keep their curves, but have no badges" {
  tab = open_tab("/")
  (preset, tilt, badges) = each(("Mercury", "0", 0), ("Earth", "0.9", 0), ("Earth", "1", 12))
  tab.click(preset)
  tab.type("Axial tilt", tilt)
  expect tab.count(css(".month-badge")) == badges
  expect tab.count(css(`.month:not([d=""])`)) == 12
}

test "the stars are at the two ends of the red stretch" {
  tab = open_tab("/")
  red = points(tab.attribute(css(".backward"), "d"))
  first = place_of(tab.attribute(css(".backward + .standstill"), "transform"))
  second = place_of(tab.attribute(css(".standstill + .standstill"), "transform"))
  expect first.distance_to(red[0]) < 0.01 and second.distance_to(red[red.size - 1]) < 0.01
}

test "at the pole of an upright planet the sun never rises, so every moment is dark" {
  tab = open_tab("/?tilt=0&latitude=90")
  expect tab.texts(css(".tally dd"))[..2] == ["0", "0"]
  tab.type("Clock", "720")
  expect tab.count(css(".streak")) == 0
}

// Each medallion is drawn 100 in radius, and then moved and scaled. Only the compass rose has text.
test "the sun's face has the roomiest clearing, and the compass rose one across from it" {
  tab = open_tab("/?days=365&tilt=0&stretch=0&latitude=40&pin=110")
  medallion = `.plate > g[transform*="scale"]`
  expect tab.count(css(medallion)) == 2
  for (selector, south, radius) in [
    ("{medallion}:not(:has(text))", -200.0, 164.0),
    ("{medallion}:has(text)", 240.0, 124.0),
  ] {
    transform = tab.attribute(css(selector), "transform") else panic("it has no place")
    scale = transform.cut_text("scale(").1?.strip_suffix(")")?.to_float() else panic("no scale")
    expect place_of(transform).distance_to(Point { x: 0.0, y: south }) < 1e-6
    expect (100.0 * scale).is_near(radius, 1e-6)
  }
}

test "the braid gains a strand at 30° of tilt, and another at 60°" {
  (tilt, strands) = each(("29.9", 3), ("30", 4), ("59.9", 4), ("60", 5))
  expect open_tab("/?tilt={tilt}").count(css(`.plate > g[transform^="rotate"] > path`)) == strands
}

test "a long motto is cut smaller" {
  (letters, size) = each((35, "29.00"), (48, "21.67"))
  tab = open_tab("/?motto={"a".repeat(letters)}")
  expect tab.attribute(css("text:has(> .motto)"), "font-size")?.to_float()?.to_fixed(2) == size
}
