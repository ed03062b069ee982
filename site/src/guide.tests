import test_tabs { BrowserTab, css, open_tab, wait }
import ./design { Design }
import ./fixtures { HalfDaysUpTo4, slow_design }
import ./minutes
import ./plain_models { light_at }
import ./read_back { open_design, strokes }

with test_tabs

const green_key = "The shadow's own path, day by day"

const keeps_to_green = "These curves serve every longitude on this latitude. This dial's own shadow keeps to the green path."

const never_lands = "These curves serve every longitude on this latitude. Here the shadow's tip never lands on the plate, so try another longitude."

const only_grazes = "These curves serve every longitude on this latitude. Here the shadow's tip only grazes the rim, so try another longitude."

const bare_advice = "Try a shorter pin, more tilt, or a latitude nearer the equator."

fn has_green_path(tab: BrowserTab) -> Bool {
  tab.count(css(".trail")) == 1 and not strokes(tab.attribute(css(".trail"), "d")).is_empty()
}

test "a slow dial keeps the hours that its shadow never touches, and the page says why" {
  tab = open_tab("/?days=1&tilt=30&stretch=0&latitude=75")
  expect tab.count(css(".hour")) == 15
  expect tab.texts(css(".trail-note")) == [never_lands]
  expect not has_green_path(tab) and not tab.is_visible(green_key)

  tab.type("Longitude", "180")
  expect tab.count(css(".hour")) == 15
  expect tab.texts(css(".trail-note")) == [keeps_to_green]
  expect has_green_path(tab) and tab.is_visible(green_key)
}

test "Earth and a bare plate have no note on longitudes, and no green path in the legend" {
  tab = open_tab("/?tilt=0&latitude=90")
  if each(false, true) { tab.click("Earth") }
  expect tab.count(css(".trail-note")) == 0 and not tab.is_visible(green_key)
}

test "the note is for a sky that repeats within 12 days" {
  (days, notes) = each(("12", 1), ("13", 0), ("5.5", 1), ("6.5", 0))
  expect open_tab("/?days={days}").count(css(".trail-note")) == notes
}

test "a visit that's too brief for the green path is said to graze the rim" {
  (query, minute, serpents) = each(
    ("days=1&tilt=11&stretch=0.3&perihelion=300&latitude=69&pin=200&hours=96", 63 * 60 + 39, 0),
    ("days=0.5&tilt=10&stretch=0.688&perihelion=360&latitude=-90&longitude=-6&pin=67", 23 * 60, 2),
  )
  tab = open_tab("/?{query}")
  expect tab.texts(css(".trail-note")) == [only_grazes]
  expect not tab.has_text(css("main"), "never lands")
    and not tab.has_text(css("main"), "No hour reaches")
  expect tab.count(css(".plate .serpent")) == serpents
  tab.type("Clock", "{minute}")
  expect tab.count(css(".tip")) == 1
}

test "the notice over a bare plate tells a graze from no landing, even while Daylight catches up" {
  tab = open_tab("/?days=365&tilt=1&stretch=0.017&perihelion=283&latitude=77.5&pin=105")
  expect tab.texts(css(".bare-plate"))
    == ["The sun stays so low here that the shadow's tip never lands on the plate. {bare_advice}"]
  expect tab.texts(css(".thinned")) == ["No hour is engraved."]

  tab.type("Day", "169")
  tab.type("Clock", "721")
  wait(1s)
  tab.type("Axial tilt", "1.6")
  expect tab.is_visible("Out of date, catching up…") and tab.count(css(".tip")) == 1
  expect tab.texts(css(".bare-plate"))
    == ["The sun stays so low here that the shadow's tip only grazes the rim. {bare_advice}"]
  expect tab.texts(css(".thinned")) == ["No hour is engraved."]
  expect not tab.has_text(css("main"), "never lands")
}

test "on any slow dial, the page points to the green path just when it's drawn" (
  wanted: Design,
  half_days: HalfDaysUpTo4,
) {
  set_time_limit(10m)
  design = slow_design(Design { ..wanted, hours: 6 }, half_days)
  tab = open_design(design)

  is_bare = tab.count(css(`.marks path:not([d=""])`)) == 0
  lands = tab.count(css(".plate .serpent")) > 0
    or List.filled_by(minutes.in_cycle(design), minute => light_at(design, minute)).has(:on_plate)
  missed = if lands { only_grazes } else { never_lands }
  expect tab.is_visible(green_key) == has_green_path(tab)
  expect tab.texts(css(".trail-note")).join("")
    == if has_green_path(tab) { keeps_to_green } else if is_bare { "" } else { missed }
}
