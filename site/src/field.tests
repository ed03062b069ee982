// No claim says what a view draws. So these read back all that's in the field, and compare it with
// the curves that the claims are about.
import test_tabs { BrowserTab, css, open_tab }
import ./design { Design }
import ./fixtures { on_sliders }
import ./plain_models { is_before_midsummer }
import ./point { center }
import ./presets { Preset }
import ./read_back {
  dark_numerals, expect_drawn, open_design, pale_numerals, place_of, points, strokes,
}
import ./tracing
import ./world { World, earth }

with test_tabs

// The curves are traced afresh, so a line that's filed under the wrong hour or month is noticed.
fn expect_field(design: Design) {
  (tab, dial) = (open_design(design), design.dial)
  engraving = Engraving(design)
  expect_hours(tab, design, engraving.hour_lines)

  for month in 1..=12 {
    expect_drawn(tab, ".month-{month}", tracing.equal_date(dial, F64(month - 1) / 12.0).segments())
  }

  expect_drawn(tab, ".month + .solstice", tracing.equal_date(dial, dial.midwinter()).segments())
  expect_drawn(tab, ".solstice + .solstice", tracing.equal_date(dial, dial.midsummer()).segments())

  has_trail = dial.world.cycle_days() <= 12
  if has_trail { expect_drawn(tab, ".trail", tracing.trail(dial).segments()) }

  expect tab.count(css(".month, .solstice, .trail")) == if has_trail { 15 } else { 14 }

  expect_spells(tab, engraving.reversals)

  // Nothing else is drawn.
  known = ".month, .solstice, .trail, .hour path, .backward, .standstill, .marks .serpent path"
  expect tab.count(css(".marks path")) == tab.count(css(known))
  expect tab.count(css(".marks line"))
    == if dial.world.tilt < 1.0 { tab.count(css(".hour")) } else { 0 }

  // A browser would fill a path straight across its gaps.
  unfilled = `.marks > [fill="none"] path:not([fill]), .backward[fill="none"]`
  expect tab.count(css(unfilled))
    == tab.count(css(".month, .solstice, .trail, .hour path, .backward"))

  // The curves are only right for a pin that stands here.
  expect tab.attribute(css(".marks + circle"), "cy")?.to_float() == dial.pin_foot().y
}

fn expect_hours(tab: BrowserTab, design: Design, lines: [HourLine]) {
  dial = design.dial
  kept = lines.filter(line => line.detail != :left_out).map(line => line.hour)
  expect tab.count(css(".hour path")) == 2 * kept.size
  for hour in kept {
    cuts = tracing.equal_time(dial, F64(hour) / F64(design.hours)).segments()
    for (half, is_climbing) in [("climbing", true), ("sinking", false)] {
      own = cuts.filter(cut => is_before_midsummer(dial, cut.from.instant) == is_climbing)
      expect_drawn(tab, ".hour-{hour} .{half}", own)
    }
  }

  labeled = lines.filter(line => line.detail == :labeled)
  expect tab.texts(css(".numeral")) == labeled.map(line => labels.roman(line.hour))

  // The numerals' boxes are estimated for this size.
  expect tab.count(css(`.numeral[font-size="20"]`)) == labeled.size
  for at, line in labeled {
    (middle, turn) = (line.numeral.middle, line.numeral.turn.to_degrees())
    transform = tab.attribute(css(".numeral:nth-of-type({at + 1})"), "transform") else panic("none")
    expect place_of(transform).distance_to(middle) < 0.01
    expect transform.cut_last('(').1?.strip_suffix(")")?.to_float()?.is_near(turn, 0.01) == true
  }

  pale = labeled.filter(line => line.is_numeral_pale)
  expect tab.texts(css(pale_numerals)) == pale.map(line => line.numeral.text)
  expect tab.count(css(dark_numerals)) == labeled.size - pale.size
  for line in pale {
    inked = points(tab.attribute(css(".hour-{line.hour} .sinking"), "d"))
    expect inked.any(point => {
      point.distance_to(center) > 379.0 and point.distance_to(line.numeral.middle) < 60.0
    })
  }

  expect tab.count(css(".legend .pale-numeral")) == if pale.is_empty() { 0 } else { 1 }
}

fn expect_spells(tab: BrowserTab, reversals: [Reversal]) {
  seen = reversals.filter(reversal => reversal.serpent is not none)
  (serpents, reds) = (each_with_class(tab, "serpent"), each_with_class(tab, "backward"))
  expect serpents.size == seen.size and reds.size == seen.size

  var turns = List<Point>()
  for at, reversal in seen {
    expect_drawn(tab, reds[at], reversal.curve.segments())
    place = place_of(tab.attribute(css(serpents[at]), "transform"))
    expect reversal.serpent is some(mark) and place.distance_to(mark) < 0.1

    samples = reversal.curve.samples
    turns += [samples[0], samples[samples.size - 1]].filter_map(sample => sample.mark()?.point)
  }

  stars = each_with_class(tab, "standstill")
  expect stars.size == turns.size
  for at, turn in turns {
    expect place_of(tab.attribute(css(stars[at]), "transform")).distance_to(turn) < 0.01
  }
}

// A selector for each of the field's own children that has this class.
fn each_with_class(tab: BrowserTab, name: Str) -> List<Text> {
  List
    .filled_by(tab.count(css(".marks > *")), at => ".marks > .{name}:nth-child({at + 1})")
    .filter(selector => tab.count(css(selector)) == 1)
}

test "each preset's field has just the lines that were cut" {
  set_time_limit(120s)
  for preset in Preset.all { expect_field(preset.design()) }
}

test "a crowded field has just the lines and numerals that thinning kept" {
  expect_field(Design { dial: Dial { world: earth, latitude: 42.0, pin_height: 60 }, hours: 96 })
}

test "the trail is drawn for a cycle of 11 or 12 days, and not for one of 13" {
  world = World { half_days: each(11, 13, 24, 26), tilt: 85.0, stretch: 0.7, perihelion: 100.0 }
  expect_field(Design { dial: Dial { world, latitude: -20.0, pin_height: 40 }, hours: 12 })
}

test "any dial's field has just the lines that were cut" (wanted: Design) {
  set_time_limit(10m)
  expect_field(on_sliders(wanted))
}

test "each solstice is one stroke from rim to rim, through its noon shadow" {
  tab = open_tab("/?days=100&tilt=15&stretch=0.4&perihelion=20&latitude=45&pin=100")

  // The pin is at y = 90, and the noon sun is 30° up in winter and 60° in summer.
  (selector, noon) = each((".month + .solstice", -83.2), (".solstice + .solstice", 32.3))
  [stroke] = strokes(tab.attribute(css(selector), "d")) else panic("there should be one stroke")
  expect stroke[0].distance_to(center).is_near(380.0, 0.2)
  expect stroke[stroke.size - 1].distance_to(center).is_near(380.0, 0.2)
  expect stroke.min_by(point => point.x.abs())?.y.is_near(noon, 0.1) == true
}
