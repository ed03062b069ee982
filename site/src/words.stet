// Puts the dial's numbers into words.
import ./almanac { Almanac, Crossing }
import ./design { Design, Setting }
import ./dial { Dial, Fate }
import ./minutes { Light, Span }
import ./notices { Miss, TrailNote }
import ./reversal { Reversal }
import ./sky { Sun }
import ./spells { Spell }
import ./thinning { Detail }
import ./world { World }

pub fn inscription(dial: Dial) -> Text {
  world = dial.world
  [
    "LATITUDE {latitude(dial.latitude)}",
    "TILT {degrees(world.tilt)}",
    "STRETCH {brief(world.stretch, 3)}",
    day_length(world).upper_ascii(),
  ].join(" · ")
}

pub fn reading(design: Design, setting: Setting) -> Text {
  dial = design.dial
  match setting {
    :days => day_length(dial.world)
    :tilt => degrees(dial.world.tilt)
    :stretch => brief(dial.world.stretch, 3)
    :perihelion => "{degrees(dial.world.perihelion)}{perihelion_season(dial)}"
    :latitude => latitude(dial.latitude)
    :longitude => longitude(dial.longitude)
    :pin => "{dial.pin_height} mm on a 1 m plate"
    :hours => "{design.hours}"
  }
}

// Here a season is centered on its solstice or equinox. An upright planet has none.
fn perihelion_season(dial: Dial) -> Text {
  if dial.world.tilt == 0.0 { return "" }

  quarter = (dial.world.perihelion / 90.0).round().to_int_clamped()
    + (if dial.latitude < 0.0 { 2 } else { 0 })
  ", in {["spring", "summer", "autumn", "winter"][quarter % 4]}"
}

pub fn day_length(world: World) -> Text {
  match world.half_days {
    1 => "2 years a day"
    2 => "1 day a year"
    else => "{world.half_days / 2}{if world.half_days % 2 == 1 { "½" } else { "" }} days a year"
  }
}

pub fn sun_report(sun: Sun, fate: Fate) -> Text {
  height = "{sun.altitude().abs().to_fixed(0)}°"
  match fate {
    :marked(_) => "The sun is {height} up in the {compass_point(sun)}."
    :off_plate =>
      "The sun is {height} up in the {compass_point(sun)}, and the shadow runs off the plate."
    :dark if height == "0°" => "The sun is on the horizon."
    :dark => "It's night. The sun is {height} below the horizon."
  }
}

fn compass_point(sun: Sun) -> Text {
  names = ["north", "northeast", "east", "southeast", "south", "southwest", "west", "northwest"]
  names[(sun.east.atan2(sun.north).to_degrees() / 45.0).round().to_int_clamped().floor_mod(8)]
}

pub fn spell_times(design: Design, spell: Spell) -> Text {
  times = [spell.start, spell.end].map(years => clock_at(design, years))
  "Day {day_at(design.dial, spell.start)}, {times.join(" to ")}"
}

pub fn year_start(design: Design) -> Text {
  (day, time) = (day_at(design.dial, 0.0), clock_at(design, 0.0))
  "The first year begins on day {day} at {time}, with the planet nearest its sun."
}

// What the Day and Clock sliders show, so many years after the first perihelion.
fn day_at(dial: Dial, years: F64) -> Int {
  1 + dial.days_at(years).floor().to_int_clamped().floor_mod(dial.world.cycle_days())
}

fn clock_at(design: Design, years: F64) -> Text {
  clock(minutes.clock_nearest(design, design.dial.instant_at(design.dial.days_at(years))))
}

pub fn spell_story(world: World, reversal: Reversal) -> Text {
  retreat = reversal.spell.retreat(world)
  ending = match reversal.light() {
    :on_plate => ". A serpent marks the place."
    :off_plate => ", but the shadow is off the plate."
    :dark => ", but it's night here."
  }

  "The sun gives back {if retreat < 0.1 { "under 0.1°" } else { degrees(retreat) }}{ending}"
}

pub fn trail_note(note: TrailNote) -> Text {
  ending = match note {
    :on_plate => "This dial's own shadow keeps to the green path."
    :missed(miss) => "Here the shadow's tip {missing(miss)}, so try another longitude."
  }

  "These curves serve every longitude on this latitude. {ending}"
}

pub fn bare_plate_notice(miss: Miss) -> Text {
  advice = "Try a shorter pin, more tilt, or a latitude nearer the equator."
  "The sun stays so low here that the shadow's tip {missing(miss)}. {advice}"
}

table missing(miss: Miss) -> Str {
  :only_grazes => "only grazes the rim"
  :never_lands => "never lands on the plate"
}

pub fn thinning_report(hours: [Detail]) -> Text {
  if hours.is_empty() { return "No hour is engraved." }

  labeled = hours.count(detail => detail == :labeled)
  if labeled == hours.size {
    return "Every hour that reaches the plate has its line and its numeral."
  }

  lines = hours.count(detail => detail != :left_out).with_noun("line", "lines")
  "{hours.size} hours reach the plate, with room for {lines} and {labeled.with_noun("numeral", "numerals")}."
}

pub fn crossing(almanac: Almanac, event: Crossing) -> Text {
  (design, minute) = (almanac.design, event.minute)
  name = if event.is_sunrise { "Sunrise" } else { "Sunset" }
  ending = if almanac.is_backward_at(minute) { ", moving backward" } else { "" }
  "{name} {clock(minutes.clock_of(design, minute))}, {compass_point(minutes.sun_at(design, minute))}{ending}"
}

pub fn next_crossing(design: Design, event: Crossing) -> Text {
  "Next {if event.is_sunrise { "sunrise" } else { "sunset" }}: {day_and_clock(design, event.minute)}"
}

pub fn sunrise_count(almanac: Almanac) -> Text {
  if almanac.sunrises() > 0 {
    "{almanac.sunrises().with_noun("sunrise")} in {almanac.days().with_noun("day")}"
  } else if almanac.minutes_in_all(:dark) > 0 {
    "The sun never rises."
  } else {
    "The sun never sets."
  }
}

pub fn longest(design: Design, span: Span, is_lit: Bool) -> Text {
  (days, rest) = (span.length / minutes.in_day(design), span.length % minutes.in_day(design))
  length = if days == 0 { duration(rest) } else { "{days.with_noun("day")} {duration(rest)}" }
  "Longest {if is_lit { "daylight" } else { "night" }}: {length}, from {day_and_clock(design, span.start)}"
}

pub fn chart_description(almanac: Almanac) -> Text {
  total = F64(minutes.in_cycle(almanac.design))
  shares = Light.all.map(
    light => "{brief(100.0 * F64(almanac.minutes_in_all(light)) / total, 1)}% {light.label.lower_ascii()}"
  )
  spell_count = almanac.backward_spans().size
  [
    "A chart of daylight, with the clock's {almanac.design.hours} hours across and {almanac.days().with_noun("day")} down.",
    "Its minutes are {shares.join(", ")}.",
    "It shows {almanac.sunrises().with_noun("sunrise")} and {spell_count.with_noun("backward spell")}.",
  ].join(" ")
}

fn day_and_clock(design: Design, minute: Int) -> Text {
  "day {minutes.day_of(design, minute) + 1} at {clock(minutes.clock_of(design, minute))}"
}

pub fn duration(length: Int) -> Text { "{length / 60} h {(length % 60).zero_pad(2)} min" }

pub fn clock(minute: Int) -> Text { "{(minute / 60).zero_pad(2)}:{(minute % 60).zero_pad(2)}" }

pub fn latitude(angle: F64) -> Text { either_side(angle, "N", "S") }
pub fn longitude(angle: F64) -> Text { either_side(angle, "E", "W") }
pub fn degrees(angle: F64) -> Text { "{brief(angle, 1)}°" }

// A number with no zeros at the end of its fraction.
pub fn brief(number: F64, places: Int) -> Text {
  require 1 <= places <= 9

  var text = number.to_fixed(places)
  while text.ends_with("0") { text.truncate(text.size - 1) }

  text.strip_suffix(".") else text
}

fn either_side(angle: F64, positive: Str, negative: Str) -> Text {
  if angle == 0.0 { return "0°" }
  "{degrees(angle.abs())} {if angle > 0.0 { positive } else { negative }}"
}
