// Puts the dial's numbers into words.
import ./dial { Dial }
import ./world { World }

pub fn inscription(dial: Dial) -> Text {
  world = dial.world
  [
    "LATITUDE {latitude(dial.latitude)}",
    "TILT {degrees(world.tilt)}",
    "STRETCH {brief(world.stretch, 3)}",
    day_length(world).upper_ascii(),
  ].join(" · ")
}

pub fn day_length(world: World) -> Text {
  match world.half_days {
    1 => "2 years a day"
    2 => "1 day a year"
    else => "{world.half_days / 2}{if world.half_days % 2 == 1 { "½" } else { "" }} days a year"
  }
}

pub fn latitude(angle: F64) -> Text { either_side(angle, "N", "S") }
pub fn longitude(angle: F64) -> Text { either_side(angle, "E", "W") }
pub fn degrees(angle: F64) -> Text { "{brief(angle, 1)}°" }

// A number with no zeros at the end of its fraction.
pub fn brief(number: F64, places: Int) -> Text {
  require 1 <= places <= 9

  var text = number.to_fixed(places)
  while text.ends_with("0") { text.truncate(text.size - 1) }

  text.strip_suffix(".") else text
}

fn either_side(angle: F64, positive: Str, negative: Str) -> Text {
  if angle == 0.0 { return "0°" }
  "{degrees(angle.abs())} {if angle > 0.0 { positive } else { negative }}"
}
