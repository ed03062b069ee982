// Finds places on the plate for the hours' numerals, the months' badges and the medallion.
import math { pi, tau }
import ./curve { Mark }
import ./dial { field_radius }
import ./point { Point, center }
import ./thinning { Frame }

// The middle of the ring of numerals that goes round the field.
const ring_radius = field_radius + 21.0
const numeral_height = 20.0
pub const badge_radius = 9.0

// `turn` is in radians, clockwise.
pub data Numeral { text: Text, middle: Point, turn: F64 }

// A numeral stands just past its line's tip, or in the ring if the line reaches that far.
pub fn Numeral.new(hour: Int, foot: Point, tip: Point) -> Numeral {
  is_in_ring = tip.distance_to(center) > field_radius - 34.0
  bearing = if is_in_ring { center.bearing_to(tip) } else { foot.bearing_to(tip) }
  Numeral {
    text: roman(hour),
    middle: if is_in_ring {
      Point.polar(ring_radius, bearing)
    } else {
      tip.plus(Point.polar(18.0, bearing))
    },
    turn: if bearing.abs() > 0.6 * pi { bearing + pi } else { bearing },
  }
}

pub fn Numeral.frame(self) -> Frame {
  width = 6.0 + @text.bytes.sum(letter => if letter == 'I' { 9.0 } else { 16.0 })
  (along, across) = (@turn.cos().abs(), @turn.sin().abs())
  Frame.around(
    @middle,
    width * along + numeral_height * across,
    width * across + numeral_height * along,
  )
}

pub fn roman(number: Int) -> Text {
  require 1 <= number <= 99

  tens = ["", "X", "XX", "XXX", "XL", "L", "LX", "LXX", "LXXX", "XC"]
  ones = ["", "I", "II", "III", "IV", "V", "VI", "VII", "VIII", "IX"]
  "{tens[number / 10]}{ones[number % 10]}"
}

pub fn badge_frame(middle: Point) -> Frame {
  Frame.around(middle, 2.0 * badge_radius + 2.0, 2.0 * badge_radius + 2.0)
}

// The first of the marks that has room for a badge.
pub fn badge_place(marks: [Mark], taken: [Frame]) -> Point? {
  claim if result is some(place) {
    every frame in taken { not badge_frame(place).overlaps(frame) }
  }

  for mark in marks {
    if mark.point.distance_to(center) > field_radius - 2.0 * badge_radius { continue }
    if not taken.any(frame => badge_frame(mark.point).overlaps(frame)) { return mark.point }
  }

  none
}

pub data Disk { middle: Point, radius: F64 }

// The roomiest of a few places that are clear of all the points, if any is worth decorating.
// Places off the north-south line have to be clearly better to be chosen.
pub fn clearing(points: [Point]) -> Disk? {
  var disks = List<Disk>()
  for distance in [0.0, 210.0, 240.0, 270.0, 300.0] {
    for eighth in [4, 0, 3, 5, 1, 7, 2, 6] {
      middle = Point.polar(distance, tau * F64(eighth) / 8.0)
      var room = min(field_radius - distance, 130.0)
      for point in points { room = min(room, point.distance_to(middle)) }
      if room >= 55.0 { disks.push(Disk { middle, radius: room - 16.0 }) }
    }
  }

  disks.min_by(disk => disk.middle.x.abs() / 8.0 - disk.radius)
}
