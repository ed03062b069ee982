// Finds places on the plate for the hours' numerals, the months' badges and the medallions.
import math { pi, tau }
import ./curve { Curve, End, Mark }
import ./dial { Dial, field_radius }
import ./point { Point, center }
import ./thinning { Frame }

// The middle of the ring of numerals that goes round the field.
const ring_radius = field_radius + 21.0
const numeral_height = 20.0

// How far the middle of a numeral in the field is from its anchor.
const numeral_gap = 15.0

// That gap and half the numeral's height come to about this much. So with an anchor that's any
// nearer the rim, the numeral could run over it, and goes in the ring instead.
const numeral_reach = 24.0

// A numeral that's turned farther than this would be upside down, so it's turned the other way up.
// It's a little past a right angle, so that those around due east and due west all face one way.
const steepest_turn = 0.6 * pi

const tick_length = 12.0
pub const badge_radius = 9.0

// `turn` is in radians, clockwise.
pub data Numeral { text: Text, middle: Point, turn: F64 }

// A numeral stands beside `anchor`, a mark on its line. That's either at the rim, and then the
// numeral goes in the ring, or on the curve for midwinter, beyond which the plate is bare.
pub fn Numeral.new(hour: Int, dial: Dial, anchor: Point) -> Numeral {
  is_in_ring = anchor.distance_to(center) > field_radius - numeral_reach
  bearing = if is_in_ring { center.bearing_to(anchor) } else { winterward(dial, anchor) }
  Numeral {
    text: roman(hour),
    middle: if is_in_ring {
      Point.polar(ring_radius, bearing)
    } else {
      anchor.plus(Point.polar(numeral_gap, bearing))
    },
    turn: if bearing.abs() > steepest_turn { bearing + pi } else { bearing },
  }
}

// The bearing that's square to the date's curve at this place, on the side that's nearer winter.
// It's the gradient of the sine of the sun's declination, as a function of the shadow's place.
fn winterward(dial: Dial, place: Point) -> F64 {
  (x, y, height) = (place.x, place.y - dial.pin_foot().y, F64(dial.pin_height))
  slope = dial.latitude.to_radians()
  bend = (y * slope.cos() + height * slope.sin()) / (x * x + y * y + height * height)
  northward = Point { x: -bend * x, y: slope.cos() - bend * y }
  if dial.latitude >= 0.0 { northward.bearing_to(center) } else { center.bearing_to(northward) }
}

// An hour can meet the rim on either half of its loop, so the numeral takes that half's ink.
pub fn Numeral.is_pale(self, dial: Dial, curve: Curve) -> Bool {
  claim result
    == (dial.world.tilt >= 1.0 and @end_under(curve) is some(end) and not end.cut.is_climbing(dial))

  // Nobody looks for a pale line under a numeral, and finds none.
  claim if result {
    any end in curve.ends() { @is_over(end) and not end.cut.is_climbing(dial) }
  }

  dial.world.has_seasons() and @end_under(curve) is some(end) and not end.cut.is_climbing(dial)
}

// Where the curve meets the rim under this numeral, or the nearest such place if there are several.
// There's none if the numeral is in the field, or if its line turns back short of the rim.
fn Numeral.end_under(self, curve: Curve) -> End? {
  claim (result is none) == every end in curve.ends() { not @is_over(end) }
  claim if result is some(found) {
    @is_over(found) and any end in curve.ends() { identical(end, found) }
  }

  claim if result is some(found) {
    every end in curve.ends() { not (@is_over(end) and @offset_of(end) < @offset_of(found)) }
  }

  if @middle.distance_to(center) <= field_radius { return none }

  foot = Point.polar(field_radius, center.bearing_to(@middle))
  curve.ends()
    .filter(end => end.point.distance_to(foot) <= @width() / 2.0)
    .min_by(end => end.point.distance_to(foot))
}

spec fn Numeral.is_over(self, end: End) -> Bool {
  not (@middle.distance_to(center) <= field_radius) and @offset_of(end) <= @width() / 2.0
}

spec fn Numeral.offset_of(self, end: End) -> F64 {
  end.point.distance_to(Point.polar(field_radius, center.bearing_to(@middle)))
}

fn Numeral.width(self) -> F64 {
  6.0 + @text.bytes.sum(letter => if letter == 'I' { 9.0 } else { 16.0 })
}

pub fn Numeral.frame(self) -> Frame {
  width = @width()
  (along, across) = (@turn.cos().abs(), @turn.sin().abs())
  Frame.around(
    @middle,
    width * along + numeral_height * across,
    width * across + numeral_height * along,
  )
}

pub fn roman(number: Int) -> Text {
  require 1 <= number <= 99

  tens = ["", "X", "XX", "XXX", "XL", "L", "LX", "LXX", "LXXX", "XC"]
  ones = ["", "I", "II", "III", "IV", "V", "VI", "VII", "VIII", "IX"]
  "{tens[number / 10]}{ones[number % 10]}"
}

// The north and south ends of an hour's tick, which stops at the rim.
pub fn tick_ends(middle: Point) -> (Point, Point) {
  rim = (field_radius * field_radius - middle.x * middle.x).sqrt()
  (
    Point { x: middle.x, y: max(middle.y - tick_length / 2.0, -rim) },
    Point { x: middle.x, y: min(middle.y + tick_length / 2.0, rim) },
  )
}

pub fn badge_frame(middle: Point) -> Frame {
  Frame.around(middle, 2.0 * badge_radius + 2.0, 2.0 * badge_radius + 2.0)
}

// The first of the marks that has room for a badge.
pub fn badge_place(marks: [Mark], taken: [Frame]) -> Point? {
  claim if result is some(place) {
    any mark in marks { identical(mark.point, place) }
  }

  claim if result is some(place) {
    every frame in taken { not badge_frame(place).overlaps(frame) }
  }

  for mark in marks {
    if mark.point.distance_to(center) > field_radius - 2.0 * badge_radius { continue }
    if not taken.any(frame => badge_frame(mark.point).overlaps(frame)) { return mark.point }
  }

  none
}

pub data Disk { middle: Point, radius: F64 }

// How far from the center a medallion is tried. The steps are finer toward the rim, where there's
// little room to spare, and the last is about as far out as `least_room` allows.
const medallion_distances = [150.0, 200.0, 240.0, 260.0, 280.0, 300.0, 320.0]

// The bearings that are tried, in eighths of a turn: south, north, southeast, southwest, northeast
// and northwest. Of two places that tie, the one that's tried first wins. East and west are left
// out, since the morning's and the evening's lines run out to the rim there on most plates.
const medallion_eighths = [4, 0, 3, 5, 1, 7]

// A place needs a clear radius of this much, or its medallion would be too small to make out.
const least_room = 55.0

// The bare plate that's left between a medallion and the nearest point, or the rim.
const medallion_margin = 16.0

// Room for up to two medallions, clear of all the points and of each other. The best is first, and
// a place off the north-south line has to be clearly roomier to be chosen.
pub fn clearings(points: [Point]) -> List<Disk> {
  disks = empty_disks(points).sorted_by(disk => disk.middle.x.abs() / 8.0 - disk.radius)
  best = disks.first() else return []
  second = disks.first_where(disk => disk.middle.distance_to(best.middle) > field_radius)
    else return [best]
  [best, second]
}

fn empty_disks(points: [Point]) -> List<Disk> {
  var disks = List<Disk>()
  for distance in medallion_distances {
    for eighth in medallion_eighths {
      middle = Point.polar(distance, tau * F64(eighth) / 8.0)
      var room = field_radius - distance
      for point in points { room = min(room, point.distance_to(middle)) }
      if room >= least_room { disks.push(Disk { middle, radius: room - medallion_margin }) }
    }
  }

  disks
}
