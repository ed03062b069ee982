// A sky can take 11 million minutes to repeat, which is too many to try in a second. But the sun
// has a top speed, so when it's far from the horizon, and the tip is far from the rim, the light
// can't change for a while.
import math { tau }
import ./design { Design }
import ./dial { Dial, field_radius }
import ./minutes
import ./orbit { perihelion_haste }
import ./sky { Sun }

// In a minute, a measure of the sun's place changes by at most `by_spin` × |east| + `by_orbit`.
// The spin neither raises nor lowers a sun that's on the meridian, where its `east` is 0.
data Drift { by_spin: F64, by_orbit: F64 }

// How many minutes, beginning with one that has this sun, are sure to have the same light.
pub fn leap(design: Design, sun: Sun) -> Int {
  (dial, world) = (design.dial, design.dial.world)
  total = minutes.in_cycle(design)

  // Here the sun never leaves the horizon, so it's always dark.
  if world.tilt == 0.0 and dial.latitude.abs() == 90.0 { return total }

  // These are in radians a minute, and the orbit's is at perihelion.
  spin = mean_orbit(design) * (world.days_per_year() + 1.0)
  orbit = mean_orbit(design) * perihelion_haste(world.stretch)

  (level, polar) = (dial.latitude.to_radians().cos(), dial.latitude.to_radians().sin().abs())
  climb = Drift {
    by_spin: spin * level,
    by_orbit: orbit * (level + polar * world.tilt.to_radians().sin()),
  }

  (height, sway) = height_for_rim(dial, sun.north)
  toward_rim = Drift {
    by_spin: climb.by_spin + sway * spin * polar,
    by_orbit: climb.by_orbit + sway * orbit,
  }

  soonest = min(
    climb.time_to_cover(sun.up, sun.east, spin + orbit),
    toward_rim.time_to_cover(sun.up - height, sun.east, spin + orbit),
  )

  // The last of these minutes is at least one short of that time. The spare one allows for a
  // date's being rounded to a grain, which is at most two thirds of a minute.
  soonest.floor().to_int_clamped(1, total)
}

// How many minutes, beginning with one whose sun doesn't put the tip on the plate, are sure not to.
// This leaps over whole seasons in which even the noon shadow is too long.
pub fn leap_to_landing(design: Design, sun: Sun) -> Int {
  (dial, world) = (design.dial, design.dial.world)
  slope = dial.latitude.to_radians()
  declination = (sun.up * slope.sin() + sun.north * slope.cos()).asin()

  // No sun that's farther than this from overhead can put the tip inside even the far rim.
  lowest = (field_radius + dial.pin_foot().y.abs()).atan2(F64(dial.pin_height))
  shortfall = (slope - declination).abs() - lowest
  if shortfall <= 0.0 { return leap(design, sun) }

  // The declination changes fastest at an equinox, and with no tilt it never does.
  drift = mean_orbit(design) * perihelion_haste(world.stretch) * world.tilt.to_radians().sin()
  max(leap(design, sun), (shortfall / drift).floor().to_int_clamped(1, minutes.in_cycle(design)))
}

// In radians a minute.
fn mean_orbit(design: Design) -> F64 {
  tau / (design.dial.world.days_per_year() * F64(minutes.in_day(design)))
}

// The least time that it can take, if `east` starts as given and grows at the sun's top speed.
fn Drift.time_to_cover(self, gap: F64, east: F64, top_speed: F64) -> F64 {
  at_first = @by_spin * east.abs() + @by_orbit
  at_last = (at_first * at_first + 2.0 * @by_spin * top_speed * gap.abs()).sqrt()
  2.0 * gap.abs() / (at_first + at_last)
}

// The `up` at which a sun with this `north` puts the tip on the rim, and the most that it changes
// for each unit of `north`. It's the positive root of room·up² − 2·offset·north·up − pin² = 0.
fn height_for_rim(dial: Dial, north: F64) -> (F64, F64) {
  (foot, pin) = (dial.pin_foot().y, F64(dial.pin_height))
  room = field_radius * field_radius - foot * foot + pin * pin
  offset = foot * pin
  lean = offset * north
  ((lean + (lean * lean + room * pin * pin).sqrt()) / room, 2.0 * offset.abs() / room)
}
