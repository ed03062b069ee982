import ./dial { Dial }
import ./fixtures { HalfDaysUpTo12, slow_design }
import ./plain_models { light_at }
import ./world { World }

// A plain model, which tries every minute.
fn has_a_minute_on_the_plate(design: Design) -> Bool {
  for minute in 0..minutes.in_cycle(design) {
    if light_at(design, minute) == :on_plate { return true }
  }

  false
}

type LowTilt = F64 where 0.0 <= it <= 4.0

// Mistakes gather where the tip all but misses the plate, so this closes in on that latitude. With
// so little tilt, the tip never lands at a pole.
test "the tip is found to land just when it does at some minute, however briefly" (
  wanted: Design,
  half_days: HalfDaysUpTo12,
  low_tilt: LowTilt,
) {
  set_time_limit(120s)
  var design = slow_design(wanted, half_days)
  design.hours = min(design.hours, 24)
  design.set(:tilt, each(design.dial.world.tilt, low_tilt))

  var lands = 0.0, misses = if design.dial.latitude < 0.0 { -90.0 } else { 90.0 }
  for _ in 0..20 {
    design.dial.latitude = (lands + misses) / 2.0
    does_land = has_a_minute_on_the_plate(design)
    expect ever_lands(design) == does_land
    if does_land { lands = design.dial.latitude } else { misses = design.dial.latitude }
  }
}

test "a few minutes on the plate are found in a whole year, and a near miss isn't taken for them" {
  set_time_limit(120s)
  (tilt, does_land) = each((1.6, true), (1.5, false))
  world = World { half_days: 730, tilt, stretch: 0.017, perihelion: 283.0 }
  design = Design { dial: Dial { world, latitude: 77.5, pin_height: 105 } }
  expect ever_lands(design) == does_land and has_a_minute_on_the_plate(design) == does_land
}

// The page waits for this search at each step of a drag.
test "the longest cycle is searched in few leaps, even if the tip only just misses the plate" {
  (tilt, latitude, pin_height) =
    each((0.0, 90.0, 100), (0.0, 77.5, 105), (1.5, 77.5, 105), (9.9, 90.0, 67))
  world = World { half_days: 1999, tilt, stretch: 0.7, perihelion: 270.0 }
  design = Design { dial: Dial { world, latitude, pin_height }, hours: 96 }
  var minute = 0, count = 0
  while minute < minutes.in_cycle(design) {
    minute += leap_to_landing(design, minutes.sun_at(design, minute))
    count += 1
  }

  expect not ever_lands(design) and count < 3000
}
