import ./dial { Dial }
import ./fixtures { HalfDaysUpTo24, on_sliders, slow_design }
import ./plain_models { light_at }
import ./world { World }

// Leaps from each of these minutes, and tries every minute that's passed over.
fn expect_safe_leaps(design: Design, from: Int, to: Int) {
  var end = from
  for minute in from..to {
    // The minutes from here up to `end` are already known to share a light.
    end = max(end, minute + 1)
    (light, landing) =
      (light_at(design, minute), minute + leap(design, minutes.sun_at(design, minute)))
    while end < min(landing, minutes.in_cycle(design)) {
      expect light_at(design, end) == light
      end += 1
    }
  }
}

test "no leap passes over a change of light" (wanted: Design, day: u16) {
  set_time_limit(120s)
  design = on_sliders(wanted)
  start = Int(day) % design.dial.world.cycle_days() * minutes.in_day(design)
  expect_safe_leaps(design, start, start + minutes.in_day(design))
}

test "nor does one on a slow world, where the orbit moves the sun as much as the spin does" {
  set_time_limit(120s)
  for half_days in [1, 2, 3, 16] {
    for tilt in [0.0, 0.1, 30.0, 85.0] {
      for latitude in [-90.0, -45.0, 0.0, 20.0, 89.5] {
        for (stretch, perihelion, pin_height) in [
          (0.0, 0.0, 200), (0.7, 0.0, 40), (0.7, 90.0, 200),
        ] {
          world = World { half_days, tilt, stretch, perihelion }
          design = Design { dial: Dial { world, latitude, longitude: 90.0, pin_height }, hours: 12 }
          expect_safe_leaps(design, 0, minutes.in_cycle(design))
        }
      }
    }
  }
}

test "no leap toward a landing passes over one" (wanted: Design, half_days: HalfDaysUpTo24) {
  set_time_limit(120s)
  design = slow_design(wanted, half_days)

  var next_landing: Int? = none
  for minute in reverse 0..minutes.in_cycle(design) {
    if light_at(design, minute) == :on_plate {
      next_landing = minute
    } else if next_landing is some(landing) {
      expect minute + leap_to_landing(design, minutes.sun_at(design, minute)) <= landing
    }
  }
}

// These are the slowest dials to survey, since the sun or the tip lingers at an edge every day.
test "the longest cycle is crossed in few leaps, even by a sun that skims the horizon or the rim" {
  set_time_limit(120s)
  (tilt, latitude, pin_height) = each(
    (0.0, 90.0, 100),
    (0.1, 90.0, 40),
    (0.0, 89.5, 100),
    (0.0, 66.0, 200),
    (15.0, 90.0, 100),
    (60.0, 55.0, 160),
  )
  world = World { half_days: 1999, tilt, stretch: 0.7, perihelion: 270.0 }
  design = Design { dial: Dial { world, latitude, pin_height }, hours: 96 }
  var minute = 0, count = 0
  while minute < minutes.in_cycle(design) {
    minute += leap(design, minutes.sun_at(design, minute))
    count += 1
  }

  expect count < 150_000
}
