import ./fixtures { plain }

fn fate_at(latitude: Latitude, hour: F64) -> Fate {
  Dial { world: plain, latitude }.fate(Instant(0.0, hour / 24.0))
}

fn is_marked_at(fate: Fate, x: F64, y: F64) -> Bool {
  fate is :marked(point) and point.distance_to(Point { x, y }) < 1e-6
}

test "a sun that's 45° up casts a shadow as long as the pin, on the far side" {
  expect is_marked_at(fate_at(0.0, 9.0), -100.0, 0.0)
  expect is_marked_at(fate_at(0.0, 15.0), 100.0, 0.0)
  expect is_marked_at(fate_at(45.0, 12.0), 0.0, 90.0 - 100.0)
  expect is_marked_at(fate_at(-45.0, 12.0), 0.0, -90.0 + 100.0)
}

test "dawn goes from dark, to off the plate, to marked" {
  expect fate_at(0.0, 5.99) is :dark
  expect fate_at(0.0, 6.01) is :off_plate

  // The shadow reaches the field when the sun is atan(100 / 380) up, which is at 6.983 hours.
  expect fate_at(0.0, 6.98) is :off_plate
  expect fate_at(0.0, 6.99) is :marked(_)
}

test "a sun straight below leaves no mark, though its line through the tip meets the plate" {
  expect fate_at(0.0, 0.0) is :dark
}

test "at the first perihelion it's noon on the prime meridian, and evening to the east of it" {
  expect Dial { world: plain, latitude: 0.0 }.instant_at(0.5) == Instant(0.0, 0.5)

  eastern = Dial { world: plain, latitude: 0.0, longitude: 90.0 }
  expect eastern.instant_at(0.75) == Instant(0.0, 0.75)
  expect eastern.instant_at(73.75) == Instant(0.2, 0.75)
}

test "the south's seasons are the opposite of the north's" {
  (north, south) = (Dial { world: plain, latitude: 30.0 }, Dial { world: plain, latitude: -30.0 })
  expect north.is_sun_climbing(0.0) and not south.is_sun_climbing(0.0)
  expect north.midwinter().is_near(0.75, 1e-9) and south.midwinter().is_near(0.25, 1e-9)
}

test "a sun that's just on the horizon is dark, and one that's barely above it is not" (
  drawn: Dial,
  at: Instant,
) {
  // With no tilt, it stays there at both poles.
  upright = World { ..drawn.world, tilt: 0.0 }
  for latitude in [-90.0, 90.0] {
    expect Dial { ..drawn, world: upright, latitude }.fate(at) is :dark
  }

  // If the orbit is round too, it rises and sets at six, on any date and at any latitude.
  dial = Dial { ..drawn, world: World { ..upright, stretch: 0.0 } }
  (sunrise, sunset) = (Instant(at.year_part(), 0.25), Instant(at.year_part(), 0.75))
  expect dial.fate(sunrise) is :dark and dial.fate(sunset) is :dark
  if dial.latitude.abs() <= 89.5 {
    expect dial.fate(Instant { ..sunrise, clock: sunrise.clock + 1 }) is :off_plate
    expect dial.fate(Instant { ..sunset, clock: sunset.clock - 1 }) is :off_plate
  }
}
