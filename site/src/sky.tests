import ./world { earth }

// Earth's perihelion is on the third day of its calendar.
fn earth_noon(day_of_year: F64) -> Instant { Instant((day_of_year - 3.0) / 365.25, 0.5) }

fn minutes_ahead_of_clock(day_of_year: F64) -> F64 {
  sun = sun_at(earth, 0.0, earth_noon(day_of_year))
  (-sun.east).atan2(sun.up).to_degrees() * 4.0
}

test "London's noon sun is in the south, 62° up in June and 15° in December" {
  june = sun_at(earth, 51.5, earth_noon(172.0))
  expect june.altitude().is_near(61.9, 0.1) and june.north < 0.0
  expect sun_at(earth, 51.5, earth_noon(355.0)).altitude().is_near(15.1, 0.1)
}

test "Earth's equation of time matches the almanac on 11 February and 3 November" {
  expect minutes_ahead_of_clock(42.0).is_near(-14.2, 0.2)
  expect minutes_ahead_of_clock(307.0).is_near(16.4, 0.2)
}

test "in June the north pole has the sun, and the south pole doesn't" {
  expect sun_at(earth, 90.0, earth_noon(172.0)).altitude().is_near(23.4, 0.1)
  expect sun_at(earth, -90.0, earth_noon(172.0)).altitude().is_near(-23.4, 0.1)
}

test "the sun's direction has length 1" (world: World, latitude: Latitude, instant: Instant) {
  sun = sun_at(world, latitude, instant)
  expect sun.east.hypot(sun.north).hypot(sun.up).is_near(1.0, 1e-12)
}
