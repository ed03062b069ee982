test "Kepler's equation matches example 30.a of Meeus's Astronomical Algorithms" {
  expect eccentric_anomaly(0.1, 5.0 / 360.0).to_degrees().is_near(5.554589, 1e-6)
}

test "on a stretched orbit, the first quarter turn takes under a tenth of the year" {
  // With e = 0.5 the eccentric anomaly is then 60°, so the time is (π/3 − √3/4) / 2π.
  expect true_anomaly(0.5, 0.0977506).to_degrees().is_near(90.0, 1e-3)
}

test "a time is found again from its angle" (stretch: Stretch, step: u8) {
  years = F64(step) / 64.0 - 1.0
  expect years_at_true(stretch, true_anomaly(stretch, years)).is_near(years, 1e-10)
}
