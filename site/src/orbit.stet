// Kepler's laws. Times are in years since a perihelion. Angles are in radians from the perihelion,
// and keep growing from one year to the next.
import math { tau }
import ./world { Stretch }

// Solves Kepler's equation by Newton's method.
pub fn eccentric_anomaly(stretch: Stretch, years: F64) -> F64 {
  mean = tau * years
  var angle = mean + stretch * mean.sin()
  for _ in 0..12 {
    step = (angle - stretch * angle.sin() - mean) / (1.0 - stretch * angle.cos())
    angle -= step
    if step.abs() < 1e-7 { break }
  }

  angle
}

pub fn years_at_eccentric(stretch: Stretch, angle: F64) -> F64 {
  (angle - stretch * angle.sin()) / tau
}

// How far round its orbit the planet has gone, as seen from the sun.
pub fn true_anomaly(stretch: Stretch, years: F64) -> F64 {
  skew(eccentric_anomaly(stretch, years), stretch)
}

pub fn years_at_true(stretch: Stretch, angle: F64) -> F64 {
  years_at_eccentric(stretch, skew(angle, -stretch))
}

// How many times faster than its average the planet goes round at perihelion.
pub fn perihelion_haste(stretch: Stretch) -> F64 {
  ((1.0 + stretch) / (1.0 - stretch).powi(3)).sqrt()
}

// Turns an eccentric anomaly into a true one, or back if `stretch` is negated. Unlike the usual
// formula with tangents, this has no jump at aphelion.
fn skew(angle: F64, stretch: F64) -> F64 {
  beta = stretch / (1.0 + (1.0 - stretch * stretch).sqrt())
  angle + 2.0 * (beta * angle.sin() / (1.0 - beta * angle.cos())).atan()
}
