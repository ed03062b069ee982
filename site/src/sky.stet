// Where the sun stands in the sky.
import math { pi, tau }
import ./instant { Instant }
import ./orbit
import ./world { World }

pub type Latitude = F64 where -90.0 <= it <= 90.0

// A sun that's this near the horizon is on it. Otherwise rounding would decide whether it's dark.
const rounding_error = 1e-12

// The direction of the sun from the ground, as a vector of length 1.
pub data Sun { east: F64, north: F64, up: F64 }

// In degrees above the horizon.
pub fn Sun.altitude(self) -> F64 { @up.atan2(@east.hypot(@north)).to_degrees() }

// How far the sun is past the northern spring equinox, in radians.
pub fn solar_longitude(world: World, years: F64) -> F64 {
  orbit.true_anomaly(world.stretch, years) + world.perihelion.to_radians()
}

pub fn sun_at(world: World, latitude: Latitude, instant: Instant) -> Sun {
  // Among the stars, x points to the equinox and z to the north pole.
  longitude = solar_longitude(world, instant.year_part())
  tilt = world.tilt.to_radians()
  (x, y, z) = (longitude.cos(), longitude.sin() * tilt.cos(), longitude.sin() * tilt.sin())

  // The clock follows a sun that moves evenly, so it tells which way the meridian faces.
  mean_sun = tau * instant.year_part() + world.perihelion.to_radians()
  meridian = mean_sun + tau * instant.day_part() - pi
  outward = x * meridian.cos() + y * meridian.sin()

  slope = latitude.to_radians()
  up = z * slope.sin() + outward * slope.cos()
  Sun {
    east: y * meridian.cos() - x * meridian.sin(),
    north: z * slope.cos() - outward * slope.sin(),
    up: if up.abs() < rounding_error { 0.0 } else { up },
  }
}
