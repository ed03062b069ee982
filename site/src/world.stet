// An invented planet. Its angles are in degrees, as people enter them.

// At 90° the sun would pass through the pole, where it has no east or west.
pub type Tilt = F64 where 0.0 <= it <= 85.0
pub type Stretch = F64 where 0.0 <= it <= 0.7
pub type Bearing = F64 where 0.0 <= it <= 360.0
pub type HalfDays = Int where 1 <= it <= 2000

pub data World {
  // The year's length in halves of a mean solar day, so that Mercury's is 1.
  half_days: HalfDays,
  tilt: Tilt,
  // The orbit's eccentricity.
  stretch: Stretch,
  // How far the sun is past the northern spring equinox when it's nearest.
  perihelion: Bearing,
}

pub fn World.days_per_year(self) -> F64 { F64(@half_days) / 2.0 }

// With less tilt than this, the months' curves all but fall on one line.
pub fn World.has_seasons(self) -> Bool { @tilt >= 1.0 }

// A cycle is the shortest time that is both whole days and whole years. After it, the sky repeats.
pub fn World.cycle_years(self) -> Int {
  if @half_days % 2 == 0 { 1 } else { 2 }
}

pub fn World.cycle_days(self) -> Int {
  claim result >= 1 and result * 2 == @half_days * @cycle_years()

  @half_days * @cycle_years() / 2
}

pub const earth = World { half_days: 730, tilt: 23.4, stretch: 0.017, perihelion: 283.0 }
pub const mars = World { half_days: 1338, tilt: 25.2, stretch: 0.093, perihelion: 251.0 }
pub const mercury = World { half_days: 1, tilt: 0.0, stretch: 0.206, perihelion: 270.0 }
