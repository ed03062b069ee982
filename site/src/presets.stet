// Worlds to start from.
import random
import ./design { Design, day_stops }
import ./dial { Dial }
import ./world { World }

pub table Preset | title: Str  | story: Str {
  ouroboros      | "Ouroboros" | "On its midwinter noon the sun stops, turns back and ties a loop in the sky."
  earth          | "Earth"     | "Home. The sun is never 17 minutes from the clock, so each hour is a slim figure eight."
  mars           | "Mars"      | "A more stretched orbit than ours swells each figure eight into a teardrop."
  mercury        | "Mercury"   | "With no tilt, every curve falls on one line. Near the sun, the shadow backs along it."
  sidelong       | "Sidelong"  | "It rolls on its side. Summer has no night, and the hours open like a flower."
  lace           | "Lace"      | "Eight days make its year, and each takes its own road across the equator's plate."
  thule          | "Thule"     | "At the pole the dates are circles, and the one night lasts all winter."
}

pub fn Preset.design(self) -> Design {
  (latitude, pin_height, hours) = match self {
    :ouroboros => (28.0, 160, 24)
    :earth => (42.0, 110, 24)
    :mars => (18.0, 170, 24)
    :mercury => (30.0, 170, 24)
    :sidelong => (66.0, 150, 24)
    :lace => (0.0, 150, 24)
    :thule => (90.0, 120, 48)
  }

  Design { dial: Dial { world: world_of(self), latitude, pin_height }, hours }
}

table world_of(preset: Preset) -> World {
  :ouroboros => World { half_days: 3, tilt: 30.0, stretch: 0.5, perihelion: 270.0 }
  :earth     => world.earth
  :mars      => world.mars
  :mercury   => world.mercury
  :sidelong  => World { half_days: 200, tilt: 66.0, stretch: 0.0, perihelion: 90.0 }
  :lace      => World { half_days: 16, tilt: 46.0, stretch: 0.0, perihelion: 0.0 }
  :thule     => World { half_days: 48, tilt: 55.0, stretch: 0.1, perihelion: 45.0 }
}

// Half of these worlds have their perihelion at a solstice, which makes a symmetrical plate.
pub fn invent(seed: Int) -> Design {
  var rng = random.new(seed)
  planet = World {
    half_days: (2.0 * day_stops[rng.between(4, day_stops.size - 1)]).to_int_clamped(),
    tilt: F64(rng.between(15, 75)),
    stretch: F64(rng.between(0, 60)) / 100.0,
    perihelion: F64(if rng.chance(0.5) { 90 + 180 * rng.below(2) } else { rng.below(360) }),
  }

  latitude = F64(rng.between(-60, 60))
  Design { dial: Dial { world: planet, latitude, pin_height: rng.between(100, 160) } }
}
