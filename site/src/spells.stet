// Finds the spells when the sun moves backward. The planet's spin carries the sun west, and its
// orbit carries it east. A spell lasts for as long as the orbit is winning.
import math { tau }
import ./orbit
import ./sky
import ./world { World }

// The orbit is searched in equal angles, and not equal times, since the planet hurries past
// perihelion. A spell that's shorter than one step, a quarter of a degree, may be missed.
const steps = 1440
const step = tau / F64(steps)

// The times are in years since the first perihelion.
pub data Spell { start: F64, end: F64 }

pub fn Spell.length(self) -> F64 { @end - @start }

pub fn Spell.covers(self, years: F64) -> Bool { (years - @start).floor_mod(1.0) < @length() }

// How many degrees the sun gives back, measured round the pole.
pub fn Spell.retreat(self, world: World) -> F64 {
  eastward = right_ascension(world, @end) - right_ascension(world, @start)
  (eastward - spins_per_year(world) * tau * @length()).to_degrees()
}

// The spells that start in the first year, in order. The last may run on into the second.
pub fn find(world: World) -> List<Spell> {
  // The search begins outside any spell, so that one which spans the new year stays whole.
  origin = List
      .filled_by(steps, i => F64(i) * step)
      .first_where(angle => not is_backward(world, angle))
    else panic("over a whole year, the spin always wins")

  var spells = List<Spell>(), start = 0.0, was_backward = false
  for i in 1..=steps {
    angle = origin + F64(i) * step
    if is_backward(world, angle) == was_backward { continue }

    years = orbit.years_at_true(world.stretch, standstill(world, angle - step, angle))
    if was_backward {
      spells.push(Spell { start: start - start.floor(), end: years - start.floor() })
    } else {
      start = years
    }

    was_backward = not was_backward
  }

  spells.sorted_by(spell => spell.start)
}

// Repeats a year's spells through the cycle, year by year. In a cycle of two years each comes
// twice, at opposite times of day.
pub fn through_cycle(world: World, yearly: [Spell]) -> List<Spell> {
  var spells = List<Spell>()
  for year in 0..world.cycle_years() {
    for spell in yearly {
      spells.push(Spell { start: spell.start + F64(year), end: spell.end + F64(year) })
    }
  }

  spells
}

// Against the stars, the planet turns once more than it has days.
fn spins_per_year(world: World) -> F64 { world.days_per_year() + 1.0 }

// Whether the sun's right ascension outruns the spin, at this true anomaly.
fn is_backward(world: World, angle: F64) -> Bool {
  (stretch, tilt) = (world.stretch, world.tilt.to_radians())
  along_orbit = (1.0 + stretch * angle.cos()).powi(2) / (1.0 - stretch * stretch).sqrt().powi(3)

  // Nearer a pole, the same step along the orbit crosses more meridians.
  sin_declination = tilt.sin() * (angle + world.perihelion.to_radians()).sin()
  along_orbit * tilt.cos() / (1.0 - sin_declination.powi(2)) > spins_per_year(world)
}

// The true anomaly at which the sun turns round, given one on each side of it.
fn standstill(world: World, before: F64, after: F64) -> F64 {
  began_backward = is_backward(world, before)
  var low = before, high = after
  for _ in 0..24 {
    middle = (low + high) / 2.0
    if is_backward(world, middle) == began_backward { low = middle } else { high = middle }
  }

  low
}

// This keeps growing from year to year, as the solar longitude does.
fn right_ascension(world: World, years: F64) -> F64 {
  longitude = sky.solar_longitude(world, years)
  wrapped = (longitude.sin() * world.tilt.to_radians().cos()).atan2(longitude.cos())
  wrapped + tau * ((longitude - wrapped) / tau).round()
}
