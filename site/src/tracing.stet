// Chooses the moments that each kind of curve samples. They're close enough together that the sun
// has no time to set and rise again between two that are marked.
import ./curve { Curve }
import ./design { Design }
import ./dial { Dial }
import ./instant { Instant }
import ./orbit
import ./spells { Spell }
import ./world { World }

const steps_per_turn = 240
const steps_per_spell = 96

// One time of day, on every date.
pub fn equal_time(dial: Dial, day_part: F64) -> Curve {
  claim result.is_cast_by(dial) and result.is_loop
  claim result.has_clock(Instant(0.0, day_part).clock)

  dates = spread(dial.world, 0.0, 1.0, steps_per_turn)
  Curve(dial, dates.map(years => Instant(years, day_part)), is_loop: true)
}

// One date, at every time of day.
pub fn equal_date(dial: Dial, years: F64) -> Curve {
  claim result.is_cast_by(dial) and result.is_loop
  claim result.has_date(Instant(years, 0.0).date)

  instants = List.filled_by(steps_per_turn, i => Instant(years, F64(i) / F64(steps_per_turn)))
  Curve(dial, instants, is_loop: true)
}

// The path that the shadow really takes, with the date and the clock both running, until it
// repeats.
pub fn whole_cycle(dial: Dial) -> Curve {
  claim result.is_cast_by(dial) and result.is_loop

  world = dial.world
  turns = world.cycle_days() + world.cycle_years()
  times = spread(world, 0.0, F64(world.cycle_years()), turns * steps_per_turn)
  Curve(dial, times.map(years => dial.instant_at(dial.days_at(years))), is_loop: true)
}

// The path that it takes from the start of a spell to the end.
pub fn during(dial: Dial, spell: Spell) -> Curve {
  claim result.is_cast_by(dial) and not result.is_loop

  times = times_during(dial.world, spell)
  Curve(dial, times.map(years => dial.instant_at(dial.days_at(years))), is_loop: false)
}

// The path that it takes on one day, counted from 0, up to the next midnight. It has each minute
// that the Clock can show, so it misses no visit to the plate that the almanac sees.
pub fn through_day(design: Design, day: Int) -> Curve {
  claim result.is_cast_by(design.dial) and not result.is_loop
  claim every minute in day * design.minutes_in_day()..=(day + 1) * design.minutes_in_day() {
    any sample in result.samples { sample.instant == design.instant_of(minute) }
  }

  (length, parts) = (design.minutes_in_day(), steps_per_minute(design))
  (first, last) = (day * length, (day + 1) * length)
  var instants = List<Instant>()
  for minute in first..last {
    invariant every done in first..minute { instants.has(design.instant_of(done)) }

    instants.push(design.instant_of(minute))
    for part in 1..parts {
      instants.push(design.dial.instant_at((F64(minute) + F64(part) / F64(parts)) / F64(length)))
    }
  }

  instants.push(design.instant_of(last))
  Curve(design.dial, instants, is_loop: false)
}

// Enough that the spin and the orbit together never carry the sun over a degree in one step.
fn steps_per_minute(design: Design) -> Int {
  world = design.dial.world
  turns_in_day = 1.0 + (1.0 + orbit.perihelion_haste(world.stretch)) / world.days_per_year()
  (360.0 * turns_in_day / F64(design.minutes_in_day())).ceil().to_int_clamped()
}

// The times that a spell is sampled at, in years. They're the same for every dial on the world.
pub fn times_during(world: World, spell: Spell) -> List<F64> {
  spread(world, spell.start, spell.end, steps_per_spell) + [spell.end]
}

// Times from `start` up to `end`, which is left out. They're closest where the planet is fastest.
fn spread(world: World, start: F64, end: F64, count: Size) -> List<F64> {
  first = orbit.eccentric_anomaly(world.stretch, start)
  step = (orbit.eccentric_anomaly(world.stretch, end) - first) / F64(count)
  List.filled_by(count, i => orbit.years_at_eccentric(world.stretch, first + F64(i) * step))
}
