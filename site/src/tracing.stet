// Chooses the moments that each kind of curve samples. They're close enough together that the sun
// has no time to set and rise again between two that are marked.
import ./curve { Curve }
import ./design { Design }
import ./dial { Dial }
import ./instant { Instant }
import ./minutes { Span, light_of, shown }
import ./orbit
import ./spells { Spell }
import ./world { World }

const steps_per_turn = 240
const steps_per_spell = 96

// One time of day, on every date. Its ink changes at the solstices, so no cut may span one.
pub fn equal_time(dial: Dial, day_part: F64) -> Curve {
  claim result.is_cast_by(dial) and result.is_loop
  claim result.has_clock(Instant(0.0, day_part).clock)
  claim any sample in result.samples { sample.instant == Instant(dial.midwinter(), day_part) }
  claim any sample in result.samples { sample.instant == Instant(dial.midsummer(), day_part) }

  dates = spread(dial.world, 0.0, 1.0, steps_per_turn)
  var instants = dates.map(years => Instant(years, day_part))
  add_by_date(edit instants, Instant(dial.midwinter(), day_part))
  add_by_date(edit instants, Instant(dial.midsummer(), day_part))
  Curve(dial, instants, is_loop: true)
}

// Puts the moment in its place among others that are in order of date, unless it's there already.
fn add_by_date(edit instants: List<Instant>, added: Instant) {
  claim instants.has(added) and every instant in old instants { instants.has(instant) }
  claim every instant in instants { instant == added or (old instants).has(instant) }

  if instants.has(added) { return }
  instants.insert(instants.partition_point(instant => instant.date < added.date), added)
}

// One date, at every time of day.
pub fn equal_date(dial: Dial, years: F64) -> Curve {
  claim result.is_cast_by(dial) and result.is_loop
  claim result.has_date(Instant(years, 0.0).date)

  instants = List.filled_by(steps_per_turn, i => Instant(years, F64(i) / F64(steps_per_turn)))
  Curve(dial, instants, is_loop: true)
}

// The green path, which the shadow really takes with the date and the clock both running, until it
// repeats.
pub fn trail(dial: Dial) -> Curve {
  claim result.is_cast_by(dial) and result.is_loop

  world = dial.world
  turns = world.cycle_days() + world.cycle_years()
  times = spread(world, 0.0, F64(world.cycle_years()), turns * steps_per_turn)
  Curve(dial, times.map(years => dial.instant_at(dial.days_at(years))), is_loop: true)
}

// The path that it takes from the start of a spell to the end.
pub fn during(design: Design, spell: Spell) -> Curve {
  spec own = minutes.of_spell(design, spell)
  claim result.is_cast_by(design.dial) and not result.is_loop
  claim every minute in own.start..own.end() {
    any sample in result.samples { light_of(sample.fate) == shown(design, minute) }
  }

  span = minutes.of_spell(design, spell)
  times = times_during(design.dial.world, spell).map(years => design.dial.days_at(years))
  stops = with_missed_minutes(design, times, span).sorted_by(stop => stop.days)
  Curve(design.dial, stops.map(stop => stop.instant), is_loop: false)
}

// A moment to sample, with the time in days that puts it in order.
data Stop { days: F64, instant: Instant }

// A visit to the plate or a glimpse of the sun can fall between two of the times. So this adds each
// minute whose light isn't that of the time before it or the one after.
fn with_missed_minutes(design: Design, times: [F64], span: Span) -> List<Stop> {
  claim every minute in span.start..span.end() { has_light_of(minute, design, result) }

  dial = design.dial
  var stops = times.map(days => Stop { days, instant: dial.instant_at(days) })
  lights = stops.map(stop => light_of(dial.fate(stop.instant)))
  for minute in span.start..span.end() {
    invariant every done in span.start..minute { has_light_of(done, design, stops) }
    invariant every at, light in lights { light == light_of(dial.fate(stops[at].instant)) }

    days = F64(minute) / F64(minutes.in_day(design))
    instant = minutes.instant_of(design, minute)
    (light, next) = (light_of(dial.fate(instant)), times.partition_point(time => time < days))
    prove light == shown(design, minute)
    if lights.get(next - 1) != light and lights.get(next) != light {
      stops.push(Stop { days, instant })
    }
  }

  stops
}

spec fn has_light_of(minute: Int, design: Design, stops: [Stop]) -> Bool {
  any stop in stops {
    light_of(design.dial.fate(stop.instant)) == shown(design, minute)
  }
}

// The path that it takes on one day, counted from 0, up to the next midnight. It has each minute
// that the Clock can show, so it misses no visit to the plate that the almanac sees.
pub fn through_day(design: Design, day: Int) -> Curve {
  claim result.is_cast_by(design.dial) and not result.is_loop
  claim every minute in day * minutes.in_day(design)..(day + 1) * minutes.in_day(design) {
    any sample in result.samples { sample.instant == minutes.instant_of(design, minute) }
  }

  claim any sample in result.samples { sample.instant == minutes.midnight_after(design, day) }

  (length, parts) = (minutes.in_day(design), steps_per_minute(design))
  (first, last) = (day * length, (day + 1) * length)
  var instants = List<Instant>()
  for minute in first..last {
    invariant every done in first..minute { instants.has(minutes.instant_of(design, done)) }

    instants.push(minutes.instant_of(design, minute))
    for part in 1..parts {
      instants.push(design.dial.instant_at((F64(minute) + F64(part) / F64(parts)) / F64(length)))
    }
  }

  instants.push(minutes.midnight_after(design, day))
  Curve(design.dial, instants, is_loop: false)
}

// Enough that the spin and the orbit together never carry the sun over a degree in one step.
fn steps_per_minute(design: Design) -> Int {
  world = design.dial.world
  turns_in_day = 1.0 + (1.0 + orbit.perihelion_haste(world.stretch)) / world.days_per_year()
  (360.0 * turns_in_day / F64(minutes.in_day(design))).ceil().to_int_clamped()
}

// The times that a spell is usually sampled at, in years. They're the same for every dial on the
// world.
pub fn times_during(world: World, spell: Spell) -> List<F64> {
  spread(world, spell.start, spell.end, steps_per_spell) + [spell.end]
}

// Times from `start` up to `end`, which is left out. They're closest where the planet is fastest.
fn spread(world: World, start: F64, end: F64, count: Size) -> List<F64> {
  first = orbit.eccentric_anomaly(world.stretch, start)
  step = (orbit.eccentric_anomaly(world.stretch, end) - first) / F64(count)
  List.filled_by(count, i => orbit.years_at_eccentric(world.stretch, first + F64(i) * step))
}
