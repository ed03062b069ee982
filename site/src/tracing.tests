import ./instant { Grain, grains_per_turn }
import ./point { center }
import ./sky
import ./spells
import ./world { earth, mercury }

test "on an equinox, the shadow runs in a straight line from west to east" {
  dial = Dial { world: World { ..earth, perihelion: 0.0 }, latitude: 45.0 }
  cuts = equal_date(dial, 0.0).segments()
  expect cuts.size > 50
  expect cuts.all(
    cut => cut.from.point.y.is_near(-10.0, 1e-6) and cut.from.point.x <= cut.to.point.x
  )
}

test "under the midnight sun at a pole, a date is an unbroken circle" {
  world = World { half_days: 730, tilt: 45.0, stretch: 0.0, perihelion: 90.0 }
  curve = equal_date(Dial { world, latitude: 90.0 }, 0.0)
  expect curve.segments().size == 240
  expect curve.marks().all(mark => mark.point.x.hypot(mark.point.y).is_near(100.0, 1e-6))
  expect equal_date(Dial { world, latitude: 90.0 }, 0.5).marks().is_empty()
}

test "an hour that's lit all year is an unbroken loop, with no gap at the new year" {
  cuts = equal_time(Dial { world: earth, latitude: 42.0 }, 0.5).segments()

  // It has 240 dates, and the two solstices.
  expect cuts.size == 242
  for at, cut in cuts { expect cut.to == cuts[(at + 1) % 242].from }
}

test "under the midnight sun, the ends of a spell aren't joined" {
  world = World { half_days: 2, tilt: 80.0, stretch: 0.0, perihelion: 0.0 }
  expect during(Design { dial: Dial { world, latitude: 90.0 } }, spells.find(world)[0])
      .segments().size
    == 96
}

test "on Mercury, the shadow goes east all day, except in the spell" {
  dial = Dial { world: mercury, latitude: 30.0 }
  spell = spells.find(mercury)[0]
  westward = trail(dial).segments().filter(cut => cut.to.point.x < cut.from.point.x)
  expect not westward.is_empty()
  expect westward.all(cut => spell.covers(cut.from.instant.halfway_to(cut.to.instant).year_part()))
}

// Each year whose cycle has 12 days or fewer, so that its trail is drawn.
type TrailHalfDays = Int where 1 <= it <= 24 and (it <= 12 or it % 2 == 0)

fn with_half_days(dial: Dial, half_days: TrailHalfDays) -> Dial {
  Dial { ..dial, world: World { ..dial.world, half_days } }
}

// The grains of the date and of the clock that pass along a curve, if time only runs forward. A
// sample that's out of order adds a whole year or a whole day.
fn time_along(curve: Curve) -> (Int, Int) {
  count = curve.samples.size
  var date = 0, clock = 0
  for at in 0..(if curve.is_loop { count } else { count - 1 }) {
    (from, to) = (curve.samples[at].instant, curve.samples[(at + 1) % count].instant)
    date += grains_until(from.date, to.date)
    clock += grains_until(from.clock, to.clock)
  }

  (date, clock)
}

fn grains_until(from: Grain, to: Grain) -> Int { (to - from).floor_mod(grains_per_turn) }

test "an hour goes once round the year, and a date once round the clock" (dial: Dial, at: Instant) {
  expect time_along(equal_time(dial, at.day_part())) == (grains_per_turn, 0)
  expect time_along(equal_date(dial, at.year_part())) == (0, grains_per_turn)
}

test "the trail goes once round its cycle, and a spell from its start to its end" (
  drawn: Dial,
  half_days: TrailHalfDays,
) {
  dial = with_half_days(drawn, half_days)
  (years, days) = if half_days % 2 == 0 { (1, half_days / 2) } else { (2, half_days) }
  expect time_along(trail(dial)) == (years * grains_per_turn, days * grains_per_turn)

  for spell in spells.find(dial.world) {
    curve = during(Design { dial }, spell)
    (date, clock) = time_along(curve)
    expect (F64(date) / F64(grains_per_turn)).is_near(spell.length(), 1e-6)
    expect (F64(clock) / F64(grains_per_turn)).is_near(spell.length() * F64(half_days) / 2.0, 1e-6)
    late = curve.samples[0].instant.year_part() - spell.start
    expect late.is_near(late.round(), 1e-6)
  }
}

// The proofs only know about the samples, so the rest of these tests look between them.

// This tries 7 evenly spaced moments within each cut.
fn is_lit_throughout(dial: Dial, curve: Curve) -> Bool {
  curve.segments().all(cut => is_lit_between(dial, cut.from.instant, cut.to.instant, 3))
}

fn is_lit_between(dial: Dial, from: Instant, to: Instant, halvings: Int) -> Bool {
  if halvings == 0 { return true }

  middle = from.halfway_to(to)
  dial.sun(middle).up > 0.0
    and is_lit_between(dial, from, middle, halvings - 1)
    and is_lit_between(dial, middle, to, halvings - 1)
}

test "no darkness hides between two joined marks, even with the shortest pin" (
  drawn: Dial,
  half_days: TrailHalfDays,
  at: Instant,
) {
  dial = Dial { ..with_half_days(drawn, half_days), pin_height: 40 }
  expect is_lit_throughout(dial, equal_time(dial, at.day_part()))
  expect is_lit_throughout(dial, equal_date(dial, at.year_part()))
  expect is_lit_throughout(dial, trail(dial))
  expect spells.find(dial.world)
    .all(spell => is_lit_throughout(dial, during(Design { dial }, spell)))
}

// This goes by the sun alone, which is on its way north while its longitude's cosine is positive.
fn is_summer_coming(dial: Dial, at: Instant) -> Bool {
  (sky.solar_longitude(dial.world, at.year_part()).cos() > 0.0) == (dial.latitude >= 0.0)
}

test "an hour's ink is right all along it, but for half a millimeter at a solstice" (
  dial: Dial,
  at: Instant,
) {
  turns =
    [dial.midwinter(), dial.midsummer()].map(years => dial.fate(Instant(years, at.day_part())))
  for cut in equal_time(dial, at.day_part()).segments() {
    (from, to) = (cut.from.instant, cut.to.instant)
    for moment in [from, from.halfway_to(to), to] {
      :marked(tip) = dial.fate(moment) else continue
      expect cut.is_climbing(dial) == is_summer_coming(dial, moment)
        or turns.any(turn => turn is :marked(place) and place.distance_to(tip) < 0.5)
    }
  }
}

// A short enough night would slip between any moments that are tried. But the sun is at least this
// many degrees up at a mark, so it has to travel twice as far to set and get back to another.
const lowest_marked_sun = 4.8

test "a mark needs the sun to be well above the horizon" (dial: Dial, at: Instant) {
  for mark in equal_date(dial, at.year_part()).marks() {
    expect dial.sun(mark.instant).altitude() > lowest_marked_sun
  }
}

test "the lowest marked sun is that of the shortest pin's longest shadow" {
  var design = Design { dial: Dial { world: World { ..earth, tilt: 85.0 }, latitude: 0.0 } }
  design.set(:pin, 0.0)
  var lowest = 90.0
  for latitude in -180..=180 {
    design.set(:latitude, F64(latitude) / 2.0)

    // This sun strays far from the clock, so the longest shadow needn't be noon's.
    for hour in 0..24 {
      for mark in equal_time(design.dial, F64(hour) / 24.0).marks() {
        lowest = min(lowest, design.dial.sun(mark.instant).altitude())
      }
    }
  }

  // At latitude 45° the pin is 470 from the far rim, and atan(40 / 470) is 4.864°.
  expect lowest.is_near(4.864, 0.01) and lowest > lowest_marked_sun
}

// No less than the degrees that the sun travels from any sample to the next, marked or not. It adds
// the orbit's share to the spin's, so it holds for any tilt and wherever the dial stands.
fn longest_stride(world: World, curve: Curve) -> F64 {
  count = curve.samples.size
  var longest = 0.0
  for at in 0..(if curve.is_loop { count } else { count - 1 }) {
    (from, to) = (curve.samples[at].instant, curve.samples[(at + 1) % count].instant)
    years = F64(grains_until(from.date, to.date)) / F64(grains_per_turn)
    days = F64(grains_until(from.clock, to.clock)) / F64(grains_per_turn)
    along_orbit = orbit.true_anomaly(world.stretch, from.year_part() + years)
      - orbit.true_anomaly(world.stretch, from.year_part())
    longest = max(longest, along_orbit.to_degrees() + 360.0 * (years + days))
  }

  longest
}

fn has_no_time_to_set(dial: Dial, curve: Curve) -> Bool {
  longest_stride(dial.world, curve) < 2.0 * lowest_marked_sun
}

test "a day of 240 samples has strides of a degree and a half" {
  curve = equal_date(Dial { world: earth, latitude: 0.0 }, 0.3)
  expect longest_stride(earth, curve).is_near(1.5, 1e-6)
}

test "the sun has no time to set between two samples of an hour, a date or a trail" {
  set_time_limit(120s)
  for hundredths in 0..=70 {
    dial = Dial { world: World { ..earth, stretch: F64(hundredths) / 100.0 }, latitude: 0.0 }
    expect has_no_time_to_set(dial, equal_time(dial, 0.5))
    expect has_no_time_to_set(dial, equal_date(dial, 0.0))
    for count in 1..=24 {
      slow = with_half_days(dial, TrailHalfDays.of(count) else continue)
      expect has_no_time_to_set(slow, trail(slow))
    }
  }
}

test "the sun has no time to set between two samples of a spell, however fast the world" {
  set_time_limit(120s)
  var fastest = 0
  for half_days in 1..=200 {
    for (tilt, stretch) in [(85.0, 0.7), (85.0, 0.0), (60.0, 0.5), (30.0, 0.7), (0.0, 0.7)] {
      for perihelion in [0.0, 45.0, 90.0] {
        dial = Dial { world: World { half_days, tilt, stretch, perihelion }, latitude: 0.0 }
        for spell in spells.find(dial.world) {
          expect has_no_time_to_set(dial, during(Design { dial }, spell))
          fastest = half_days
        }
      }
    }
  }

  // At most, the orbit carries the sun round the pole 91.04 times a year. That beats 90 days' spin.
  expect fastest == 180
}

// Half of these have a slow world, whose sun strays farthest from the clock.
data SomeDay { drawn: Design, slow_half_days: TrailHalfDays, is_slow: Bool, number: u16 }

fn SomeDay.design(self) -> Design {
  if not @is_slow { return @drawn }
  Design { ..@drawn, dial: with_half_days(@drawn.dial, @slow_half_days) }
}

fn SomeDay.day(self) -> Int { Int(@number) % @design().dial.world.cycle_days() }

test "a day's path runs from one midnight to the next, in order" (chosen: SomeDay) {
  set_time_limit(120s)
  (dial, day) = (chosen.design().dial, chosen.day())
  curve = through_day(chosen.design(), day)
  (date, clock) = time_along(curve)
  expect curve.samples[0].instant == dial.instant_at(F64(day))
  expect clock == grains_per_turn
    and F64(date).is_near(F64(grains_per_turn) / dial.world.days_per_year(), 1.0)
}

test "no darkness hides in a day's path, and it only breaks at the rim" (chosen: SomeDay) {
  set_time_limit(120s)
  design = chosen.design()
  curve = through_day(design, chosen.day())
  expect is_lit_throughout(design.dial, curve)
  for at in 1..curve.samples.size {
    match (curve.samples[at - 1].fate, curve.samples[at].fate) {
      (:marked(_), :marked(_)) => {}
      (:marked(end), _) | (_, :marked(end)) => expect end.distance_to(center) > 379.8
      else => {}
    }
  }
}

test "between the marks of a day's path, the tip keeps to its cuts" (chosen: SomeDay) {
  set_time_limit(120s)
  design = chosen.design()
  for cut in through_day(design, chosen.day()).segments() {
    :marked(tip) = design.dial.fate(cut.from.instant.halfway_to(cut.to.instant)) else continue
    expect tip.distance_to_segment(cut.from.point, cut.to.point) < 0.5
  }
}

test "the sun goes about a degree at most between two samples of a day's path" {
  set_time_limit(120s)
  for half_days in [1, 2, 3, 4, 8, 24, 100, 730, 1999] {
    for stretch in [0.0, 0.2, 0.5, 0.7] {
      for hours in [6, 8, 24, 96] {
        // The first day has the perihelion, where the sun is fastest.
        world = World { ..earth, half_days, stretch }
        curve = through_day(Design { dial: Dial { world, latitude: 0.0 }, hours }, 0)
        expect longest_stride(world, curve) < 1.01
      }
    }
  }
}
