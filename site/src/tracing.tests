import ./instant { Tick, ticks }
import ./spells
import ./world { earth, mercury }

test "on an equinox, the shadow runs in a straight line from west to east" {
  dial = Dial { world: World { ..earth, perihelion: 0.0 }, latitude: 45.0 }
  cuts = equal_date(dial, 0.0).segments()
  expect cuts.size > 50
  expect cuts.all(
    cut => cut.from.point.y.is_near(-10.0, 1e-6) and cut.from.point.x <= cut.to.point.x
  )
}

test "under the midnight sun at a pole, a date is an unbroken circle" {
  world = World { half_days: 730, tilt: 45.0, stretch: 0.0, perihelion: 90.0 }
  curve = equal_date(Dial { world, latitude: 90.0 }, 0.0)
  expect curve.segments().size == 240
  expect curve.marks().all(mark => mark.point.x.hypot(mark.point.y).is_near(100.0, 1e-6))
  expect equal_date(Dial { world, latitude: 90.0 }, 0.5).marks().is_empty()
}

test "an hour that's lit all year is an unbroken loop, with no gap at the new year" {
  cuts = equal_time(Dial { world: earth, latitude: 42.0 }, 0.5).segments()
  expect cuts.size == 240
  for at, cut in cuts { expect cut.to == cuts[(at + 1) % 240].from }
}

test "under the midnight sun, the ends of a spell aren't joined" {
  world = World { half_days: 2, tilt: 80.0, stretch: 0.0, perihelion: 0.0 }
  expect during(Dial { world, latitude: 90.0 }, spells.find(world)[0]).segments().size == 96
}

test "on Mercury, the shadow goes east all day, except in the spell" {
  dial = Dial { world: mercury, latitude: 30.0 }
  spell = spells.find(mercury)[0]
  westward = whole_cycle(dial).segments().filter(cut => cut.to.point.x < cut.from.point.x)
  expect not westward.is_empty()
  expect westward.all(cut => spell.covers(cut.from.instant.halfway_to(cut.to.instant).year_part()))
}

// Each year whose cycle has 12 days or fewer, so that its trail is drawn.
type TrailHalfDays = Int where 1 <= it <= 24 and (it <= 12 or it % 2 == 0)

fn with_half_days(dial: Dial, half_days: TrailHalfDays) -> Dial {
  Dial { ..dial, world: World { ..dial.world, half_days } }
}

// The ticks of the date and of the clock that pass along a curve, if time only runs forward. A
// sample that's out of order adds a whole year or a whole day.
fn time_along(curve: Curve) -> (Int, Int) {
  count = curve.samples.size
  var date = 0, clock = 0
  for at in 0..(if curve.is_loop { count } else { count - 1 }) {
    (from, to) = (curve.samples[at].instant, curve.samples[(at + 1) % count].instant)
    date += ticks_until(from.date, to.date)
    clock += ticks_until(from.clock, to.clock)
  }

  (date, clock)
}

fn ticks_until(from: Tick, to: Tick) -> Int { (to - from).floor_mod(ticks) }

test "an hour goes once round the year, and a date once round the clock" (dial: Dial, at: Instant) {
  expect time_along(equal_time(dial, at.day_part())) == (ticks, 0)
  expect time_along(equal_date(dial, at.year_part())) == (0, ticks)
}

test "the trail goes once round its cycle, and a spell from its start to its end" (
  drawn: Dial,
  half_days: TrailHalfDays,
) {
  dial = with_half_days(drawn, half_days)
  (years, days) = if half_days % 2 == 0 { (1, half_days / 2) } else { (2, half_days) }
  expect time_along(whole_cycle(dial)) == (years * ticks, days * ticks)

  for spell in spells.find(dial.world) {
    curve = during(dial, spell)
    (date, clock) = time_along(curve)
    expect (F64(date) / F64(ticks)).is_near(spell.length(), 1e-6)
    expect (F64(clock) / F64(ticks)).is_near(spell.length() * F64(half_days) / 2.0, 1e-6)
    late = curve.samples[0].instant.year_part() - spell.start
    expect late.is_near(late.round(), 1e-6)
  }
}

// The proofs only know about the samples, so this looks between them.
fn is_lit_throughout(dial: Dial, curve: Curve) -> Bool {
  curve.segments().all(cut => dial.sun(cut.from.instant.halfway_to(cut.to.instant)).up > 0.0)
}

test "no darkness hides between two joined marks, even with the shortest pin" (
  drawn: Dial,
  at: Instant,
) {
  world = World { ..drawn.world, half_days: drawn.world.half_days % 6 + 1 }
  dial = Dial { ..drawn, world, pin_height: 40 }
  expect is_lit_throughout(dial, equal_time(dial, at.day_part()))
  expect is_lit_throughout(dial, equal_date(dial, at.year_part()))
  expect is_lit_throughout(dial, whole_cycle(dial))
  expect spells.find(world).all(spell => is_lit_throughout(dial, during(dial, spell)))
}
